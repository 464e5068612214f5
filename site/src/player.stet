// Leads a member through a class, with a countdown for each step and a bell between them.
import browser
import icons { Icon }
import notices { Notices }
import tab
import widgets/dialog
import ../../share/hold { clock }
import ../../share/timeline { Step }
import ./chime
import ./drawing { Drawing }
import ./ribbon { Ribbon }

pub view Player(title: Str, steps: List<Step>, on.close) {
  var elapsed = 0s
  var counted_at = Clock.monotonic()
  var jumps = 0  // Previous can start a step again without changing `current`.
  var is_paused = false
  var has_bell = true

  live total = timeline.start_of(steps, steps.size)
  live seconds = min(@elapsed.ms() / 1000, @total)
  live current = timeline.position_at(steps, @seconds)
  live is_running = not @is_paused and @current is not none

  task count_time {
    run while @is_running
    restart on tab.visible

    loop {
      if tab.visible { await sleep(250ms) } else { await chime.sleep_even_if_hidden(250ms) }
      catch_up()
    }
  }

  // A bell that's late would mislead, so it's only rung in a step's first second.
  task ring_bell {
    restart on @current, @jumps

    if not @has_bell { return }
    into_step = @elapsed - 1s * timeline.start_of(steps, @current else steps.size)
    deadline = @counted_at - into_step + 1s
    await race(() => await chime.ring(deadline), () => await until not @has_bell)
  }

  task stay_awake {
    run while @is_running and tab.visible

    await keep_screen_on()
  }

  // This goes by the clock and not by counting ticks, since a device may stop the page.
  fn catch_up() {
    now = Clock.monotonic()
    if @is_running { @elapsed += now - @counted_at }
    @counted_at = now
  }

  fn pause_or_resume() {
    catch_up()
    @is_paused = not @is_paused
  }

  fn go_to(position: Int) {
    @counted_at = Clock.monotonic()
    @jumps += 1
    @elapsed = 1s * timeline.start_of(steps, position.clamp(0, steps.size))
  }

  <dialog.AlertDialog class="player" aria-label="Practice" on.close={on.close()}>
    <div class="top">
      <p>{title}</p>
      // These would otherwise lie over the buttons, as when the phone loses its signal.
      <Notices class="notices"/>
      <Notices status class="notices"/>
      <button
        class="ghost icon"
        aria-label="Bell"
        aria-pressed={@has_bell}
        on.click={@has_bell = not @has_bell}
      >
        <Icon name={if @has_bell { icons.bell } else { icons.bell_off }}/>
      </button>
      <button class="ghost icon" aria-label="Close" on.click={on.close()}>
        <Icon name={icons.x}/>
      </button>
    </div>
    if @current is some(at) {
      <CurrentStep at={at} step={steps[at]} left={timeline.start_of(steps, at + 1) - @seconds}/>
      <div class="controls">
        <button class="icon" aria-label="Previous" on.click={go_to(at - 1)}>
          <Icon name={icons.skip_back}/>
        </button>
        <button class="primary" autofocus on.click={pause_or_resume()}>
          if @is_paused {
            <Icon name={icons.play}/>"Resume"
          } else {
            <Icon name={icons.pause}/>"Pause"
          }
        </button>
        <button class="icon" aria-label="Next" on.click={go_to(at + 1)}>
          <Icon name={icons.skip_forward}/>
        </button>
      </div>
      <div class="progress">
        <p>
          <span class="next">
            if steps.get(at + 1) is some(next) { <StepTitle prefix="Next: " step={next}/> }
          </span>
          <span class="remaining">"{clock(@total - @seconds)} left"</span>
        </p>
        <div class="track">
          <Ribbon steps={steps}/>
          <div class="to-come" style.width="{100.0 * F64(@total - @seconds) / F64(@total)}%"></div>
        </div>
      </div>
    } else {
      <div class="stage">
        <Drawing figure={:seated}/>
        <h2>"That's the class"</h2>
        <p class="cue">"Roll to one side, and come up slowly."</p>
        <button class="primary" autofocus on.click={on.close()}>"Done"</button>
      </div>
    }
  </dialog.AlertDialog>
}

view CurrentStep(at: Int, step: Step, left: Int) {
  <div class="stage current">
    <Drawing figure={step.figure} is_mirrored={step.part is :left}/>
    <h2 aria-live="polite"><StepTitle step={step}/></h2>
    if step.round is some(round) {
      <p class="round">
        <span class="name">"{round.series},"</span>" "<span class="count">{round.label()}</span>
      </p>
    }
    // The key makes each step's cue start from its first line.
    <p class="cue written" key={at}><span>{step.cue}</span></p>
    <p class="countdown" role="timer">{clock(left)}</p>
  </div>
}

// The name and the side are apart, so that only the name is ever cut short.
view StepTitle(step: Step, prefix: Str = "") {
  if step.part is :right | :left {
    <span class="name">"{prefix}{step.name},"</span>" "
    <span class="side">"{step.part.name} side"</span>
  } else {
    <span class="name">"{prefix}{step.name}"</span>
  }
}

// Stops a phone from dimming, until the task ends. A browser may refuse, and the class goes on.
fn keep_screen_on() {
  if not window.supports("WakeLock") { return }
  lock = await window.navigator.wake_lock.request() catch _ { return }
  on_exit(() => release(lock))
  _ = await lock.next_release()
}

action release(lock: WakeLockSentinel) {
  overlap if running

  await lock.release() catch _ {}
}
