// A released class's timed sequence, at the length that a member has picked.
import icons { Icon }
import ../../share/hold { clock }
import ../../share/timeline { Step }
import ../../share/version { Length }
import ../../src/library
import ./drawing { Drawing }
import ./layout { Shell }
import ./length_picker { LengthPicker }
import ./player { Player }
import ./ribbon { Ribbon, RibbonKey }

data Practice { title: Text, steps: List<Step> }

view RoutineScreen(id: Text, edit length: Length = :short) at "/classes/{id}" in Shell {
  live class = await Server.library.one(id)
  live routine = @class.routines.first_where(it => it.length == @length)

  // This is a copy, so that a new release can't change a practice that has begun.
  var practice: Practice? = none

  <title>"{@class.details.title}, {@length.minutes} minutes"</title>
  <article class="routine">
    <hgroup>
      <h1>{@class.details.title}</h1>
      <p>"{@length.minutes} minutes · {@class.details.level.label} · with {@class.teacher}"</p>
    </hgroup>
    if not @class.details.summary.is_blank() { <p class="written">{@class.details.summary}</p> }
    <div class="toolbar">
      <LengthPicker offered={@class.routines.map(it => it.length)} length={edit @length}/>
      if @routine is some(routine) {
        <div class="row">
          <button class="ghost" on.click={Window.print()}>
            <Icon name={icons.printer}/>"Print"
          </button>
          <button
            class="primary"
            on.click={@practice = Practice { title: @class.details.title, steps: routine.steps }}
          >
            <Icon name={icons.play}/>"Start"
          </button>
        </div>
      }
    </div>
    if @routine is some(routine) {
      <div class="stack"><Ribbon steps={routine.steps}/><RibbonKey/></div>
      <StepList steps={routine.steps}/>
    } else {
      <p class="empty">
        "This class isn't offered in {@length.minutes} minutes. Pick another length."
      </p>
    }
  </article>
  if @practice is some(practice) {
    <Player title={practice.title} steps={practice.steps} on.close={@practice = none}/>
  }
}

view StepList(steps: List<Step>) {
  <ol class="steps">
    for at, step in steps key at {
      <li
        class="step-{step.part.name}"
        class.in-series={step.round is not none}
        class.side-begins={step.round is not none and steps.get(at - 1)?.part != step.part}
      >
        <span class="start">{clock(timeline.start_of(steps, at))}</span>
        <Drawing figure={step.figure} is_mirrored={step.part is :left}/>
        <div class="about">
          <h2>{step.title()}</h2>
          if step.round is some(round) { <p class="round">"{round.series}, {round.label()}"</p> }
          if step.part is not :left {
            <p class="muted written">{step.cue}</p>
            if prepares_for(step, steps) is some(names) {
              <p class="prepares">"Prepares you for {names}"</p>
            }
          }
        </div>
        <span class="held">{clock(step.seconds)}</span>
      </li>
    }
    <li class="end-of-class">
      <span class="start">{clock(timeline.start_of(steps, steps.size))}</span>"End of class"
    </li>
  </ol>
}

// Tells someone who might skip a pose what depends on it.
fn prepares_for(step: Step, steps: [Step]) -> Text? {
  later = steps.filter(it => it.is_first() and it.prepared_by.has(step.pose_id))
  if later.is_empty() { none } else { later.map(it => it.name).join(", ") }
}
