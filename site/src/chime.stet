// A soft bell, for someone whose eyes are closed or who is upside down.
import browser

// A browser allows sound only after a click or a key press, so this is made as a practice starts.
var audio: AudioContext? = none

const fading_seconds = 4.0

fn speaker() -> AudioContext? {
  if @audio is none and window.supports("AudioContext") { @audio = AudioContext() }
  @audio
}

// Rings now or by the deadline, or else never. It returns once the sound has faded, and stopping
// the caller stops the sound.
pub fn ring(deadline: MonotonicTime) {
  context = speaker() else return

  // While a device withholds sound, any tones that were started would pile up and ring together.
  await context.resume() catch _ { return }
  if Clock.monotonic() >= deadline { return }

  // The second tone is a singing bowl's first overtone.
  (tone, overtone) = (strike(context, 396.0, 0.2), strike(context, 1073.0, 0.04))
  on_exit(() => {
    tone.stop()
    overtone.stop()
  })

  _ = await tone.next_ended()
}

fn strike(context: AudioContext, frequency: F64, loudness: F64) -> OscillatorNode {
  now = context.current_time
  tone = OscillatorNode(context, frequency: frequency, type: :sine)
  volume = GainNode(context)
  volume.gain.set_value_at_time(loudness, now)
  volume.gain.exponential_ramp_to_value_at_time(0.0001, now + fading_seconds)
  tone.connect(volume)
  volume.connect(context.destination)
  tone.start(now)
  tone.stop(now + fading_seconds)
  tone
}

// A hidden tab's timers may wake only once a minute, but its sound keeps time. So this also plays
// silence for that long, and returns when either is over.
pub fn sleep_even_if_hidden(time: Duration) {
  context = speaker() else return await sleep(time)
  await race(() => await sleep(time), () => await play_silence(context, time))
}

fn play_silence(context: AudioContext, time: Duration) {
  await context.resume() catch _ { return await sleep(time) }
  silence = ConstantSourceNode(context, offset: 0)
  silence.connect(context.destination)
  silence.start()
  silence.stop(context.current_time + F64(time.ms()) / 1000.0)
  _ = await silence.next_ended()
}
