// A soft bell, for someone whose eyes are closed or who is upside down.
import browser

// A browser allows sound only after a click or a key press, so this is made for the first bell.
var audio: AudioContext? = none

pub fn ring() {
  if @audio is none and window.supports("AudioContext") { @audio = AudioContext() }
  context = @audio else return

  // The second tone is a singing bowl's first overtone.
  for (frequency, loudness) in [(396.0, 0.2), (1073.0, 0.04)] {
    now = context.current_time
    tone = OscillatorNode(context, frequency: frequency, type: :sine)
    volume = GainNode(context)
    volume.gain.set_value_at_time(loudness, now)
    volume.gain.exponential_ramp_to_value_at_time(0.0001, now + 4.0)
    tone.connect(volume)
    volume.connect(context.destination)
    tone.start(now)
    tone.stop(now + 4.0)
  }
}
