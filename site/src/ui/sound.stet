import browser

// A browser only allows sound after a click, so this is made for the first knock.
var audio: AudioContext? = none

pub fn wake() {
  if @audio is none and window.supports("AudioContext") { @audio = AudioContext() }
}

// A block of wood rings briefly, at a few pitches that aren't in tune with each other.
pub fn play_knock() {
  context = @audio else return
  now = context.current_time
  for (frequency, loudness) in [(170.0, 0.3), (430.0, 0.16), (1010.0, 0.05)] {
    tone = OscillatorNode(context, frequency: frequency)
    volume = GainNode(context)
    volume.gain.set_value_at_time(loudness, now)
    volume.gain.exponential_ramp_to_value_at_time(0.001, now + 0.11)
    tone.connect(volume)
    volume.connect(context.destination)
    tone.start(now)
    tone.stop(now + 0.12)
  }
}
