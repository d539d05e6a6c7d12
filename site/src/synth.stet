// Makes every sound from scratch, so that there's nothing to download.
import browser

// A browser allows sound only after a click or a key press, so this waits for `wake`.
var audio: AudioContext? = none

pub fn wake() {
  if @audio is none and window.supports("AudioContext") { @audio = AudioContext() }
}

pub type Timbre = flute | wood | voice

// A note slides from one pitch to another. Pitches are in hertz, and times are in seconds.
pub data Note {
  timbre: Timbre,
  from: F64,
  to: F64,
  length: F64,
  delay: F64 = 0.0,
  volume: F64 = 0.14,
}

pub fn play(note: Note) {
  context = @audio else return
  start = context.current_time + note.delay
  end = start + note.length

  tone = OscillatorNode(context, type: waveform(note.timbre))
  tone.frequency.set_value_at_time(note.from, start)
  tone.frequency.exponential_ramp_to_value_at_time(note.to, end)

  // A buzz sounds like "ah" once it has a peak where that vowel does.
  mouth = BiquadFilterNode(
    context,
    type: :lowpass,
    q: 9,
    frequency: if note.timbre == :voice { 1300 } else { 9000 },
  )

  envelope = GainNode(context, gain: 0)
  envelope.gain.set_value_at_time(0, start)
  envelope.gain.linear_ramp_to_value_at_time(note.volume, start + 0.01)
  envelope.gain.linear_ramp_to_value_at_time(0, end)

  tone.connect(mouth)
  mouth.connect(envelope)
  envelope.connect(context.destination)
  tone.start(start)
  tone.stop(end)
}

table waveform(timbre: Timbre) -> OscillatorType {
  :flute => :sine
  :wood  => :triangle
  :voice => :sawtooth
}
