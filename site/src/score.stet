// The notes for each thing that can be heard.
import ./rules/cues { Cue }
import ./rules/show { Show }
import ./rules/sight { Seat }
import ./synth { Note }

// "Pop Goes the Weasel". Each digit is a step of the scale, and each dot is a rest.
const tune = "1.12.23531..1.12.23..1..1.12.23531..6..2.43..1.."
const scale = [262.0, 294.0, 330.0, 349.0, 392.0, 440.0]
const ticks_per_beat = 11

// All that starts to sound on a show's latest tick.
pub fn for_tick(play: Show) -> List<Note> { barrel_organ(play.ticks) + play.cues.flat_map(for_cue) }

fn barrel_organ(ticks: Int) -> List<Note> {
  if ticks % ticks_per_beat != 1 { return [] }
  step = tune[ticks / ticks_per_beat % tune.size].to_digit(10) else return []
  pitch = scale[step - 1]
  [Note { timbre: :wood, from: pitch, to: pitch, length: 0.2, volume: 0.05 }]
}

fn for_cue(cue: Cue) -> List<Note> {
  match cue {
    :shout(seat) => cry(voice_of(seat))
    :laugh(_, size) =>
      Seat.all[..min(size + 1, Seat.all.size)].flat_map(seat => giggle(seat, size + 2))
    :vanish => [Note { timbre: :flute, from: 500.0, to: 2000.0, length: 0.35, volume: 0.08 }]
    :unlock => [
      chime(523.0),
      chime(659.0, delay: 0.1),
      chime(784.0, delay: 0.2),
      chime(1047.0, delay: 0.3),
    ]
    // Two close pitches beat against each other, like the pea in a whistle.
    :whistle => [2100.0, 2135.0].map(pitch => Note {
      timbre: :flute,
      from: pitch,
      to: pitch * 1.05,
      length: 0.28,
      volume: 0.035,
    })
    :swish => [Note { timbre: :flute, from: 1100.0, to: 200.0, length: 0.16 }]
    :snag => [Note { timbre: :voice, from: 80.0, to: 190.0, length: 0.5, volume: 0.08 }]
    :snap => [Note { timbre: :wood, from: 1800.0, to: 120.0, length: 0.09, volume: 0.3 }]
    :bonk => [Note { timbre: :wood, from: 420.0, to: 60.0, length: 0.3, volume: 0.4 }]
    :chomp => [Note { timbre: :wood, from: 180.0, to: 620.0, length: 0.12, volume: 0.25 }]
    :pocket => [Note { timbre: :wood, from: 330.0, to: 220.0, length: 0.14 }]
  }
}

fn voice_of(seat: Seat) -> F64 { 400.0 + F64(Int(seat) * 83 % 190) }

// This is the sing-song of "be-HIND you".
fn cry(pitch: F64) -> List<Note> {
  syllable = Note { timbre: :voice, from: pitch, to: pitch, length: 0.1, volume: 0.06 }
  [
    syllable,
    Note { ..syllable, from: pitch * 1.25, to: pitch * 1.4, length: 0.3, delay: 0.12 },
    Note { ..syllable, from: pitch * 1.15, length: 0.24, delay: 0.42 },
  ]
}

fn giggle(seat: Seat, syllables: Int) -> List<Note> {
  List.filled_by(syllables, i => {
    pitch = voice_of(seat) * (1.4 - F64(i) * 0.06)
    delay = F64(Int(seat)) * 0.03 + F64(i) * (0.13 + F64(Int(seat)) * 0.008)
    Note { timbre: :voice, from: pitch, to: pitch * 0.85, length: 0.09, delay, volume: 0.035 }
  })
}

fn chime(pitch: F64, delay: F64 = 0.0) -> Note {
  Note { timbre: :flute, from: pitch, to: pitch, length: 0.25, delay }
}

// Each link that's counted out is a semitone above the last.
pub fn for_link(number: Int) -> Note { chime(330.0 * (F64(number) / 12.0).exp2()) }
