// The things that can happen on a tick, and how much noise the audience makes about each.
import ./comedy { Gag }
import ./sight { Seat }

pub type Cue =
  | shout(Seat)
  | laugh(Gag, size: Int)
  | vanish
  | unlock
  | whistle
  | swish
  | snag
  | snap
  | bonk
  | chomp
  | pocket

pub fn Cue.loudness(self) -> Int {
  match self {
    :laugh(_, size) => 100 + 40 * size * size
    :bonk => 500
    :snap => 350
    :shout(_) => 150
    :vanish | :unlock | :whistle | :swish | :snag | :chomp | :pocket => 0
  }
}

// Noise takes a second or two to die away, so one gag on top of another is louder than either.
pub fn noise_after(noise: Int, cues: [Cue]) -> Int {
  noise * 99 / 100 + cues.sum(cue => cue.loudness())
}
