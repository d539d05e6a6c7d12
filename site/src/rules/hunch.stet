// Where the policeman thinks that the crocodile has gone. He can't see into the cellar, so he goes
// by the last that he saw or heard of him, and can be wrong.
import ./sight { Part }
import ./stage { Stage }
import ./vector { Vector }

// A thing is at a trapdoor if it's over the opening, up to as high as he can pop before a child
// shouts. So is one that's within `lip` of both the edge and the floor, like a link sliding in.
const greatest_height = 150.0
const lip = 12.0

// He has caught on to `peeping` when news from one trapdoor is followed by news from the other.
pub type Theory = gone_down | peeping | already_tried

// It's first-hand if he saw the crocodile himself there, and not just the string.
pub data Hunch { trapdoor: F64, theory: Theory, is_first_hand: Bool = false }

// What he thinks once he has seen a clue, or heard of it.
pub fn hunch_after(hunch: Hunch?, clue: Part, set: Stage, is_seen: Bool) -> Hunch? {
  // He suspects a trapdoor only for the crocodile, or a link that he holds, close beside it.
  claim identical(result, hunch)
    or if result is some(idea) {
      clue.kind != :dropped_sausage
        and (clue.at.x - idea.trapdoor).abs() <= 60.0
        and any x in set.trapdoors { identical(x, idea.trapdoor) }
    }

  // News of him over one trapdoor and then over the other always makes a peeper, at any height.
  claim if clue.kind == :crocodile and hunch is some(last) and trapdoor_under(clue.at, set) is some(x) and (x != last.trapdoor or last.theory == :peeping) {
    result?.theory == :peeping
  }

  if clue.kind == :dropped_sausage { return hunch }

  // The string flails about as it's pulled down, and he isn't put off by that.
  is_string = clue.kind == :held_sausage
  if is_string and hunch?.is_first_hand == true { return hunch }

  trapdoor = try trapdoor_at(clue.at, set)
  is_peeping = hunch is some(last) and (last.trapdoor != trapdoor or last.theory == :peeping)
  Hunch {
    trapdoor,
    theory: if is_peeping { :peeping } else { :gone_down },
    is_first_hand: is_seen and not is_string,
  }
}

fn trapdoor_at(point: Vector, set: Stage) -> F64? {
  height = stage.floor - point.y
  if height > greatest_height { return none }
  half_width = stage.trapdoor_half_width + if height <= lip { lip } else { 0.0 }
  set.trapdoors.first_where(x => (point.x - x).abs() <= half_width)
}

spec fn trapdoor_under(point: Vector, set: Stage) -> F64? {
  set.trapdoors.first_where(x => (point.x - x).abs() <= stage.trapdoor_half_width)
}
