// Where the policeman thinks that the crocodile has gone. He can't see into the cellar, so he goes
// by the last that he saw or heard of him, and can be wrong.
import ./sight { Part }
import ./stage { Stage }
import ./vector { Vector }

// A thing is at a trapdoor if it's over the opening, at any height. So is one that's within `lip`
// of both the edge and the floor, like a link sliding in.
const lip = 12.0

// From higher than this, the crocodile may only be flying past.
const diving_height = 150.0

// This is as far from the middle of a trapdoor as the tail of a crocodile who's over it can be.
const tail_reach = 145.0

// He has caught on to `peeping` when news from one trapdoor is followed by news from the other.
pub type Theory = flying_past | gone_down | peeping | already_tried

// It's first-hand if he saw the crocodile himself there, and not just the string.
pub data Hunch { trapdoor: F64, theory: Theory, is_first_hand: Bool = false }

// What he thinks once he has seen a clue, or heard of it.
pub fn hunch_after(hunch: Hunch?, clue: Part, set: Stage, is_seen: Bool) -> Hunch? {
  // He suspects a trapdoor only for the crocodile, or a link that he holds, close beside it.
  claim identical(result, hunch)
    or if result is some(idea) {
      clue.kind != :dropped_sausage
        and (clue.at.x - idea.trapdoor).abs() <= 60.0
        and any x in set.trapdoors { identical(x, idea.trapdoor) }
    }

  // News of him over one trapdoor and then over the other always makes a peeper, at any height.
  spec is_over_one = any x in set.trapdoors { (clue.at.x - x).abs() <= stage.trapdoor_half_width }
  claim if clue.kind == :crocodile
      and is_over_one
      and hunch is some(last)
      and ((clue.at.x - last.trapdoor).abs() > 60.0 or last.theory == :peeping) {
    result?.theory == :peeping
  }

  if clue.kind == :dropped_sausage { return hunch }

  // The string flails about as it's pulled down, and he isn't put off by that.
  is_string = clue.kind == :held_sausage
  if is_string and hunch?.is_first_hand == true { return hunch }

  trapdoor = trapdoor_at(clue.at, set) else {
    // Nor does a tail that sticks out beside the trapdoor change his mind.
    is_beside = hunch is some(last) and (clue.at.x - last.trapdoor).abs() <= tail_reach
    return if clue.kind == :tail and is_beside { hunch } else { none }
  }

  is_peeping = hunch is some(last) and (last.trapdoor != trapdoor or last.theory == :peeping)
  if not is_peeping and stage.floor - clue.at.y > diving_height {
    return Hunch { trapdoor, theory: :flying_past }
  }

  Hunch {
    trapdoor,
    theory: if is_peeping { :peeping } else { :gone_down },
    is_first_hand: is_seen and not is_string,
  }
}

fn trapdoor_at(point: Vector, set: Stage) -> F64? {
  height = stage.floor - point.y
  half_width = stage.trapdoor_half_width + if height <= lip { lip } else { 0.0 }
  set.trapdoors.first_where(x => (point.x - x).abs() <= half_width)
}
