// Where the policeman thinks that the crocodile has gone. He can't see into the cellar, so he goes
// by the last that he saw or heard of him, and can be wrong.
import ./sight { Part }
import ./stage { Stage }
import ./vector { Vector }

// A thing is at a trapdoor if it's over the opening, at any height. So is one that's within `lip`
// of both the edge and the floor, like a link sliding in.
const lip = 12.0

// From higher than this, the crocodile may only be flying past.
const diving_height = 150.0

// This is as far from the middle of a trapdoor as the tail of a crocodile who's over it can be.
const tail_reach = 145.0

// README.md promises that a clue is within two links' length of the trapdoor that it makes him
// suspect. Only the claims use this, so they fail if the opening or its lip is made wider.
const two_links = 60.0

pub type Theory = flying_past | gone_down | peeping

// Whether a clue came from his own eyes or from a child.
pub type Source = seen | heard

pub data Hunch {
  // The last news of the crocodile came from here.
  trapdoor: F64,
  // What he makes of that news, if he still makes anything of it.
  theory: Theory? = none,
  // He saw the crocodile himself there, and not just the string.
  is_first_hand: Bool = false,
}

// What he thinks once he has a new clue.
pub fn hunch_after(hunch: Hunch?, clue: Part, source: Source, set: Stage) -> Hunch? {
  // He suspects a trapdoor only for the crocodile, or a link that he holds, close beside it.
  claim identical(result, hunch)
    or if result is some(idea) {
      clue.kind != :dropped_sausage
        and (clue.at.x - idea.trapdoor).abs() <= two_links
        and any x in set.trapdoors { identical(x, idea.trapdoor) }
    }

  // News of him over one trapdoor and then over the other always makes a peeper, at any height.
  spec is_over_one = any x in set.trapdoors { (clue.at.x - x).abs() <= stage.trapdoor_half_width }
  claim if clue.kind == :crocodile
      and is_over_one
      and hunch is some(last)
      and ((clue.at.x - last.trapdoor).abs() > two_links or last.theory == :peeping) {
    result?.theory == :peeping
  }

  if not outranks(clue, hunch, set) { return hunch }

  // News from anywhere but a trapdoor leaves him with no hunch.
  trapdoor = try trapdoor_at(clue.at, set)
  theory = theory_about(trapdoor, clue, hunch)
  Hunch {
    trapdoor,
    theory,
    is_first_hand: source == :seen and clue.kind != :held_sausage and theory != :flying_past,
  }
}

// Whether a clue replaces what he already thinks. The kinds go from the strongest to the weakest.
fn outranks(clue: Part, hunch: Hunch?, set: Stage) -> Bool {
  match clue.kind {
    :crocodile => true
    // A tail that only sticks out beside the trapdoor in his mind tells him nothing new.
    :tail => trapdoor_at(clue.at, set) is not none
      or not (hunch is some(last) and (clue.at.x - last.trapdoor).abs() <= tail_reach)
    // The string flails about as it's pulled down, so it can't overrule his own eyes.
    :held_sausage => hunch?.is_first_hand != true
    :dropped_sausage => false
  }
}

// He catches on to peeping when news from one trapdoor is followed by news from the other, and
// then height no longer matters.
fn theory_about(trapdoor: F64, clue: Part, hunch: Hunch?) -> Theory {
  if hunch is some(last) and (last.trapdoor != trapdoor or last.theory == :peeping) {
    :peeping
  } else if stage.floor - clue.at.y > diving_height {
    :flying_past
  } else {
    :gone_down
  }
}

fn trapdoor_at(point: Vector, set: Stage) -> F64? {
  height = stage.floor - point.y
  half_width = stage.trapdoor_half_width + if height <= lip { lip } else { 0.0 }
  set.trapdoors.first_where(x => (point.x - x).abs() <= half_width)
}
