// A knot that has caught on a hook. It slips off if it's given slack, and snaps if it's tugged.
import ./rope { Knot }
import ./vector { Vector }

pub const breaking_strain = 66
const ticks_to_slip_off = 24
const catching_distance = 15.0

// `strain` counts all the ticks of tugging, and `slack` the ticks since the last tug.
pub data Snag { knot: Int, hook: Vector, strain: Int = 0, slack: Int = 0 }

pub type Outcome = holds | slips_off | snaps

// The knots next to the jaws are shielded by the crocodile's head.
pub fn find(knots: [Knot], grip: Int, hooks: [Vector]) -> Snag? {
  for hook in hooks {
    for i, knot in knots {
      if (i - grip).abs() > 2 and knot.at.distance_to(hook) < catching_distance {
        return Snag { knot: i, hook }
      }
    }
  }

  none
}

pub fn Snag.wear(edit self, is_tugged: Bool) -> Outcome {
  if is_tugged { @strain += 1 }
  @slack = if is_tugged { 0 } else { @slack + 1 }
  if @strain >= breaking_strain { return :snaps }
  if @slack >= ticks_to_slip_off { :slips_off } else { :holds }
}
