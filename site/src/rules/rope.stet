// How a string of links drags and swings. Speeds are in pixels a tick. These functions get a slice
// of knots, so they can move a string but can't change how long it is.
import ./stage { Stage }
import ./vector { Vector }

pub const link_length = 30.0
const knot_radius = 8.0
const gravity = Vector(0.0, 0.36)
const top_speed = 14.0

// The twist between two sausages, or the end of the string.
pub data Knot { at: Vector, velocity: Vector = Vector {} }

// A knot that is held in place.
pub data Pin { knot: Int, at: Vector }

// Moves a string on by one tick. If it's too short to reach both of two pins, the last one wins.
pub fn swing(edit knots: [Knot], pins: [Pin], set: Stage) {
  before = knots.map(knot => knot.at)
  anchor = pins.last()

  // The string follows whoever holds it out through the door.
  right_wall = max(stage.right, anchor?.at.x else 0.0)
  for edit knot in knots { knot.at += knot.velocity }
  for _ in 0..8 {
    for pin in pins { knots[pin.knot].at = pin.at }
    share_tension(edit knots)
    for edit knot in knots {
      knot.at = set.make_room(knot.at, knot_radius, right_wall: right_wall)
    }
  }

  // The last pull is left out of the velocities, or the tail would crack like a whip.
  for i, was in before {
    knots[i].velocity = next_velocity(knots[i].at, knots[i].at - was)
  }

  for pin in pins { knots[pin.knot].at = pin.at }
  pull_taut(edit knots, anchor?.knot else 0, set, right_wall)
}

fn next_velocity(at: Vector, moved: Vector) -> Vector {
  is_dragging = [stage.floor, stage.cellar_bottom].any(y => (at.y + knot_radius - y).abs() < 0.5)
  (moved * (if is_dragging { 0.75 } else { 0.985 }) + gravity).at_most(top_speed)
}

// Each link moves both of its ends until it's the right length.
fn share_tension(edit knots: [Knot]) {
  for i in 1..knots.size {
    span = knots[i].at - knots[i - 1].at
    excess = (span - span.with_length(link_length)) / 2.0
    knots[i - 1].at += excess
    knots[i].at -= excess
  }
}

// Takes out what stretch is left, working away from the anchor in both directions.
fn pull_taut(edit knots: [Knot], anchor: Int, set: Stage, right_wall: F64) {
  for i in anchor + 1..knots.size {
    knots[i].at = towed(knots[i].at, knots[i - 1].at, set, right_wall)
  }

  for i in reverse 0..anchor {
    knots[i].at = towed(knots[i].at, knots[i + 1].at, set, right_wall)
  }
}

fn towed(knot: Vector, leader: Vector, set: Stage, right_wall: F64) -> Vector {
  set.make_room(knot.leashed_to(leader, link_length), knot_radius, right_wall: right_wall)
}
