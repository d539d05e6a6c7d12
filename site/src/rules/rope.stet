// How a string of links drags and swings. Speeds are in pixels a tick. These functions get a slice
// of knots, so they can move a string but can't change how long it is.
import ./stage { Stage }
import ./vector { Vector }

pub const link_length = 30.0
const knot_radius = 8.0
const bunch_radius = 26.0
const gravity = Vector(0.0, 0.36)
const top_speed = 14.0

// The twist between two sausages, or the end of the string.
pub data Knot { at: Vector, velocity: Vector = Vector {} }

// A knot that is held in place, with `gathered` links on each side of it bunched up round it.
pub data Pin { knot: Int, at: Vector, gathered: F64 = 0.0 }

// Moves a string on by one tick. If it's too short to reach both of two pins, the last one wins.
pub fn swing(edit knots: [Knot], pins: [Pin], set: Stage) {
  before = knots.map(knot => knot.at)

  // The string follows whoever holds it out through the door.
  right_wall = max(stage.right, pins.first()?.at.x else 0.0)
  for edit knot in knots { knot.at += knot.velocity }
  for _ in 0..8 {
    for pin in pins { hold(edit knots, pin) }
    open_folds(edit knots)
    share_tension(edit knots)
    for edit knot in knots {
      knot.at = set.make_room(knot.at, knot_radius, right_wall: right_wall)
    }
  }

  // The last pull is left out of the velocities, or the tail would crack like a whip.
  for i, was in before {
    knots[i].velocity = next_velocity(knots[i].at, knots[i].at - was)
  }

  for pin in pins {
    knots[pin.knot].at = pin.at
    pull_taut(edit knots, pin.knot, set, right_wall)
  }
}

pub fn toss(edit knots: [Knot], velocity: Vector) {
  for edit knot in knots { knot.velocity = velocity }
}

// Brings the knots from `first` on up to the end that they've just been tied to. One that's on the
// other side of the floor is folded back along the string, so that it isn't pulled through the
// boards.
pub fn draw_in(edit knots: [Knot], first: Int) {
  require first >= 2

  for i in first..knots.size {
    (at, leader) = (knots[i].at, knots[i - 1].at)
    is_across = (at.y > stage.floor) != (leader.y > stage.floor)
    knots[i].at = if is_across { knots[i - 2].at } else { at.leashed_to(leader, link_length) }
  }
}

fn hold(edit knots: [Knot], pin: Pin) {
  bunch = pin.at + Vector(0.0, 14.0)
  for i in 0..knots.size {
    still_out = F64((i - pin.knot).abs()) - pin.gathered
    if still_out < 1.0 {
      knots[i].at = knots[i].at.leashed_to(bunch, bunch_radius + max(still_out, 0.0) * link_length)
    }
  }

  knots[pin.knot].at = pin.at
}

// Sausages at rest are too plump to fold flat against each other. A moving string has to be able
// to, or a loop could never be pulled out of it.
fn open_folds(edit knots: [Knot]) {
  for i in 2..knots.size {
    span = knots[i].at - knots[i - 2].at
    if span.length() < knot_radius * 3.0 and knots[i - 1].velocity.length() < 1.5 {
      push = (span.with_length(knot_radius * 3.0) - span) * 0.1
      knots[i - 2].at -= push
      knots[i].at += push
    }
  }
}

fn next_velocity(at: Vector, moved: Vector) -> Vector {
  is_dragging = [stage.floor, stage.cellar_bottom].any(y => (at.y + knot_radius - y).abs() < 0.5)

  // The air holds back a fast string, so that it streams out, and lets a slow one go on swinging.
  in_the_air = 0.995 - min(moved.length(), top_speed) * 0.006
  (moved * (if is_dragging { 0.75 } else { in_the_air }) + gravity).at_most(top_speed)
}

// Each link moves both of its ends until it's the right length.
fn share_tension(edit knots: [Knot]) {
  for i in 1..knots.size {
    span = knots[i].at - knots[i - 1].at
    excess = (span - span.with_length(link_length)) / 2.0
    knots[i - 1].at += excess
    knots[i].at -= excess
  }
}

// Takes out what stretch is left, working away from the anchor in both directions.
fn pull_taut(edit knots: [Knot], anchor: Int, set: Stage, right_wall: F64) {
  for i in anchor + 1..knots.size {
    knots[i].at = towed(knots[i].at, knots[i - 1].at, set, right_wall)
  }

  for i in reverse 0..anchor {
    knots[i].at = towed(knots[i].at, knots[i + 1].at, set, right_wall)
  }
}

fn towed(knot: Vector, leader: Vector, set: Stage, right_wall: F64) -> Vector {
  set.make_room(knot.leashed_to(leader, link_length), knot_radius, right_wall: right_wall)
}
