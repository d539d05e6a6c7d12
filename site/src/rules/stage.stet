// The inside of the booth: a stage, a cellar under it, and a floor with trapdoors between the two.
import ./scenery { Flat }
import ./vector { Vector }

pub const left = 100.0
pub const right = 1100.0
pub const top = 120.0
const valance = 137.0
pub const floor = 500.0
pub const cellar_top = 526.0
pub const cellar_bottom = 630.0
pub const trapdoor_half_width = 48.0

// The way offstage, in the right wing.
pub const door = Vector(1065.0, 430.0)

// Each trapdoor is given by the x of its middle.
pub data Stage { flats: List<Flat> = [], trapdoors: List<F64> = [], hooks: List<Vector> = [] }

// Whether a point is inside the opening that the audience looks through.
pub fn is_onstage(point: Vector) -> Bool {
  left <= point.x <= right and valance <= point.y <= floor
}

pub fn Stage.is_in_the_open(self, point: Vector) -> Bool {
  is_onstage(point) and not @flats.any(flat => flat.covers(point))
}

pub fn Stage.nearest_trapdoor(self, x: F64) -> F64? {
  @trapdoors.min_by(middle => (middle - x).abs())
}

// Moves a ball to the nearest place where it's clear of the woodwork. Someone who is leaving by the
// door passes a `right_wall` that is further off.
pub fn Stage.make_room(self, center: Vector, radius: F64, right_wall: F64 = right) -> Vector {
  x = min(max(center.x, left + radius), right_wall - radius)
  y = min(max(center.y, top + radius), cellar_bottom - radius)
  @clear_of_floor(Vector(x, y), radius)
}

// The boards have rounded ends, so that a string slides round the edge of a trapdoor.
fn Stage.clear_of_floor(self, center: Vector, radius: F64) -> Vector {
  half_thickness = (cellar_top - floor) / 2.0
  clearance = half_thickness + radius
  var core = Vector(center.x, floor + half_thickness)
  if (center.y - core.y).abs() >= clearance { return center }

  gap = trapdoor_half_width + half_thickness
  if @nearest_trapdoor(center.x) is some(middle) and (center.x - middle).abs() < gap {
    core.x = middle + gap.copysign(center.x - middle)
  }

  if center == core { return core - Vector(0.0, clearance) }
  if center.distance_to(core) >= clearance { return center }
  core + (center - core).with_length(clearance)
}
