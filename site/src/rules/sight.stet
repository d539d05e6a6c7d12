// Who can see what. From back to front, the booth has the crocodile and his sausages, the scenery,
// the policeman, and then the children.
import ./stage { Stage }
import ./vector { Vector }

pub type Kind = crocodile | tail | held_sausage | dropped_sausage

// Something that could give the crocodile away, and where it is. A dropped link also says how long
// ago it was dropped.
pub data Part { kind: Kind, at: Vector, ticks_loose: Int = 0 }

pub table Seat | child: Str | x: F64 {
  mabel        | "Mabel"    | 150.0
  kofi         | "Kofi"     | 330.0
  priya        | "Priya"    | 510.0
  alfie        | "Alfie"    | 690.0
  mei          | "Mei"      | 870.0
  otis         | "Otis"     | 1050.0
}

// The scenery stands this share of the way from the crocodile to the seats. That gap lets a child
// at the end of the row see round the edge of a flat.
pub const scenery_depth = 0.04

pub const policeman_height = 176.0
const policeman_half_width = 34.0

// The lantern lights a wedge in front of the policeman, from the floor up to a rising edge.
pub const beam_length = 330.0
pub const beam_height = 140.0
pub const beam_slope = 0.36

// Where a child's line of sight to a point passes the scenery.
pub fn crossing(seat: Seat, point: Vector) -> Vector {
  Vector(point.x + (seat.x - point.x) * scenery_depth, point.y)
}

pub fn policeman_covers(policeman_x: F64, point: Vector) -> Bool {
  (point.x - policeman_x).abs() <= policeman_half_width
    and stage.floor - policeman_height <= point.y <= stage.floor
}

pub fn child_sees(seat: Seat, point: Vector, set: Stage, policeman_x: F64) -> Bool {
  // Nobody sees into the cellar or the wings, or through a flat or the policeman.
  claim if point.y > stage.floor or point.x > stage.right or point.x < stage.left { not result }
  claim every flat in set.flats {
    if flat.covers(crossing(seat, point)) { not result }
  }

  claim if policeman_covers(policeman_x, crossing(seat, point)) { not result }

  through = crossing(seat, point)
  stage.is_onstage(point)
    and not policeman_covers(policeman_x, through)
    and not set.flats.any(flat => flat.covers(through))
}

pub table Facing | sign: F64 {
  left           | -1.0
  right          | 1.0
}

// Where the policeman stands, and which way he's looking.
pub data Stance { x: F64, facing: Facing }

// How far in front of him a point is, which is negative if it's behind him.
pub fn Stance.ahead(self, point: Vector) -> F64 { (point.x - @x) * @facing.sign }

pub fn policeman_sees(stance: Stance, point: Vector, set: Stage) -> Bool {
  // He has no eyes in the back of his head, and can't see through the floor or a flat.
  claim if stance.ahead(point) < 0.0 or point.y > stage.floor { not result }
  claim every flat in set.flats {
    if flat.covers(point) { not result }
  }

  // Nor can he see further or higher than his lantern shines.
  claim if result {
    stance.ahead(point) <= beam_length
      and stage.floor - point.y <= beam_height + stance.ahead(point) * beam_slope
  }

  ahead = stance.ahead(point)
  0.0 <= ahead <= beam_length
    and stage.floor - point.y <= beam_height + ahead * beam_slope
    and set.is_in_the_open(point)
}
