// A position or a velocity in the picture, with y pointing down.
pub data Vector { x: F64 = 0.0, y: F64 = 0.0 }
pub Vector is vector

pub fn Vector.new(x: F64, y: F64) -> Vector { Vector { x, y } }

pub fn Vector.from_degrees(degrees: F64) -> Vector {
  Vector(degrees.to_radians().cos(), degrees.to_radians().sin())
}

pub fn Vector.length(self) -> F64 { (@x * @x + @y * @y).sqrt() }
pub fn Vector.dot(self, other: Vector) -> F64 { @x * other.x + @y * other.y }
pub fn Vector.degrees(self) -> F64 { @y.atan2(@x).to_degrees() }
pub fn Vector.distance_to(self, other: Vector) -> F64 { (other - self).length() }

// The point that is this share of the way to another.
pub fn Vector.toward(self, other: Vector, share: F64) -> Vector { self + (other - self) * share }

// A vector of zero has no direction, so it stays zero.
pub fn Vector.with_length(self, length: F64) -> Vector {
  if @length() == 0.0 { self } else { self * (length / @length()) }
}

pub fn Vector.at_most(self, length: F64) -> Vector {
  if @length() > length { @with_length(length) } else { self }
}

// The nearest point to this one that a leash from the anchor allows.
pub fn Vector.leashed_to(self, anchor: Vector, leash: F64) -> Vector {
  anchor + (self - anchor).at_most(leash)
}
