// The size of the picture, and helpers that write SVG's attributes.
import ../rules/vector { Vector }

pub const width = 1200.0
pub const height = 840.0

pub fn point(at: Vector) -> Text { "{at.x.round_to(1)} {at.y.round_to(1)}" }
pub fn move_to(at: Vector) -> Text { "translate({point(at)})" }
pub fn place(at: Vector, degrees: F64) -> Text { "{move_to(at)} rotate({degrees.round_to(1)})" }
pub fn line(from: Vector, to: Vector) -> Text { "M {point(from)} L {point(to)}" }

// A star round the origin, whose points reach `outer` and whose notches reach `inner`.
pub fn star(points: Int, outer: F64, inner: F64) -> Text {
  corners = List.filled_by(points * 2, i => {
    direction = Vector.from_degrees(F64(i) * 180.0 / F64(points) - 90.0)
    point(direction * (if i % 2 == 0 { outer } else { inner }))
  })

  "M {corners.join(" L ")} Z"
}
