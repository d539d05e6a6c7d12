// The painted cut-outs that stand in the booth or hang from its roof. The same shapes are drawn on
// the page and used to block sight, so what looks like cover is cover.
import ./vector { Vector }

pub type Shape =
  | disc(x: F64, y: F64, radius: F64)
  | box(left: F64, top: F64, right: F64, bottom: F64)
  | gable(peak: F64, base: F64, half_width: F64)

fn Shape.contains(self, point: Vector) -> Bool {
  match self {
    :disc(x, y, radius) => point.distance_to(Vector(x, y)) <= radius
    :box(left, top, right, bottom) => left <= point.x <= right and top <= point.y <= bottom
    :gable(peak, base, half_width) =>
      point.y <= base and point.x.abs() * (base - peak) <= half_width * (point.y - peak)
  }
}

pub table Prop | noun: Str | is_hung: Bool {
  shop         | "shop"    | false
  hedge        | "hedge"   | false
  cloud        | "cloud"   | true
  hut          | "hut"     | false
  sandcastle   | "castle"  | false
  sun          | "sun"     | true
  chimney      | "chimney" | false
  clock        | "clock"   | false
  moon         | "moon"    | true
}

// A standing prop is measured from the middle of its foot, and a hung one from its center.
table outline(prop: Prop) -> List<Shape> {
  :shop         => [:box(-110.0, -190.0, 110.0, 0.0), :gable(-260.0, -190.0, 122.0)]
  :hedge        => [:box(-105.0, -80.0, 105.0, 0.0), :disc(-58.0, -88.0, 52.0), :disc(0.0, -112.0, 62.0), :disc(58.0, -88.0, 52.0)]
  :cloud        => [:box(-72.0, 0.0, 72.0, 62.0), :disc(-72.0, 16.0, 46.0), :disc(-22.0, -14.0, 54.0), :disc(36.0, -6.0, 48.0), :disc(72.0, 18.0, 44.0)]
  :hut          => [:box(-105.0, -165.0, 105.0, 0.0), :gable(-240.0, -165.0, 120.0)]
  :sandcastle   => [:box(-105.0, -135.0, 105.0, 0.0), :box(-42.0, -180.0, 42.0, -135.0), :gable(-228.0, -180.0, 52.0)]
  :sun or :moon => [:disc(0.0, 0.0, 92.0)]
  :chimney      => [:box(-105.0, -170.0, 105.0, 0.0), :box(-78.0, -222.0, -40.0, -170.0), :box(-19.0, -236.0, 19.0, -170.0), :box(40.0, -222.0, 78.0, -170.0)]
  :clock        => [:box(-88.0, -215.0, 88.0, 0.0), :gable(-300.0, -215.0, 102.0)]
}

const outlines: List<List<Shape>> = Prop.all.map(outline)

pub fn Prop.shapes(self) -> [Shape] { outlines[Int(self)] }

// A flat is a prop in its place on the stage.
pub data Flat { prop: Prop, at: Vector }

pub fn Flat.covers(self, point: Vector) -> Bool {
  @prop.shapes().any(shape => shape.contains(point - @at))
}
