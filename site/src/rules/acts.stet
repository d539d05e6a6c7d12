// The three acts of the play.
import ./scenery { Flat, Prop }
import ./stage { Stage }
import ./vector { Vector }

// The stage door opens after `laughs`, and `pace` multiplies the policeman's speed.
pub table Act | numeral: Str | title: Str           | sausages: Int | laughs: Int | pace: F64 {
  high_street | "I"          | "The High Street"    | 12            | 15          | 0.9
  seaside     | "II"         | "Beside the Seaside" | 16            | 25          | 1.1
  rooftops    | "III"        | "Over the Rooftops"  | 22            | 35          | 1.3
}

// Every act has a flat for the crocodile to start behind.
pub const opening_mark = Vector(235.0, 410.0)

pub fn Act.next(self) -> Act? { Act.all.get(Int(self) + 1) }
pub fn Act.set(self) -> read Stage { sets[Int(self)] }

fn standing(prop: Prop, x: F64) -> Flat { Flat { prop, at: Vector(x, stage.floor) } }
fn hung(prop: Prop, x: F64, y: F64) -> Flat { Flat { prop, at: Vector(x, y) } }

const sets: List<Stage> = Act.all.map(build_set)

fn build_set(act: Act) -> Stage {
  match act {
    :high_street => Stage {
      flats: [standing(:shop, 230.0), standing(:hedge, 680.0), hung(:cloud, 890.0, 215.0)],
      trapdoors: [450.0, 900.0],
      hooks: [Vector(560.0, 235.0)],
    }
    :seaside => Stage {
      flats: [standing(:hut, 230.0), standing(:sandcastle, 840.0), hung(:sun, 540.0, 235.0)],
      trapdoors: [410.0, 660.0],
      hooks: [Vector(700.0, 275.0), Vector(980.0, 250.0)],
    }
    :rooftops => Stage {
      flats: [standing(:chimney, 230.0), standing(:clock, 610.0), hung(:moon, 900.0, 232.0)],
      trapdoors: [425.0, 810.0],
      hooks: [Vector(420.0, 255.0), Vector(760.0, 300.0), Vector(1040.0, 260.0)],
    }
  }
}
