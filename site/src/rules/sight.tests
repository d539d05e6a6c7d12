import ./scenery { Flat }

// The hut's walls run from x = 495 to 705.
pub const one_hut = Stage {
  flats: [Flat { prop: :hut, at: Vector(600.0, 500.0) }],
  trapdoors: [900.0],
}

fn witnesses(x: F64, y: F64) -> List<Seat> {
  Seat.all.filter(seat => child_sees(seat, Vector(x, y), one_hut, 200.0))
}

test "everyone sees the open stage, and nobody sees behind the middle of a flat" {
  expect witnesses(400.0, 450.0) == Seat.all
  expect witnesses(600.0, each(400.0, 492.0)).is_empty()
}

test "only the children at the near end of the row see round the edge of a flat" {
  expect witnesses(500.0, 450.0) == [:mabel, :kofi]
  expect witnesses(696.0, 450.0) == [:otis]
}

test "no child sees the cellar, the wings, behind the valance, or what the policeman is standing in front of" {
  expect witnesses(400.0, 560.0).is_empty()
  expect witnesses(400.0, 130.0).is_empty()
  expect witnesses(1110.0, 450.0).is_empty()
  expect witnesses(190.0, 450.0).is_empty()
  expect witnesses(190.0, 300.0) == Seat.all
}

test "the policeman sees only what his lantern lights" {
  stance = Stance { x: 300.0, facing: :right }
  expect policeman_sees(stance, Vector(400.0, each(330.0, 492.0)), one_hut)
  unseen =
    each(Vector(290.0, 450.0), Vector(400.0, 320.0), Vector(400.0, 560.0), Vector(520.0, 450.0))
  expect not policeman_sees(stance, unseen, one_hut)
  expect policeman_sees(stance, Vector(625.0, 450.0), Stage {})
  expect not policeman_sees(stance, Vector(635.0, 450.0), Stage {})
}

test "his lantern lights as much to the left as to the right" {
  (left, right) = (Stance { x: 600.0, facing: :left }, Stance { x: 600.0, facing: :right })
  for ahead in -400..=400 by 10 {
    for y in 150..=550 by 10 {
      expect policeman_sees(left, Vector(F64(600 - ahead), F64(y)), Stage {})
        == policeman_sees(right, Vector(F64(600 + ahead), F64(y)), Stage {})
    }
  }
}
