import ./sight { Kind }

fn on_duty() -> Policeman { Policeman(Stance { x: 600.0, facing: :right }, 1.0) }
fn part_at(kind: Kind, x: F64) -> Part { Part { kind, at: Vector(x, 450.0) } }

fn Policeman.run(edit self, ticks: Int, parts: [Part]) -> List<Deed> {
  var deeds = List<Deed>()
  for _ in 0..ticks {
    if @react(parts, Stage {}, none) is some(deed) { deeds.push(deed) }
  }

  deeds
}

test "with nothing to go on, he walks up and down" {
  var policeman = on_duty()
  expect policeman.run(400, []).is_empty() and policeman.stance.facing == :left
  expect policeman.run(520, []).is_empty() and policeman.stance.facing == :right
}

test "he ignores a crocodile that's right behind him" {
  var followed = on_duty(), alone = on_duty()
  expect followed.run(200, [part_at(:crocodile, 590.0)]) == alone.run(200, [])
  expect followed == alone
}

test "he turns toward a shout a beat late, goes there, and finds nothing" {
  var policeman = on_duty()
  _ = policeman.react([], Stage {}, part_at(:tail, 300.0))
  _ = policeman.run(47, [])
  expect policeman.stance.facing == :right and policeman.duty == :patrolling
  _ = policeman.run(1, [])
  expect policeman.stance.facing == :left and policeman.duty == :investigating
  expect policeman.run(150, []) == [:give_up] and policeman.stance.x.is_near(360.0, 3.0)
}

test "only the latest shout counts" {
  var policeman = on_duty()
  _ = policeman.react([], Stage {}, part_at(:tail, 300.0))
  _ = policeman.run(20, [])
  _ = policeman.react([], Stage {}, part_at(:tail, 1000.0))
  _ = policeman.run(40, [])
  expect policeman.lead is none
  _ = policeman.run(8, [])
  expect policeman.lead == part_at(:tail, 1000.0) and policeman.stance.facing == :right
}

test "his blow lands where he saw the crocodile, wherever it has gone since" {
  var policeman = on_duty()
  expect policeman.run(25, [part_at(:crocodile, 700.0)]) == [:whistle]
  expect policeman.run(25, [part_at(:crocodile, 800.0)]) == [:strike(Vector(700.0, 450.0))]
}

test "he picks up a dropped sausage, and doesn't hit it" {
  var policeman = on_duty()
  expect policeman.run(60, [part_at(:dropped_sausage, 700.0)])
    == [:whistle, :grab(Vector(700.0, 450.0))]
}

test "his truncheon reaches five links from his shoulder, and no further" {
  (x, is_struck) = each((745.0, true), (755.0, false))
  var rooted = Policeman(Stance { x: 600.0, facing: :right }, 0.0)
  deeds = rooted.run(100, [Part { kind: :crocodile, at: Vector(x, 408.0) }])
  expect deeds.any(deed => deed is :strike(_)) == is_struck
}
