import ./scenery { Flat }

const constable = Stance { x: 600.0, facing: :right }
const with_hut = Stage { flats: [Flat { prop: :hut, at: Vector(600.0, 500.0) }] }

fn gag_for_passing(y: F64, set: Stage) -> Gag? {
  var comedy = Comedy()
  _ = comedy.spot_gag(Vector(595.0, y), constable, set)
  comedy.spot_gag(Vector(605.0, y), constable, set)
}

test "passing the policeman is funny only if it's close" {
  expect gag_for_passing(300.0, Stage {}) == :swoop
  expect gag_for_passing(420.0, with_hut) == :stroll
  expect gag_for_passing(each(200.0, 420.0, 580.0), Stage {}) is none
}

test "lurking takes three quarters of a second behind his back, and counts once" {
  (x, ticks, expected) =
    each((500.0, 44, 0), (500.0, 45, 1), (500.0, 500, 1), (700.0, 500, 0), (400.0, 500, 0))
  var comedy = Comedy(), gags = 0
  for _ in 0..ticks {
    if comedy.spot_gag(Vector(x, 420.0), constable, Stage {}) == :lurk { gags += 1 }
  }

  expect gags == expected
}

test "a gag wears thin, but another is still fresh" {
  var comedy = Comedy(), totals = List<Int>()
  for gag in [Gag.swoop, :swoop, :swoop, :swoop, :whiff] {
    comedy.pass_time(300.0)
    comedy.land(gag, Vector {})
    totals.push(comedy.laughs)
  }

  expect totals == [3, 5, 6, 7, 10]
}

test "jiggling on the spot doesn't earn the same laugh again" {
  var comedy = Comedy()
  comedy.pass_time(300.0)
  for _ in 0..10 {
    comedy.land(:swoop, Vector {})
    comedy.pass_time(20.0)
  }

  expect comedy.laughs == 3
}
