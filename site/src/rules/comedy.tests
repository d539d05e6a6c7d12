import ./sight { one_hut }

const constable = Stance { x: 600.0, facing: :right }

fn gag_for_passing(y: F64, set: Stage) -> Gag? {
  var comedy = Comedy()
  _ = comedy.spot_gag(Vector(595.0, y), constable, set)
  comedy.spot_gag(Vector(605.0, y), constable, set)
}

test "passing the policeman is funny only if it's close" {
  expect gag_for_passing(300.0, Stage {}) == :swoop
  expect gag_for_passing(420.0, one_hut) == :stroll
  expect gag_for_passing(each(200.0, 420.0, 580.0), Stage {}) is none
}

test "lurking takes three quarters of a second behind his back, and counts once" {
  (x, ticks, expected) =
    each((500.0, 44, 0), (500.0, 45, 1), (500.0, 500, 1), (700.0, 500, 0), (400.0, 500, 0))
  var comedy = Comedy(), gags = 0
  for _ in 0..ticks {
    if comedy.spot_gag(Vector(x, 420.0), constable, Stage {}) == :lurk { gags += 1 }
  }

  expect gags == expected
}

const two_trapdoors = Stage { trapdoors: [400.0, 900.0] }

// He goes down the trapdoor at 400, wanders under both, and comes up at `x`.
fn gags_for_coming_up(x: F64, policeman: Stance) -> List<Gag> {
  var comedy = Comedy(), gags = List<Gag>()
  for (across, down) in [(400.0, 505.0), (900.0, 580.0), (x, 505.0), (x, 499.0), (x, 490.0)] {
    if comedy.spot_gag(Vector(across, down), policeman, two_trapdoors) is some(gag) {
      gags.push(gag)
    }
  }

  gags
}

test "a pop-up has to be by the other trapdoor, behind his back and within the beam's length" {
  expect gags_for_coming_up(900.0, Stance { x: each(570.0, 850.0), facing: :left }) == [:pop_up]
  expect gags_for_coming_up(900.0, Stance { x: 1000.0, facing: :right }) == [:pop_up]
  expect gags_for_coming_up(900.0, Stance { x: 850.0, facing: :right }) == []
  expect gags_for_coming_up(900.0, Stance { x: 569.0, facing: :left }) == []
  expect gags_for_coming_up(400.0, Stance { x: 500.0, facing: :right }) == []
}

test "a gag pays once, and another is still fresh" {
  var comedy = Comedy(), totals = List<Int>()
  for gag in [Gag.swoop, :swoop, :swoop, :whiff, :swoop] {
    comedy.pass_time(300.0)
    comedy.land(gag, Vector {})
    totals.push(comedy.laughs)
  }

  expect totals == [3, 3, 3, 6, 6]
}

test "jiggling on the spot doesn't earn the same laugh again, even after a vanishing" {
  var comedy = Comedy()
  comedy.pass_time(300.0)
  for _ in 0..13 {
    comedy.land(:swoop, Vector {})
    comedy.pass_time(20.0)
    comedy.freshen()
  }

  expect comedy.laughs == 3
  comedy.land(:swoop, Vector {})
  expect comedy.laughs == 6
}
