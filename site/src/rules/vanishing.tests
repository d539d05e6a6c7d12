import ./sight { Kind, one_hut }

// Each run is a number of ticks out of sight, and he's seen for one tick between runs. Returns the
// ticks on which he vanishes.
fn vanishings(runs: [Int]) -> List<Int> {
  var looks = runs.flat_map(run => List.filled(run, false) + [true]), found = List<Int>()
  var vanishing = Vanishing()
  for tick, is_seen in looks {
    if vanishing.count(is_seen, Vector {}) { found.push(tick) }
  }

  found
}

test "he vanishes once for each unbroken second, but not before he's been seen" {
  expect vanishings([300]) == []
  expect vanishings([0, 59, 59]) == []
  expect vanishings([0, 59, 60]) == [120]
  expect vanishings([0, 600, 60]) == [60, 661]
}

test "any part of him or link that he holds gives him away, but not a dropped link" {
  (kind, is_seen) = each(
    (Kind.crocodile, true),
    (Kind.tail, true),
    (Kind.held_sausage, true),
    (Kind.dropped_sausage, false),
  )
  hidden = Part { kind: :crocodile, at: Vector(600.0, 450.0) }
  constable = Stance { x: 200.0, facing: :left }
  expect not is_in_sight([hidden], one_hut, constable)
  expect is_in_sight([hidden, Part { kind, at: Vector(900.0, 450.0) }], one_hut, constable)
    == is_seen
}

test "he isn't out of sight if only the policeman can see him" {
  // The policeman's own body hides this spot from every seat.
  link = Part { kind: :held_sausage, at: Vector(605.0, 450.0) }
  expect Seat.all.all(seat => not child_sees(seat, link.at, Stage {}, 600.0))
  expect is_in_sight([link], Stage {}, Stance { x: 600.0, facing: :right })
  expect not is_in_sight([link], Stage {}, Stance { x: 600.0, facing: :left })
}
