const boards = Stage { trapdoors: [600.0] }

fn level_string(links: Int, start: Vector) -> List<Knot> {
  List.filled_by(links + 1, i => Knot { at: start - Vector(F64(i) * link_length, 0.0) })
}

test "a string that's held by one end swings past the middle, and comes to hang straight down" {
  hand = Vector(500.0, 150.0)
  var knots = level_string(5, hand), furthest = 0.0
  for _ in 0..1200 {
    swing(edit knots, [Pin { knot: 0, at: hand }], boards)
    furthest = max(furthest, knots[5].at.x)
  }

  expect furthest > 550.0
  expect knots[5].at.distance_to(Vector(500.0, 300.0)) < 2.0
}

test "a loose string falls to the floor" {
  var knots = level_string(5, Vector(400.0, 150.0))
  for _ in 0..200 { swing(edit knots, [], boards) }
  expect knots.all(knot => knot.at.y.is_near(492.0, 0.1))
}

test "a string follows its leader through a trapdoor, and never through the boards" {
  var hand = Vector(600.0, 470.0)
  var knots = level_string(12, hand)
  for corner in [Vector(600.0, 580.0), Vector(130.0, 580.0)] {
    for _ in 0..60 {
      hand = corner.leashed_to(hand, 9.0)
      swing(edit knots, [Pin { knot: 0, at: hand }], boards)
      for i in 1..knots.size {
        (a, b) = (knots[i - 1].at, knots[i].at)
        expect a.distance_to(b) < 36.0
        if (a.y < 513.0) != (b.y < 513.0) { expect (a.x - 600.0).abs() < 70.0 }
      }
    }
  }

  expect knots.all(knot => knot.at.y > 513.0)
}

test "a coiled string pays out to its full length behind a fast leader" {
  var hand = Vector(200.0, 200.0)
  var knots = List.filled_by(13, i => Knot { at: hand + Vector.from_degrees(F64(i) * 76.0) * 23.0 })
  for _ in 0..80 {
    hand.x += 9.0
    swing(edit knots, [Pin { knot: 0, at: hand }], boards)
  }

  expect knots[12].at.distance_to(hand) > 340.0
}
