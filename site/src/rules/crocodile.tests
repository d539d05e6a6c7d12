const boards = Stage { trapdoors: [400.0, 900.0] }

fn Crocodile.follow(edit self, hand: Vector?, ticks: Int) {
  for _ in 0..ticks { @swoop(hand, boards) }
}

test "he swoops to the hand, and his tail trails behind him" {
  var crocodile = Crocodile(Vector(800.0, 400.0), boards)
  expect crocodile.spine[4].x < 780.0
  crocodile.follow(Vector(300.0, 200.0), 120)
  expect crocodile.at.distance_to(Vector(300.0, 200.0)) < 1.0
  expect crocodile.facing == :left and crocodile.spine[4].x > 320.0
}

test "he finds his way to the cellar and back, and only by a trapdoor" (from: u8, to: u8) {
  above = Vector(130.0 + F64(from) * 3.6, 400.0)
  below = Vector(130.0 + F64(to) * 3.6, 580.0)
  var crocodile = Crocodile(above, boards)
  for hand in [below, above] {
    for _ in 0..220 {
      crocodile.swoop(hand, boards)
      if 490.0 < crocodile.at.y < 536.0 {
        expect boards.trapdoors.any(x => (x - crocodile.at.x).abs() < 48.0)
      }
    }

    expect crocodile.at.distance_to(hand) < 2.0
  }
}

// Where a point of the head in art/thief.stet ends up, once that's tilted and turned.
fn Crocodile.drawn(self, x: F64, y: F64) -> Vector {
  tilted = Vector.from_degrees(Vector(x, y).degrees() + @pitch()) * Vector(x, y).length()
  @at + Vector(tilted.x * @facing.sign, tilted.y)
}

test "whatever his pose, no feature of his is far from a point that can be seen" (
  hands: [(u8, u8); 3],
) {
  var crocodile = Crocodile(Vector(600.0, 400.0), boards)
  for (x, y) in hands {
    crocodile.follow(Vector(100.0 + F64(x) * 4.0, 120.0 + F64(y) * 2.0), 20)
    points = crocodile.parts().map(part => part.at)
    (eyes, nose) =
      ([crocodile.drawn(13.0, -25.0), crocodile.drawn(-3.0, -25.0)], crocodile.drawn(50.0, -13.0))
    for feature in eyes[..] + [nose, crocodile.at, crocodile.spine[4]] {
      expect points.any(point => point.distance_to(feature) < 15.0)
    }

    for joint in crocodile.spine { expect points.any(point => point.distance_to(joint) < 30.0) }
  }
}

test "a bonk knocks him away, and he ignores the hand until he comes round" {
  var crocodile = Crocodile(Vector(600.0, 400.0), boards)
  crocodile.bonk(650.0)
  crocodile.follow(Vector(1000.0, 400.0), 40)
  expect crocodile.at.x < 450.0 and crocodile.is_dazed() and not crocodile.can_be_bonked()
}

test "pressed against the cellar floor, he counts as keeping still" {
  var crocodile = Crocodile(Vector(400.0, 400.0), boards)
  crocodile.follow(Vector(500.0, 750.0), 120)
  crocodile.gather(boards, false)
  expect crocodile.gathered > 0.0
}

test "ducking with the Down key finds a trapdoor only if there's one close by" {
  (x, goes_down) = each((650.0, false), (470.0, true))
  var crocodile = Crocodile(Vector(x, 400.0), boards)
  for _ in 0..90 { crocodile.swoop(crocodile.at + Vector(0.0, 66.0), boards) }
  expect (crocodile.at.y > 526.0) == goes_down and (goes_down or crocodile.at.x == x)
}
