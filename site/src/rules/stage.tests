const sample = Stage {
  flats: [
    Flat { prop: :hut, at: Vector(300.0, 500.0) },
    Flat { prop: :sun, at: Vector(800.0, 250.0) },
  ],
  trapdoors: [600.0],
}

test "a flat covers its walls and its roof, but not the air beside the roof" {
  expect not sample.is_in_the_open(Vector(400.0, 450.0))
  expect sample.is_in_the_open(Vector(410.0, 450.0))
  expect not sample.is_in_the_open(Vector(300.0, 270.0))
  expect sample.is_in_the_open(Vector(340.0, 270.0))
  expect sample.is_in_the_open(Vector(300.0, 250.0))
}

test "a round flat doesn't cover its corners" {
  expect not sample.is_in_the_open(Vector(890.0, 250.0))
  expect sample.is_in_the_open(Vector(880.0, 330.0))
}

test "a cloud's highest puff is left of its middle, and it has none underneath" {
  cloud = Flat { prop: :cloud, at: Vector(800.0, 250.0) }
  expect cloud.covers(Vector(778.0, 185.0)) and not cloud.covers(Vector(822.0, 185.0))
  expect not cloud.covers(Vector(each(778.0, 822.0), 315.0))
}

test "the cellar and the wings aren't in the open" {
  expect not sample.is_in_the_open(each(Vector(600.0, 560.0), Vector(1120.0, 400.0)))
}

test "the floor stops a ball from either side, except at a trapdoor" {
  expect sample.make_room(Vector(400.0, 503.0), 10.0) == Vector(400.0, 490.0)
  expect sample.make_room(Vector(400.0, 513.0), 10.0) == Vector(400.0, 490.0)
  expect sample.make_room(Vector(400.0, 523.0), 10.0) == Vector(400.0, 536.0)
  expect sample.make_room(Vector(600.0, 513.0), 10.0) == Vector(600.0, 513.0)
  expect sample.make_room(Vector(645.0, 513.0), 10.0) == Vector(638.0, 513.0)
}

test "a ball always ends up inside the booth" (x: i16, y: i16) {
  ball = sample.make_room(Vector(F64(x), F64(y)), 10.0)
  expect 110.0 <= ball.x <= 1090.0 and 130.0 <= ball.y <= 620.0
}
