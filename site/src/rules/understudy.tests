test "the understudy gets through the first two acts" {
  var play = Show(each(:high_street, :seaside))
  for _ in 0..4000 { play.tick(hand(play)) }
  expect play.progress == :over(:escaped)
}

test "the last act can be won too, by someone bolder" {
  var play = Show(:rooftops), side = 1.0
  for _ in 0..4000 {
    goal = Vector((play.policeman.stance.x + side * 160.0).clamp(130.0, 1070.0), 270.0)
    if play.crocodile.at.distance_to(goal) < 20.0 { side = -side }
    play.tick(if play.is_door_open() { hand(play) } else { goal })
  }

  expect play.progress == :over(:escaped)
}
