import ../rules/vector { Vector }

test "someone who tries a spent gag after vanishing is told to be seen first" {
  var play = Show(:high_street)

  // He shuffles about behind the hedge while the policeman patrols past it, there and back.
  while play.comedy.flop is none and play.ticks < 3000 {
    play.tick(Vector(if play.ticks / 30 % 2 == 0 { 670.0 } else { 690.0 }, 440.0))
  }

  expect advice(play) == "“Under his nose” is spent. Show yourself, then hide again."
}
