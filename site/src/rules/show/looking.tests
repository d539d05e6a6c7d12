test "a crocodile who stays on his mark is never noticed" {
  var show = Show(each(Act.all))
  expect follow(edit show, Vector(235.0, 410.0), 1200).is_empty()
  expect show.policeman.lead is none and show.sausages.held() == show.act.sausages
}

test "the children see his eyes when he peeps out of a trapdoor, and not once he ducks" {
  var show = Show(:high_street)
  root_policeman_aside(edit show)
  follow(edit show, Vector(450.0, 580.0), 300)
  expect show.audience.watchers() == 0
  follow(edit show, Vector(450.0, 503.0), 120)
  expect show.audience.watchers() == 6 and show.audience.latest?.part.kind == :crocodile
  follow(edit show, Vector(450.0, 540.0), 120)
  expect show.audience.watchers() == 0
}

test "the string gives away a hiding place, until he has reeled it in" {
  (act, x, y) = each(
    (Act.high_street, 690.0, 430.0),
    (Act.high_street, 905.0, 205.0),
    (Act.high_street, 470.0, 580.0),
    (Act.seaside, 545.0, 230.0),
    (Act.rooftops, 620.0, 420.0),
  )
  var show = Show(act)
  root_policeman_aside(edit show)
  while show.crocodile.at.distance_to(Vector(x, y)) > 60.0 {
    show.tick(if show.sausages.snagged() is none { Vector(x, y) } else { none })
  }

  expect show.parts().any(part => part.kind == :held_sausage and act.set().is_in_the_open(part.at))
  (reeling, lying_low) =
    (follow(edit show, Vector(x, y), 200), follow(edit show, Vector(x, y), 300))
  expect lying_low.all(cue => cue == :vanish) and show.audience.watchers() == 0
  expect (reeling + lying_low).count(cue => cue == :vanish) == 1
  expect show.sausages.pieces[0].knots.all(knot => knot.velocity.length() < 2.0)
}

test "he vanishes a second after the last link is hidden, and staying there does no more" {
  var show = Show(:high_street)
  root_policeman_aside(edit show)
  follow(edit show, Vector(450.0, 580.0), 30)
  while show.audience.watchers() > 0 { follow(edit show, Vector(450.0, 580.0), 1) }
  expect not follow(edit show, Vector(450.0, 580.0), 58).has(:vanish)
  expect follow(edit show, Vector(450.0, 580.0), 1).has(:vanish)
  expect follow(edit show, Vector(450.0, 580.0), 600).is_empty()
}

// One tick of looking, in which a link that he holds is at this x. The shop ends at 340.
fn Show.glimpse(edit self, x: F64) {
  @try_to_vanish(@crocodile.parts() + [Part { kind: :held_sausage, at: Vector(x, 450.0) }])
}

test "one link, shown to one child for one tick, starts the second again" {
  var show = Show(:high_street)
  expect Seat.all.filter(seat => child_sees(seat, Vector(314.0, 450.0), show.act.set(), 800.0))
    == [:otis]
  show.comedy.pass_time(300.0)
  show.play_gag(:swoop)
  for _ in 0..2 {
    show.glimpse(314.0)
    for _ in 0..59 { show.glimpse(250.0) }
  }

  expect show.comedy.is_spent(:swoop) and not show.cues.has(:vanish)
  show.glimpse(250.0)
  expect not show.comedy.is_spent(:swoop) and show.cues.has(:vanish)
}
