import ../sausages { laid_out, strewn }

test "coming out brings a shout, then a whistle, then a bonk that costs him the string" {
  var show = Show(:high_street)
  cues = follow(edit show, Vector(400.0, 420.0), 300)
  expect cues[0] == :shout(:otis)
  expect cues.filter(cue => cue is not :shout(_))[..2] == [:whistle, :bonk]
  expect show.bonks == 1 and show.sausages.dropped() == 12
}

test "flying into the policeman is a bonk, but only one" {
  var show = Show(:high_street)
  for _ in 0..150 { show.tick(Vector(show.policeman.stance.x, 400.0)) }
  expect show.bonks == 1
}

test "a blow that lands on the string breaks it, and one that lands on nothing is a swish" {
  var show = Show(:high_street)
  follow(edit show, Vector(400.0, 150.0), 60)
  show.cues.clear()
  show.land_blow(Vector(800.0, 300.0))
  show.land_blow(show.sausages.pieces[0].knots[5].at)
  expect show.cues == [:swish, :snap] and show.sausages.held() == 5 and show.sausages.dropped() == 7
}

test "a blow beside the hedge doesn't break the string behind it" {
  var show = Show(:high_street)
  show.sausages = laid_out(12)
  show.land_blow(Vector(570.0, 492.0))
  expect show.cues == [:snap]

  show.sausages = laid_out(12)
  show.land_blow(Vector(790.0, 492.0))
  expect show.cues == [:snap, :swish] and show.sausages.held() == 12
}

// The hedge runs from x = 575 to 785.
test "he pockets the sausage that he can see, and not those just behind the hedge" {
  var show = Show(:high_street)
  show.sausages = strewn(List.filled(11, 770) + [800])
  set_policeman_walking(edit show, 900.0, facing: :left)
  follow(edit show, Vector(235.0, 410.0), 600)
  expect show.sausages.confiscated == 1
  expect show.sausages.pieces.all(piece => piece.middles()[0].x == 770.0)
}

test "a bonk flings what he holds, and leaves his bait where it lies" {
  var show = Show(:high_street)
  root_policeman_aside(edit show)
  for (x, y) in [(235.0, 410.0), (700.0, 580.0)] {
    follow(edit show, Vector(x, y), 200)
    show.leave_bait()
  }

  follow(edit show, Vector(600.0, 580.0), 200)
  follow(edit show, Vector(550.0, 400.0), 200)
  bait = copy show.sausages.pieces[1..].map(piece => piece.middles()[0])
  expect bait.size == 2 and bait[0].x < 340.0 and bait[1].y > stage.floor

  if each(true, false) {
    show.land_blow(copy show.crocodile.at)
  } else {
    root_policeman_at(edit show, 560.0)
    follow(edit show, Vector(550.0, 400.0), 1)
    root_policeman_aside(edit show)
  }

  expect show.bonks == 1 and show.sausages.dropped() == 12
  expect show.sausages.pieces[0].knots.all(knot => knot.velocity.x.abs() > 7.0)
  for _ in 0..45 {
    show.tick(none)
    for i, was in bait {
      expect show.sausages.pieces[i + 1].middles()[0].distance_to(was) < 0.01
    }
  }
}
