// What he snatches back trails as one string with what he holds.
import ./acts { Act }
import ./rope
import ./show { Show, cut, follow, root_policeman_aside, strike }
import ./vector { Vector }

// How far the furthest link that he holds is from his jaws.
fn trail(play: Show) -> F64 {
  links = play.parts().filter(part => part.kind == :held_sausage)
  links.map(link => link.at.distance_to(play.crocodile.jaws())).max() else panic("he holds some")
}

// Behind the chimney in act III, he leaves this many links as bait, and snatches them all back.
fn after_baiting(links: Int) -> Show {
  var play = Show(:rooftops)
  for _ in 0..links {
    follow(edit play, Vector(235.0, 410.0), 9)
    play.leave_bait()
  }

  follow(edit play, Vector(235.0, 370.0), 30)
  follow(edit play, Vector(247.0, 476.0), 90)
  expect play.sausages.held() == 22
  play
}

test "bait that's snatched back streams out as far as a string that was never broken" {
  var mended = after_baiting(21), whole = after_baiting(0)
  follow(edit mended, Vector(235.0, 270.0), 60)
  follow(edit whole, Vector(235.0, 270.0), 60)
  follow(edit mended, Vector(1000.0, 270.0), 90)
  follow(edit whole, Vector(1000.0, 270.0), 90)
  expect trail(whole) > 500.0 and trail(mended).is_near(trail(whole), 30.0)
  expect mended.sausages.pieces.map(piece => piece.links()) == [22]
}

test "bait that's snatched back catches on a hook, and snaps there" {
  var play = after_baiting(21)
  root_policeman_aside(edit play)
  follow(edit play, Vector(235.0, 170.0), 60)
  while play.sausages.snagged() is none and play.ticks < 600 {
    follow(edit play, Vector(1000.0, 170.0), 1)
  }

  caught = play.sausages.snagged() else panic("it never caught")
  while not play.cues.has(:snap) and play.ticks < 800 {
    follow(edit play, Vector(1000.0, 170.0), 1)
  }

  expect play.sausages.held() == caught.knot and play.sausages.dropped() == 22 - caught.knot
}

test "a string that the truncheon has cut is one string of twelve once he snatches it back" {
  var play = Show(:high_street)
  root_policeman_aside(edit play)
  follow(edit play, Vector(340.0, 150.0), 60)
  strike(edit play, 5)
  follow(edit play, Vector(340.0, 150.0), 90)
  expect play.sausages.held() == 5 and play.sausages.dropped() == 7

  lying = copy play.sausages.pieces[1].middles()[each(0, 3, 6)]
  follow(edit play, lying, 90)
  expect play.sausages.pieces.map(piece => (piece.links(), piece.is_held())) == [(12, true)]
  follow(edit play, Vector(1000.0, 400.0), 70)
  expect trail(play) > 320.0
  play.leave_bait()
  expect play.sausages.held() == 11 and play.sausages.dropped() == 1
}

type Loss = bait | cut(u8)
type Losses = List<Loss> where it.size <= 21

// He loses links in the cellar, sweeps it for them, and then flies across the stage.
fn after_losing(act: Act, losses: [Loss]) -> Show {
  var play = Show(act)
  root_policeman_aside(edit play)
  follow(edit play, Vector(235.0, 585.0), 200)
  for loss in losses {
    match loss {
      :bait => play.leave_bait()
      :cut(knot) => cut(edit play, knot)
    }

    follow(edit play, Vector(235.0, 585.0), 5)
  }

  for x in [400.0, 130.0, 400.0, 130.0] { follow(edit play, Vector(x, 605.0), 60) }
  follow(edit play, Vector(240.0, 370.0), 150)
  follow(edit play, Vector(1070.0, 370.0), 90)
  play
}

test "however he loses links and gets them back, they trail as far as an unbroken string" (
  act: Act,
  losses: Losses,
) {
  play = after_losing(act, losses)
  expect play.sausages.held() == act.sausages
  expect trail(play).is_near(trail(after_losing(act, [])), rope.link_length)
}
