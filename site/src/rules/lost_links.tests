// A dropped link that the children can see, and the policeman can't get.
import ./acts { Act }
import ./show { Show, follow, let_fall, root_policeman_aside, ticks_per_second }
import ./sight { policeman_sees }
import ./stage
import ./vector { Vector }

const behind_the_shop = Vector(200.0, 430.0)

// It takes him up to 20 seconds to walk his patrol there and back.
fn expect_whole_patrol(edit play: Show, hand: Vector) {
  var leftmost = play.policeman.stance.x, rightmost = play.policeman.stance.x
  for _ in 0..20 * ticks_per_second {
    play.tick(hand)
    expect play.policeman.duty == :patrolling
    leftmost = min(leftmost, play.policeman.stance.x)
    rightmost = max(rightmost, play.policeman.stance.x)
  }

  expect leftmost <= 420.0 and rightmost >= 1000.0
}

// The shop ends at 340, and the link lands just behind its edge.
fn link_left_behind_the_shop() -> Show {
  var play = Show(:high_street)
  follow(edit play, Vector(315.0, 450.0), 60)
  play.leave_bait()
  play
}

test "after a link that he can't get has lain for 30 seconds, he patrols and guards as usual" {
  var play = link_left_behind_the_shop()
  follow(edit play, behind_the_shop, 30 * ticks_per_second)
  expect_whole_patrol(edit play, behind_the_shop)
  expect play.sausages.dropped() == 1

  while play.policeman.stance.facing == :right or not (730.0 < play.policeman.stance.x < 740.0) {
    play.tick(behind_the_shop)
  }

  // He goes over the link, so as not to snatch it.
  below = Vector(450.0, 585.0)
  follow(edit play, Vector(400.0, 380.0), 25)
  while play.crocodile.at.y < 490.0 { play.tick(below) }
  expect policeman_sees(play.policeman.stance, play.crocodile.at, play.act.set())
  for _ in 0..15 * ticks_per_second {
    if play.policeman.duty != :guarding { play.tick(below) }
  }

  expect play.policeman.duty == :guarding and play.policeman.stance.facing == :right
  expect play.policeman.stance.x.is_near(782.5, 1.5) and play.sausages.dropped() == 1
}

test "a link that's dropped again is news again, and doesn't revive one that they've tired of" {
  var play = link_left_behind_the_shop()
  expect follow(edit play, behind_the_shop, 600).count(cue => cue is :shout(_)) >= 6
  expect follow(edit play, behind_the_shop, 1200).all(cue => cue is not :shout(_))
  play.leave_bait()
  expect follow(edit play, behind_the_shop, 300).all(cue => cue is not :shout(_))

  root_policeman_aside(edit play)
  follow(edit play, Vector(315.0, 470.0), 60)
  expect play.sausages.held() == 11
  follow(edit play, Vector(315.0, 450.0), 60)
  play.leave_bait()
  follow(edit play, behind_the_shop, 400)
  expect play.audience.ringing()?.part.kind == :dropped_sausage
}

test "bait in the open still draws him to pocket it" {
  var play = Show(:high_street)
  follow(edit play, Vector(520.0, 330.0), 60)
  play.leave_bait()
  expect follow(edit play, behind_the_shop, 10 * ticks_per_second).has(:laugh(:wrong_way, 6))
  expect play.sausages.confiscated == 1
}

// Everywhere along the floor that a flat or a trapdoor begins or ends.
fn edges(act: Act) -> List<F64> {
  set = act.set()
  xs = List.filled_by(1000, i => stage.left + F64(i))
  xs.filter(
    x => set.is_in_the_open(Vector(x, 492.0)) != set.is_in_the_open(Vector(x + 1.0, 492.0))
      or set.trapdoors.any(middle => (x - middle).abs() == stage.trapdoor_half_width)
  )
}

data Fall { edge: u8, offset: u8, links: u8, degrees: u8 }

test "wherever links fall, he has pocketed them or forgotten them within 30 seconds" (
  act: Act,
  falls: [Fall; 3],
) {
  set_time_limit(120s)
  var play = Show(act)
  (below, spots) = (Vector(150.0, 600.0), edges(act))
  follow(edit play, below, 5 * ticks_per_second)
  for fall in falls {
    x = spots[Int(fall.edge) % spots.size] + F64(fall.offset % 61) - 30.0
    step = Vector.from_degrees(F64(fall.degrees) * 1.4) * 30.0
    let_fall(edit play, 1 + Int(fall.links) % 3, Vector(x, 380.0), step)
  }

  follow(edit play, below, 30 * ticks_per_second)
  expect_whole_patrol(edit play, below)
  expect play.parts().all(part => not act.set().is_in_the_open(part.at))
}
