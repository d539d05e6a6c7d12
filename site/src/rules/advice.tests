import ./show { follow, open_door }
import ./vector { Vector }

test "someone who tries a spent gag after vanishing is told to be seen first" {
  var play = Show(:high_street)

  // He shuffles about behind the hedge while the policeman patrols past it, there and back.
  while play.comedy.flop is none and play.ticks < 3000 {
    play.tick(Vector(if play.ticks / 30 % 2 == 0 { 670.0 } else { 690.0 }, 440.0))
  }

  expect Advice.of(play).words() == "“Under his nose” is spent. Show yourself, then hide again."
}

fn follow_until(edit play: Show, hand: Vector, is_done: fn(Show) -> Bool) {
  while not is_done(play) and play.ticks < 3000 { play.tick(hand) }
  expect is_done(play)
}

fn is_told_to_snatch(play: Show) -> Bool { Advice.of(play) == :fill_empty_jaws }

// He leaves three links by the door, and is bonked with the other nine.
fn bonked_after_baiting() -> Show {
  var play = Show(:high_street)
  follow(edit play, Vector(1020.0, 290.0), 150)
  for _ in 0..3 { play.leave_bait() }
  follow_until(edit play, Vector(880.0, 400.0), now => now.bonks == 1)
  play
}

test "with empty jaws he's told to snatch a link, until the last is pocketed" {
  var play = bonked_after_baiting(), has_flopped = false
  while play.progress == :sneaking and play.ticks < 3000 {
    expect is_told_to_snatch(play)
    has_flopped = has_flopped or play.comedy.flop is not none
    follow(edit play, Vector(880.0, 215.0), 1)
  }

  expect has_flopped and play.progress == :over(:empty_jawed)
}

test "once he has snatched one back, the rest is bait again" {
  var play = bonked_after_baiting()
  follow_until(edit play, Vector(880.0, 215.0), now => now.sausages.confiscated == 9)
  expect play.sausages.dropped() == 3 and is_told_to_snatch(play)
  link = play.parts().last()?.at else panic("there are three")
  follow(edit play, Vector(link.x, 260.0), 15)
  follow_until(edit play, link, now => now.sausages.held() > 0)
  expect Advice.of(play).words() == "Your bait is down. Be out of sight when he pockets it."
}

test "with empty jaws he isn't told to leave, even in the open doorway" {
  var play = Show(:high_street)
  open_door(edit play)
  follow(edit play, Vector(620.0, 580.0), 200)
  for _ in 0..11 { play.leave_bait() }
  follow_until(edit play, Vector(900.0, 420.0), now => now.bonks == 1)
  follow_until(edit play, Vector(880.0, 215.0), now => now.sausages.confiscated == 1)
  expect play.sausages.dropped() == 11 and is_told_to_snatch(play)
  follow_until(edit play, Vector(1065.0, 430.0), now => now.is_at_door())
  expect is_told_to_snatch(play)
  follow_until(edit play, Vector(620.0, 600.0), now => now.sausages.held() > 0)
  expect Advice.of(play).words() == "The stage door is open! Leave now, or stay for more laughs."
}

// The claims go by which advice is chosen, so this checks that each one says what its name does.
test "each piece of advice has its own words" {
  (advice, words) = each(
    (Advice.heave, "Heave! Every link has to clear the door."),
    (Advice.fill_empty_jaws, "Touch a link to snatch it back. You can’t leave without one."),
    (Advice.give_slack, "Snagged! Give it slack, or it will snap."),
    (Advice.hide_to_freshen(:lurk), "“Behind you” is spent. Hide for a second to freshen it."),
    (Advice.be_seen_then_hide(:pop_up), "“Pop-up” is spent. Show yourself, then hide again."),
    (Advice.fetch_lost_links, "Touch the dropped sausages to snatch them back."),
    (Advice.go_to_the_door, "The stage door is open! Leave now, or stay for more laughs."),
    (Advice.let_bait_be_pocketed, "Your bait is down. Be out of sight when he pockets it."),
    (Advice.earn_laughs, "Earn laughs to open the stage door, but don’t bump the policeman."),
  )
  expect advice.words() == words
}
