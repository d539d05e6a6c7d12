import ./acts { Act }

// He starts after the policeman has patrolled for `delay` ticks.
fn performance(act: Act, delay: Int) -> List<Show> {
  var play = Show(act), frames = List<Show>()
  for _ in 0..delay { play.tick(none) }
  while play.progress is not :over(_) and frames.size < 40 * show.ticks_per_second {
    play.tick(hand(play))
    frames.push(play)
  }

  frames
}

test "the understudy vanishes in every act, and gets away before the demo moves on" {
  frames = performance(each(Act.all), each(0, 330, 660))
  expect frames.any(frame => frame.cues.has(:vanish))
  expect frames.last()?.progress == :over(:escaped)
}

fn is_over_the_policeman(play: Show) -> Bool {
  play.crocodile.at.y < 324.0 and (play.crocodile.at.x - play.policeman.stance.x).abs() < 130.0
}

test "he never hovers over the policeman, nor dithers there" {
  frames = performance(each(Act.all), each(0, 330, 660))
  expect frames.any(is_over_the_policeman)
  for i in 90..frames.size {
    (half_second, at) = (frames[i - 30..i], frames[i].crocodile.at)
    expect not half_second.all(
      frame => is_over_the_policeman(frame) and frame.crocodile.at.distance_to(at) < 40.0
    )
    expect not frames[i - 90..i].all(is_over_the_policeman)
  }
}

test "in each act there's a route that steals every link" {
  act = each(Act.all)
  expect [0, 220, 440].any(delay => performance(act, delay).last()?.sausages.stolen == act.sausages)
}
