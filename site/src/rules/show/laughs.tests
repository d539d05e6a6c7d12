import ../sight { Facing }

test "a low swoop over the policeman gets three laughs" {
  var show = Show(:high_street)
  follow(edit show, Vector(300.0, 295.0), 30)
  expect follow(edit show, Vector(1000.0, 295.0), 75).has(:laugh(:swoop, 3))
  expect show.comedy.laughs == 3
}

// Passes over a policeman at x = 800, and returns what "Over his head" earns.
fn Show.skim_to(edit self, x: F64) -> Int {
  var earned = 0
  for _ in 0..100 {
    root_policeman_at(edit self, 800.0)
    if follow(edit self, Vector(x, 300.0), 1).has(:laugh(:swoop, 3)) { earned += 3 }
  }

  earned
}

test "a skim earns 3, then nothing, and 3 again once he has vanished" {
  var show = Show(:high_street)
  follow(edit show, Vector(300.0, 300.0), 30)
  expect [show.skim_to(1050.0), show.skim_to(500.0), show.skim_to(1050.0)] == [3, 0, 0]
  expect show.comedy.laughs == 3 and show.comedy.spent == [:swoop]

  root_policeman_aside(edit show)
  expect follow(edit show, Vector(900.0, 580.0), 240).has(:vanish) and show.comedy.spent == []
  follow(edit show, Vector(1000.0, 300.0), 60)
  expect show.skim_to(500.0) == 3 and show.comedy.laughs == 6
}

test "a spent gag makes no noise, and is remembered for three seconds" {
  var show = Show(:high_street)
  show.comedy.pass_time(300.0)
  show.play_gag(:swoop)
  follow(edit show, Vector(235.0, 410.0), 100)
  show.comedy.pass_time(300.0)
  show.play_gag(:swoop)
  expect show.cues == [] and show.comedy.ringing is none
  follow(edit show, Vector(235.0, 410.0), 179)
  expect show.comedy.flop?.gag == :swoop
  follow(edit show, Vector(235.0, 410.0), 1)
  expect show.comedy.flop is none
}

// He lies behind the hedge, and the policeman is put on the other side of him for one tick.
fn Show.pass_under_his_nose(edit self) -> List<Cue> {
  @comedy.pass_time(300.0)
  root_policeman_at(edit self, if @policeman.stance.x < 680.0 { 690.0 } else { 670.0 })
  follow(edit self, Vector(680.0, 440.0), 1)
}

test "staying hidden doesn't freshen a gag, before he's been seen or after he has vanished" {
  var show = Show(:high_street)
  root_policeman_aside(edit show)
  expect not follow(edit show, Vector(235.0, 410.0), 300).has(:vanish)
  expect follow(edit show, Vector(680.0, 440.0), 300).has(:vanish)
  expect show.pass_under_his_nose() == [:laugh(:stroll, 5)]
  expect follow(edit show, Vector(680.0, 440.0), each(1, 60, 600)) == []
  expect show.pass_under_his_nose() == [] and show.comedy.flop?.gag == :stroll
}

test "a gag on the very tick of a vanishing pays, and is spent again" {
  var show = Show(:high_street)
  root_policeman_aside(edit show)
  while show.vanishing.ticks_since_seen != 58 { follow(edit show, Vector(680.0, 440.0), 1) }
  expect show.pass_under_his_nose() == [:laugh(:stroll, 5)]
  expect show.pass_under_his_nose() == [:vanish, :laugh(:stroll, 5)]
  expect show.comedy.spent == [:stroll]
}

test "down one trapdoor and up the other, just behind the policeman's back, is a pop-up" {
  (up, x, facing, laughs) = each(
    (900.0, 980.0, Facing.right, 4),
    (900.0, 980.0, Facing.left, 0),
    (900.0, 540.0, Facing.left, 0),
    (450.0, 550.0, Facing.right, 0),
  )
  var show = Show(:high_street)
  root_policeman_aside(edit show)
  follow(edit show, Vector(450.0, 580.0), 200)
  follow(edit show, Vector(up, 580.0), 200)
  root_policeman_at(edit show, x, facing: facing)
  expect follow(edit show, Vector(up, 450.0), 25).has(:laugh(:pop_up, 4)) == (laughs > 0)
  expect show.crocodile.at.y < 480.0 and show.comedy.laughs == laughs
}

test "a stale clue is funny only if the crocodile is hiding close to it" {
  (x, y, laughs) = each((680.0, 430.0, 4), (800.0, 580.0, 4), (680.0, 200.0, 0), (235.0, 410.0, 0))
  var show = Show(:high_street)
  show.comedy.pass_time(300.0)
  show.crocodile.at = Vector(x, y)
  show.carry_out(:give_up)
  expect show.comedy.laughs == laughs
}

test "a blow is funny only if it nearly lands" {
  (x, laughs) = each((380.0, 3), (500.0, 0))
  var show = Show(:high_street)
  show.comedy.pass_time(300.0)
  show.land_blow(Vector(x, 410.0))
  expect show.comedy.laughs == laughs and show.bonks == 0
}
