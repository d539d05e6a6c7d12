import ./sausages { shortened, stretched }
import ./sight { Facing }

// Plays these ticks with the hand in one place, and returns all that happens on them.
pub fn follow(edit show: Show, hand: Vector?, ticks: Int) -> ignorable List<Cue> {
  var cues = List<Cue>()
  for _ in 0..ticks {
    show.tick(hand)
    cues.extend(show.cues)
  }

  cues
}

// He starts a fresh patrol from here, at the act's pace.
pub fn set_policeman_walking(edit show: Show, x: F64, facing: Facing = :right) {
  show.policeman = Policeman(Stance { x, facing }, show.act.pace)
}

// He can't walk, though he can still look, turn and strike.
pub fn root_policeman_at(edit show: Show, x: F64, facing: Facing = :right) {
  show.policeman = Policeman(Stance { x, facing }, 0.0)
}

// He can't walk, and has his face to the left wall, where there's nothing to reach.
pub fn root_policeman_aside(edit show: Show) { root_policeman_at(edit show, 150.0, facing: :left) }

pub fn open_door(edit show: Show) {
  while not show.is_door_open() {
    show.comedy.pass_time(300.0)
    show.comedy.freshen()
    show.comedy.land(:stroll, show.crocodile.at)
  }
}

// Brings the truncheon down on this knot of the first piece.
pub fn strike(edit show: Show, knot: Int) {
  show.land_blow(copy show.sausages.pieces[0].knots[knot].at)
}

// Breaks the last piece near this knot.
pub fn cut(edit show: Show, knot: Int) {
  index = show.sausages.pieces.size - 1
  at = copy show.sausages.pieces[index].knots[knot % show.sausages.pieces[index].knots.size].at
  show.sausages.break_at(index, at)
}

// The same, but he snatches the loose half straight back.
pub fn cut_and_hold(edit show: Show, knot: Int) {
  cut(edit show, knot)
  loose = copy show.sausages.pieces.first_where(piece => not piece.is_held()) else return
  expect show.sausages.snatch(loose.knots[0].at)
  show.crocodile.gathered = 0.0
  show.sausages.swing(show.crocodile.jaws(), show.act.set())
}

// The whole string is loose, and stretches from his jaws toward the middle of the booth.
pub fn lay_string_by_him(edit show: Show) {
  jaws = show.crocodile.jaws()
  show.sausages =
    stretched(show.act.sausages, jaws, Vector(if jaws.x < 600.0 { 20.0 } else { -20.0 }, 0.0))
}

// The last few links of his string fall from this place.
pub fn let_fall(edit show: Show, links: Int, start: Vector, step: Vector) {
  show.sausages = shortened(show.sausages, links, start, step)
}

test "the third bonk ends the act, and then nothing moves" {
  var show = Show(:high_street)
  show.bonks = 2
  follow(edit show, Vector(400.0, 420.0), 350)
  expect show.progress == :over(:nicked) and show.sausages.stolen == 0
  ended = copy show
  follow(edit show, Vector(900.0, 200.0), 10)
  expect show == ended
}

test "the act ends once the policeman has picked up every sausage" {
  var show = Show(:high_street)
  show.sausages = Sausages(12, Vector(1040.0, 410.0))
  show.sausages.drop_string()
  follow(edit show, Vector(235.0, 410.0), 2500)
  expect show.progress == :over(:empty_jawed) and show.sausages.confiscated == 12
}

test "a low swoop over the policeman gets three laughs" {
  var show = Show(:high_street)
  follow(edit show, Vector(300.0, 295.0), 30)
  expect follow(edit show, Vector(1000.0, 295.0), 75).has(:laugh(:swoop, 3))
  expect show.comedy.laughs == 3
}

// Passes over a policeman at x = 800, and returns what "Over his head" earns.
fn Show.skim_to(edit self, x: F64) -> Int {
  var earned = 0
  for _ in 0..100 {
    root_policeman_at(edit self, 800.0)
    if follow(edit self, Vector(x, 300.0), 1).has(:laugh(:swoop, 3)) { earned += 3 }
  }

  earned
}

test "a skim earns 3, then nothing, and 3 again once he has vanished" {
  var show = Show(:high_street)
  follow(edit show, Vector(300.0, 300.0), 30)
  expect [show.skim_to(1050.0), show.skim_to(500.0), show.skim_to(1050.0)] == [3, 0, 0]
  expect show.comedy.laughs == 3 and show.comedy.spent == [:swoop]

  root_policeman_aside(edit show)
  expect follow(edit show, Vector(900.0, 580.0), 240).has(:vanish) and show.comedy.spent == []
  follow(edit show, Vector(1000.0, 300.0), 60)
  expect show.skim_to(500.0) == 3 and show.comedy.laughs == 6
}

test "a spent gag makes no noise, and is remembered for three seconds" {
  var show = Show(:high_street)
  show.comedy.pass_time(300.0)
  show.play_gag(:swoop)
  follow(edit show, Vector(235.0, 410.0), 100)
  show.comedy.pass_time(300.0)
  show.play_gag(:swoop)
  expect show.cues == [] and show.comedy.ringing is none
  follow(edit show, Vector(235.0, 410.0), 179)
  expect show.comedy.flop?.gag == :swoop
  follow(edit show, Vector(235.0, 410.0), 1)
  expect show.comedy.flop is none
}

// He lies behind the hedge, and the policeman is put on the other side of him for one tick.
fn Show.pass_under_his_nose(edit self) -> List<Cue> {
  @comedy.pass_time(300.0)
  root_policeman_at(edit self, if @policeman.stance.x < 680.0 { 690.0 } else { 670.0 })
  follow(edit self, Vector(680.0, 440.0), 1)
}

test "staying hidden doesn't freshen a gag, before he's been seen or after he has vanished" {
  var show = Show(:high_street)
  root_policeman_aside(edit show)
  expect not follow(edit show, Vector(235.0, 410.0), 300).has(:vanish)
  expect follow(edit show, Vector(680.0, 440.0), 300).has(:vanish)
  expect show.pass_under_his_nose() == [:laugh(:stroll, 5)]
  expect follow(edit show, Vector(680.0, 440.0), each(1, 60, 600)) == []
  expect show.pass_under_his_nose() == [] and show.comedy.flop?.gag == :stroll
}

test "a gag on the very tick of a vanishing pays, and is spent again" {
  var show = Show(:high_street)
  root_policeman_aside(edit show)
  while show.vanishing.ticks_since_seen != 58 { follow(edit show, Vector(680.0, 440.0), 1) }
  expect show.pass_under_his_nose() == [:laugh(:stroll, 5)]
  expect show.pass_under_his_nose() == [:vanish, :laugh(:stroll, 5)]
  expect show.comedy.spent == [:stroll]
}

test "down one trapdoor and up the other, just behind the policeman's back, is a pop-up" {
  (up, x, facing, laughs) = each(
    (900.0, 980.0, Facing.right, 4),
    (900.0, 980.0, Facing.left, 0),
    (900.0, 540.0, Facing.left, 0),
    (450.0, 550.0, Facing.right, 0),
  )
  var show = Show(:high_street)
  root_policeman_aside(edit show)
  follow(edit show, Vector(450.0, 580.0), 200)
  follow(edit show, Vector(up, 580.0), 200)
  root_policeman_at(edit show, x, facing: facing)
  expect follow(edit show, Vector(up, 450.0), 25).has(:laugh(:pop_up, 4)) == (laughs > 0)
  expect show.crocodile.at.y < 480.0 and show.comedy.laughs == laughs
}

test "a stale clue is funny only if the crocodile is hiding close to it" {
  (x, y, laughs) = each((680.0, 430.0, 4), (800.0, 580.0, 4), (680.0, 200.0, 0), (235.0, 410.0, 0))
  var show = Show(:high_street)
  show.comedy.pass_time(300.0)
  show.crocodile.at = Vector(x, y)
  show.carry_out(:give_up)
  expect show.comedy.laughs == laughs
}

test "a blow is funny only if it nearly lands" {
  (x, laughs) = each((380.0, 3), (500.0, 0))
  var show = Show(:high_street)
  show.comedy.pass_time(300.0)
  show.land_blow(Vector(x, 410.0))
  expect show.comedy.laughs == laughs and show.bonks == 0
}

test "the door stays shut until the act has had its laughs" {
  var show = Show(:high_street)
  root_policeman_aside(edit show)
  follow(edit show, Vector(1070.0, 430.0), 160)
  expect show.is_at_door() and show.progress == :sneaking

  show.cues.clear()
  for gag in Gag.all { show.play_gag(gag) }
  expect show.cues.count(cue => cue == :unlock) == 1
  follow(edit show, Vector(1070.0, 430.0), 150)
  expect show.progress == :over(:escaped) and show.sausages.stolen == 12
}

test "a blow just as the last link clears the door doesn't cost him that link" {
  var show = Show(:high_street)
  root_policeman_aside(edit show)
  follow(edit show, Vector(1070.0, 430.0), 160)
  open_door(edit show)
  follow(edit show, Vector(1070.0, 430.0), 24)
  set_policeman_walking(edit show, 1000.0)
  while show.progress == :leaving { show.tick(none) }
  expect show.cues.has(:swish)
  expect show.sausages.stolen == 12
}

// Flies high across the first act, until the string catches on its hook.
fn snagged_show() -> Show {
  var show = Show(:high_street)
  root_policeman_aside(edit show)
  follow(edit show, Vector(400.0, 145.0), 50)
  while show.sausages.snagged() is none and show.ticks < 200 {
    follow(edit show, Vector(1000.0, 145.0), 1)
  }

  expect show.cues.has(:snag)
  show
}
