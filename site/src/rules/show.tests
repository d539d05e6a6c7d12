// The helpers that tests of whole shows share. The tests themselves are beside the parts in show/.
import ./sausages { shortened, stretched }
import ./sight { Facing }

// Plays these ticks with the hand in one place, and returns all that happens on them.
pub fn follow(edit show: Show, hand: Vector?, ticks: Int) -> ignorable List<Cue> {
  var cues = List<Cue>()
  for _ in 0..ticks {
    show.tick(hand)
    cues.extend(show.cues)
  }

  cues
}

// He starts a fresh patrol from here, at the act's pace.
pub fn set_policeman_walking(edit show: Show, x: F64, facing: Facing = :right) {
  show.policeman = Policeman(Stance { x, facing }, show.act.pace)
}

// He can't walk, though he can still look, turn and strike.
pub fn root_policeman_at(edit show: Show, x: F64, facing: Facing = :right) {
  show.policeman = Policeman(Stance { x, facing }, 0.0)
}

// He can't walk, and has his face to the left wall, where there's nothing to reach.
pub fn root_policeman_aside(edit show: Show) { root_policeman_at(edit show, 150.0, facing: :left) }

pub fn open_door(edit show: Show) {
  while not show.is_door_open() {
    show.comedy.pass_time(300.0)
    show.comedy.freshen()
    show.comedy.land(:stroll, show.crocodile.at)
  }
}

// Brings the truncheon down on this knot of the first piece.
pub fn strike(edit show: Show, knot: Int) {
  show.land_blow(copy show.sausages.pieces[0].knots[knot].at)
}

// Breaks the last piece near this knot.
pub fn cut(edit show: Show, knot: Int) {
  index = show.sausages.pieces.size - 1
  at = copy show.sausages.pieces[index].knots[knot % show.sausages.pieces[index].knots.size].at
  show.sausages.break_at(index, at)
}

// The same, but he snatches the loose half straight back.
pub fn cut_and_hold(edit show: Show, knot: Int) {
  cut(edit show, knot)
  loose = copy show.sausages.pieces.first_where(piece => not piece.is_held()) else return
  expect show.sausages.snatch(loose.knots[0].at)
  show.crocodile.gathered = 0.0
  show.sausages.swing(show.crocodile.jaws(), show.act.set())
}

// The whole string is loose, and stretches from his jaws toward the middle of the booth.
pub fn lay_string_by_him(edit show: Show) {
  jaws = show.crocodile.jaws()
  show.sausages =
    stretched(show.act.sausages, jaws, Vector(if jaws.x < 600.0 { 20.0 } else { -20.0 }, 0.0))
}

// The last few links of his string fall from this place.
pub fn let_fall(edit show: Show, links: Int, start: Vector, step: Vector) {
  show.sausages = shortened(show.sausages, links, start, step)
}

// Flies high across the first act, until the string catches on its hook.
fn snagged_show() -> Show {
  var show = Show(:high_street)
  root_policeman_aside(edit show)
  follow(edit show, Vector(400.0, 145.0), 50)
  while show.sausages.snagged() is none and show.ticks < 200 {
    follow(edit show, Vector(1000.0, 145.0), 1)
  }

  expect show.cues.has(:snag)
  show
}
