// Acts and getaways that are played to the end, with every tick checked on the way.
import ./acts { Act }
import ./comedy { Gag }
import ./cues { Cue }
import ./show {
  Show, cut, cut_and_hold, lay_string_by_him, open_door, root_policeman_aside,
  set_policeman_walking, ticks_per_second,
}
import ./sight { Seat, child_sees, policeman_sees }
import ./stage
import ./understudy
import ./vector { Vector }

// Anywhere in the booth. Small numbers, which are drawn most often, are on the door's side.
data Spot { across: u8, down: u8 }

fn Spot.at(self) -> Vector {
  Vector(1100.0 - F64(@across) * 4.0, 120.0 + F64(@down) * 2.0)
}

fn checked_tick(edit play: Show, hand: Vector?) {
  if play.progress is :over(_) { return }
  before = copy play
  play.tick(hand)
  scene = before.next_scene(hand)
  check_sight(scene, play)
  check_vanishing(scene, play)
  check_laughs(before, play)
  check_policeman(before, play)
  check_sausages(before, play)
}

fn check_sight(scene: Show, after: Show) {
  (parts, set, stance) = (scene.parts(), scene.act.set(), scene.policeman.stance)
  cries = after.cues.filter(cue => cue is :shout(_))
  if after.audience.new_shout() is some(shout) {
    expect parts.has(shout.part) and child_sees(shout.seat, shout.part.at, set, stance.x)
    expect cries == [:shout(shout.seat)]
  } else {
    expect cries.is_empty()
  }

  if after.policeman.lead != scene.policeman.lead and after.policeman.lead is some(lead) {
    expect (after.audience.latest?.part == lead and after.audience.ticks_since_shout >= 48)
      or (parts.has(lead) and policeman_sees(stance, lead.at, set))
  }
}

fn check_vanishing(scene: Show, after: Show) {
  (set, stance) = (scene.act.set(), scene.policeman.stance)
  held = scene.sausages.pieces.filter(piece => piece.is_held()).flat_map(piece => piece.middles())
  points = scene.crocodile.parts().map(part => part.at) + held
  watchers = Seat.all.count(seat => points.any(point => child_sees(seat, point, set, stance.x)))
  is_seen = watchers > 0 or points.any(point => policeman_sees(stance, point, set))
  expect after.audience.watchers() == watchers
  expect after.vanishing.is_out_of_sight() == not is_seen
  expect after.cues.has(:vanish) == (not is_seen and scene.vanishing.ticks_since_seen == 59)
}

fn check_laughs(before: Show, after: Show) {
  var spent = if after.cues.has(:vanish) { List<Gag>() } else { before.comedy.spent }, earned = 0
  for cue in after.cues {
    :laugh(gag, size) = cue else continue
    expect size == gag.fresh and not spent.has(gag)
    spent.push(gag)
    earned += size
  }

  expect after.comedy.spent == spent and after.comedy.laughs == before.comedy.laughs + earned
}

fn check_policeman(before: Show, after: Show) {
  // He never jumps or walks backward. On patrol he steps before he turns, and otherwise after.
  (was, now) = (before.policeman.stance, after.policeman.stance)
  heading = if after.policeman.duty == :patrolling { was.facing } else { now.facing }
  expect 0.0 <= (now.x - was.x) * heading.sign < 5.0

  // On guard he faces a trapdoor, and waits only where it's within his reach of 150.
  if after.policeman.is_on_guard() {
    expect after.act.set().trapdoors
      .map(x => Vector(x, stage.floor))
      .any(
        spot => now.ahead(spot) >= 0.0
          and (after.policeman.shoulder().distance_to(spot) <= 150.0)
            == (after.policeman.duty == :guarding)
      )
  }

  if before.policeman.duty == :winding_up and after.policeman.duty != :winding_up {
    expect after.cues.any(cue => cue is :bonk | :snap | :swish)
  }
}

fn check_sausages(before: Show, after: Show) {
  (was, now) = (before.sausages, after.sausages)
  links = after.parts().filter(part => part.kind is :held_sausage | :dropped_sausage)
  expect links.size + now.stolen + now.confiscated == after.act.sausages
  expect now.confiscated == was.confiscated + after.cues.count(cue => cue == :pocket)

  // He never gains or loses a link without the sound that goes with it.
  gained = now.held() + now.stolen - was.held() - was.stolen
  expect gained <= 0 or after.cues.has(:chomp)
  expect gained >= 0 or after.cues.any(cue => cue is :snap | :bonk)

  // The door is the only way out of the booth.
  expect links.all(
    link => link.at.x >= stage.left and stage.top <= link.at.y <= stage.cellar_bottom
  )
  expect before.progress == :leaving or links.all(link => link.at.x <= stage.right)

  // No sausage leaps. The most that one moves is when a snatch jerks it into his jaws.
  if now.pieces.map(piece => piece.links()) == was.pieces.map(piece => piece.links()) {
    starts = was.pieces.flat_map(piece => piece.middles())
    for i, end in now.pieces.flat_map(piece => piece.middles()) {
      expect starts[i].distance_to(end) < 90.0
    }
  }

  caught = now.pieces.filter(piece => piece.caught is not none)
  expect caught.size <= 1 and caught.all(piece => piece.is_held())
}

fn checked_ticks(edit play: Show, hand: Vector, ticks: Int) {
  for _ in 0..ticks { checked_tick(edit play, hand) }
}

// Hands over to the understudy until the door opens.
fn tease(edit play: Show) {
  for _ in 0..120 * ticks_per_second {
    if play.is_door_open() or play.progress != :sneaking { return }
    checked_tick(edit play, understudy.hand(play))
  }
}

// Makes straight for the door, or for a sausage if he has none, whoever is in the way.
fn dash(edit play: Show) {
  for _ in 0..30 * ticks_per_second {
    if play.progress != :sneaking { return }
    supper = play.parts().first_where(part => part.kind == :dropped_sausage)
    checked_tick(edit play, if play.sausages.held() == 0 { supper?.at } else { stage.door })
  }
}

// The player can do nothing during a getaway, so it has to end soon by itself.
fn haul_away(edit play: Show) -> ignorable List<Cue> {
  var heard = List<Cue>()
  for _ in 0..5 * ticks_per_second {
    if play.progress != :leaving { break }
    checked_tick(edit play, none)
    heard.extend(play.cues)
  }

  expect play.progress is :over(_)
  expect play.sausages.pieces.all(piece => piece.knots.any(knot => knot.at.x <= stage.right))
  heard
}

test "an act keeps the rules as far as the curtain, wherever the hand goes" (
  act: Act,
  opening: [Spot; 6],
  detour: [Spot; 2],
) {
  var play = Show(act)
  for spot in opening { checked_ticks(edit play, spot.at(), 50) }
  tease(edit play)
  for spot in detour { checked_ticks(edit play, spot.at(), 50) }
  dash(edit play)
  haul_away(edit play)
}

test "an act keeps the rules as far as the curtain, wherever he leaves bait" (
  act: Act,
  spots: [Spot; 6],
  presses: [u8; 6],
) {
  var play = Show(act)
  for i, spot in spots {
    checked_ticks(edit play, spot.at(), 20 + Int(presses[i]) / 4)
    (held, dropped) = (play.sausages.held(), play.sausages.dropped())
    left = if play.can_leave_bait() { 1 } else { 0 }
    play.leave_bait()
    expect play.sausages.held() == held - left and play.sausages.dropped() == dropped + left
  }

  checked_ticks(edit play, Vector(235.0, 580.0), 400)
  open_door(edit play)
  dash(edit play)
  haul_away(edit play)
}

test "the rules hold when he takes back a piece, wherever he's been waiting and for however long" (
  act: Act,
  spot: Spot,
  wait: u8,
) {
  var play = Show(act)
  root_policeman_aside(edit play)
  checked_ticks(edit play, spot.at(), 200 + Int(wait))
  lay_string_by_him(edit play)
  checked_ticks(edit play, spot.at(), 30)

  // Even a rooted policeman can be bumped into.
  expect play.sausages.held() == act.sausages or play.bonks > 0
}

test "a minute of sweeping above the helmet leaves the door shut" {
  var play = Show(each(Act.all)), side = 1.0
  (reach, height) = (each(160.0, 1000.0), each(240.0, 270.0, 295.0))
  while play.ticks < 60 * ticks_per_second and play.progress == :sneaking {
    goal = Vector((play.policeman.stance.x + side * reach).clamp(130.0, 1070.0), height)
    if play.crocodile.at.distance_to(goal) < 20.0 { side = -side }
    play.tick(goal)
    expect not play.cues.has(:vanish)
  }

  expect 0 < play.comedy.laughs < play.act.laughs
}

// The tests below arrange the getaways that a drawn route seldom comes to.

fn unwatched(act: Act) -> Show {
  var play = Show(act)
  root_policeman_aside(edit play)
  checked_ticks(edit play, Vector(900.0, 440.0), 150)
  play
}

fn start_leaving(edit play: Show) {
  open_door(edit play)
  dash(edit play)
  expect play.progress == :leaving
}

// He comes to the open door with the string still caught on the hook above it.
fn snagged_at_the_door() -> Show {
  var play = unwatched(:rooftops)
  checked_ticks(edit play, Vector(990.0, 230.0), 70)
  checked_ticks(edit play, Vector(1090.0, 300.0), 10)
  open_door(edit play)
  while not play.is_at_door() { checked_tick(edit play, stage.door) }
  expect play.sausages.snagged()?.knot == 5
  play
}

type Cuts = List<u8> where it.size <= 6

test "the whole string is stolen, however it was cut and mended" (act: Act, cuts: Cuts) {
  var play = unwatched(act)
  for knot in cuts { cut_and_hold(edit play, knot) }
  start_leaving(edit play)
  haul_away(edit play)
  expect play.progress == :over(:escaped) and play.sausages.stolen == act.sausages
}

test "a string that trails down a trapdoor is hauled out whole" {
  var play = unwatched(each(Act.all))
  checked_ticks(edit play, Vector(1000.0, 580.0), 150)
  start_leaving(edit play)
  expect play.parts().any(part => part.at.y > stage.floor)
  haul_away(edit play)
  expect play.sausages.stolen == play.act.sausages
}

test "if he tugs on at the door, the string snaps at the hook, and he keeps his side of it" {
  var play = snagged_at_the_door()
  while play.sausages.snagged() is not none { checked_tick(edit play, Vector(1090.0, 470.0)) }
  expect play.cues.has(:snap)
  start_leaving(edit play)
  expect not haul_away(edit play).has(:snap)
  expect play.progress == :over(:escaped)
  expect play.sausages.stolen == 5 and play.sausages.dropped() == 17
}

test "he can ease off a snag even at the door, and get away with the whole string" {
  var play = snagged_at_the_door()
  checked_ticks(edit play, Vector(1060.0, 340.0), 60)
  dash(edit play)
  haul_away(edit play)
  expect play.sausages.stolen == 22
}

// A blow on the very end still takes off the last link, unless that's through the door already.
fn links_safe_from(blow: Vector, play: Show) -> Int {
  knots = play.sausages.pieces.flat_map(piece => piece.knots)
  if knots.all(knot => knot.at.x > stage.right) { return play.act.sausages }
  past = play.sausages.pieces.sum(piece => piece.middles().count(link => link.x > blow.x))
  min(play.sausages.stolen + past, play.act.sausages - 1)
}

test "whenever a blow lands in the doorway, he keeps just the links that had got past it" {
  var start = unwatched(each(Act.all)), blows = 0
  checked_ticks(edit start, stage.door, 60)
  start_leaving(edit start)
  for delay in 0..100 {
    var play = copy start, kept = start.act.sausages
    checked_ticks(edit play, stage.door, delay)
    set_policeman_walking(edit play, 1000.0)
    while play.progress == :leaving and not play.cues.has(:snap) { checked_tick(edit play, none) }
    if play.cues.has(:snap) and play.policeman.lead is some(aim) {
      blows += 1
      kept = links_safe_from(aim.at, play)
    }

    haul_away(edit play)
    expect play.sausages.stolen == kept
  }

  expect blows >= 10
}

type Delay = u8 where it <= 130

test "a getaway ends with some supper, whatever snags, cuts and blows come together" (
  is_snagged: Bool,
  act: Act,
  cuts: Cuts,
  distance: u8,
  delay: Delay,
) {
  var play = if is_snagged { snagged_at_the_door() } else { unwatched(act) }
  for knot in cuts { cut_and_hold(edit play, knot) }
  start_leaving(edit play)
  checked_ticks(edit play, stage.door, delay)
  set_policeman_walking(edit play, 1050.0 - F64(distance))
  haul_away(edit play)
  expect play.progress == :over(:escaped) and play.bonks == 0 and play.sausages.held() == 0
}

// He waits just short of the open door, with one link in his jaws and the rest left behind.
fn down_to_one_link() -> Show {
  var play = Show(:high_street)
  root_policeman_aside(edit play)
  checked_ticks(edit play, Vector(500.0, 440.0), 25)
  cut(edit play, 1)
  checked_ticks(edit play, Vector(995.0, 430.0), 120)
  open_door(edit play)
  expect play.sausages.held() == 1 and play.progress == :sneaking
  play
}

// He ducks into the door so late that the blow is still going to land on his head.
fn late_getaway() -> Show {
  var play = down_to_one_link()
  set_policeman_walking(edit play, 900.0)
  while play.policeman.duty != :winding_up { checked_tick(edit play, none) }
  checked_ticks(edit play, Vector(995.0, 430.0), 21)
  dash(edit play)
  play
}

test "a blow in the doorway doesn't cost him the act when he has only one link" {
  var play = late_getaway()
  haul_away(edit play)
  expect play.progress == :over(:escaped) and play.sausages.stolen == 1
}

test "a blow on the head isn't a near miss, just because he's leaving and can't be bonked" {
  var play = late_getaway()
  laughs = play.comedy.laughs
  while play.policeman.duty == :winding_up { checked_tick(edit play, none) }
  expect play.policeman.lead is some(aim) and aim.at.distance_to(play.crocodile.at) < 34.0
  expect play.comedy.laughs == laughs
}
