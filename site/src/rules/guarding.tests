// The policeman guarding the other trapdoor, in whole shows.
import ./acts { Act }
import ./policeman { Duty }
import ./show { Show, follow, root_policeman_aside, set_policeman_walking }
import ./sight { policeman_sees }
import ./stage
import ./vector { Vector }

const cellar = 585.0

// Plays on until the policeman takes up a duty, and returns all of his duties up to then.
fn await_duty(edit play: Show, hand: Vector?, duty: Duty) -> ignorable List<Duty> {
  var duties = List<Duty>()
  for _ in 0..20 * show.ticks_per_second {
    play.tick(hand)
    if duties.last() != play.policeman.duty { duties.push(play.policeman.duty) }
    if play.policeman.duty == duty { break }
  }

  expect play.policeman.duty == duty
  duties
}

fn is_lit(play: Show) -> Bool {
  policeman_sees(play.policeman.stance, play.crocodile.at, play.act.set())
}

// He waits behind the shop until the patrol has brought the policeman this far toward him.
fn approached(x: F64) -> Show {
  var play = Show(:high_street)
  while play.policeman.stance.x > x { play.tick(none) }
  play
}

fn dive_in_the_beam(edit play: Show, trapdoor: F64) {
  while play.crocodile.at.y < 490.0 { play.tick(Vector(trapdoor, cellar)) }
  expect is_lit(play) and (play.crocodile.at.x - trapdoor).abs() < stage.trapdoor_half_width
}

// He has just got to the right trapdoor in act I, and the crocodile is under it.
fn guarded() -> Show {
  var play = approached(740.0)
  dive_in_the_beam(edit play, 450.0)
  await_duty(edit play, Vector(450.0, cellar), :heading_off)
  await_duty(edit play, Vector(900.0, cellar), :guarding)
  play
}

test "after a dive down the left trapdoor, he guards the right one for three seconds" {
  var play = approached(each(700.0, 740.0, 780.0))
  below = Vector(450.0, cellar)
  dive_in_the_beam(edit play, 450.0)
  expect await_duty(edit play, below, :guarding).reversed()[..3]
    == [:guarding, :heading_off, :puzzled]
  expect play.sausages.held() == 12

  // His truncheon reaches 118.5 along the floor, and each step is 2.16.
  post = copy play.policeman.stance
  expect post.facing == :right and 781.5 <= post.x < 783.7
  follow(edit play, below, 179)
  expect play.policeman.duty == :guarding and play.policeman.stance == post
  follow(edit play, below, 1)
  for _ in 0..1500 {
    expect play.policeman.duty == :patrolling
    play.tick(below)
  }
}

test "if he cuts the string as it goes down, he still goes on guard" {
  var play = approached(640.0)
  dive_in_the_beam(edit play, 450.0)
  expect await_duty(edit play, Vector(450.0, cellar), :guarding).has(:swinging)
  expect play.sausages.held() == 11 and play.policeman.stance.x > 780.0
}

test "after a dive down the right trapdoor in act III, he guards the left one" {
  var play = Show(:rooftops)
  root_policeman_aside(edit play)
  for _ in 0..700 {
    play.tick(if play.sausages.snagged() is none { Vector(900.0, 232.0) } else { none })
  }

  // From 750, the last that he sees is a link that has swung wide of the trapdoor.
  set_policeman_walking(edit play, each(500.0, 600.0, 750.0))
  dive_in_the_beam(edit play, 810.0)
  await_duty(edit play, Vector(810.0, cellar), :guarding)
  expect play.sausages.held() == 22
  expect play.policeman.stance.facing == :left and 540.3 < play.policeman.stance.x <= 543.5
}

test "coming up a guarded trapdoor earns nothing, and he whistles and takes aim" {
  var play = guarded()
  follow(edit play, Vector(900.0, cellar), each(0, 140))
  laughs = play.comedy.laughs
  expect await_duty(edit play, Vector(900.0, 450.0), :startled) == [:guarding, :startled]
  expect play.cues.has(:whistle)
  await_duty(edit play, Vector(900.0, 450.0), :winding_up)
  expect play.policeman.lead?.at == play.crocodile.at
  expect play.comedy.laughs == laughs and not play.comedy.is_spent(:pop_up)
}

test "waiting him out, and coming up just behind his back, is a pop-up" {
  var play = guarded()
  await_duty(edit play, Vector(900.0, cellar), :patrolling)
  while play.policeman.stance.x < 960.0 { play.tick(Vector(900.0, cellar)) }
  expect follow(edit play, Vector(900.0, 450.0), 25).has(:laugh(:pop_up, 4))
}

test "doubling back to the first trapdoor finds it unguarded" {
  var play = guarded()
  follow(edit play, Vector(450.0, cellar), 90)
  expect not follow(edit play, Vector(450.0, 450.0), 40).has(:whistle)
  expect play.crocodile.at.y < 460.0 and play.policeman.duty == :guarding
}

test "he guards nothing when the crocodile slips behind the shop" {
  var play = approached(each(560.0, 620.0, 670.0))
  follow(edit play, Vector(345.0, each(400.0, 450.0)), each(30, 40))
  expect is_lit(play)
  duties = await_duty(edit play, Vector(200.0, 430.0), :patrolling)
  expect duties.has(:investigating) and duties.last_where(duty => duty != :patrolling) == :puzzled
  expect play.sausages.held() == 12
  for _ in 0..600 {
    play.tick(Vector(200.0, 430.0))
    expect not play.policeman.is_on_guard()
  }
}

test "he guards nothing when the end of his beam catches just a snout beside the shop" {
  for x in 690..780 by 3 {
    var play = approached(F64(x))
    follow(edit play, Vector(350.0, 410.0), 40)
    for _ in 0..450 {
      play.tick(Vector(200.0, 430.0))
      expect not play.policeman.is_on_guard()
    }
  }
}

test "someone who keeps peeping, and never looks at the policeman, soon gets no more pop-ups" {
  var play = Show(each(Act.all)), pop_ups = 0
  (peep_ticks, ticks_below) = (each(15, 25, 40), each(90, 120, 180))
  for turn in 0..20 {
    x = play.act.set().trapdoors[turn % 2]
    follow(edit play, Vector(x, cellar), ticks_below)
    if follow(edit play, Vector(x, 480.0), peep_ticks).has(:laugh(:pop_up, 4)) { pop_ups += 1 }
    follow(edit play, Vector(x, cellar), 12)
  }

  expect pop_ups <= 2
}

// Peeps from each trapdoor in turn, 20 times. Returns the pop-ups, and whether he stood guard.
fn peep_blindly(act: Act, y: F64, ticks_below: Int, ticks_up: Int) -> (Int, Bool) {
  var play = Show(act), pop_ups = 0, has_guarded = false
  for turn in 0..20 {
    x = act.set().trapdoors[turn % 2]
    for tick in 0..ticks_below + ticks_up + 25 {
      play.tick(Vector(x, if ticks_below <= tick < ticks_below + ticks_up { y } else { cellar }))
      if play.cues.has(:laugh(:pop_up, 4)) { pop_ups += 1 }
      has_guarded = has_guarded or play.policeman.duty == :guarding
    }
  }

  (pop_ups, has_guarded)
}

test "he catches on to a high peeper" {
  (pop_ups, has_guarded) = peep_blindly(:seaside, each(330.0, 280.0), 150, 30)
  expect pop_ups <= 3 and has_guarded
}

test "he catches on to a peeper who stays up until the beam finds just his tail" {
  (pop_ups, has_guarded) = peep_blindly(:high_street, 280.0, 90, 70)
  expect pop_ups <= 3 and has_guarded
}

type PeepHeight = u16 where 170 <= it <= 480
type TicksBelow = u8 where 60 <= it <= 240
type TicksUp = u8 where 15 <= it <= 70

test "at any height and in any rhythm, peeping that keeps paying puts him on guard" (
  act: Act,
  y: PeepHeight,
  ticks_below: TicksBelow,
  ticks_up: TicksUp,
) {
  set_time_limit(120s)
  (pop_ups, has_guarded) = peep_blindly(act, F64(y), ticks_below, ticks_up)
  expect pop_ups <= 3 or has_guarded
}

test "in every act, someone who waits him out earns a pop-up, and keeps the whole string" {
  var play = Show(each(Act.all))
  [down, up] = play.act.set().trapdoors else panic("there are two")
  follow(edit play, Vector(down, 450.0), 45)
  await_duty(edit play, Vector(down, cellar), :guarding)
  await_duty(edit play, Vector(up, cellar), :patrolling)
  while play.policeman.stance.ahead(Vector(up, stage.floor)) > -60.0 {
    play.tick(Vector(up, cellar))
  }

  expect follow(edit play, Vector(up, 450.0), 25).has(:laugh(:pop_up, 4))
  expect play.sausages.held() == play.act.sausages
}

test "hiding under the trapdoor that he's checking is still “Too late”" {
  var play = approached(740.0)
  dive_in_the_beam(edit play, 450.0)
  await_duty(edit play, Vector(450.0, cellar), :puzzled)
  expect play.cues.has(:laugh(:too_late, 4))
}
