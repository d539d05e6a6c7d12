// The policeman never gets stuck on guard. `Policeman.react` claims that each tick brings him
// nearer to his patrol, in the terms that are defined here. None of this runs on the page.
part of policeman

// These bounds are written out apart from the code, so a proof fails if it's retuned past them.

// The ground that he can walk is the booth less `wall_margin` at each side.
const leftmost = 150.0
const rightmost = 1050.0

// These are his paces in acts I and III.
const slowest_pace = 0.9
const fastest_pace = 1.3

// He heads off at 2.4 pixels a tick, which is 2.16 at his slowest pace. This rounds that down.
const shortest_step = 2.0

// Such steps take him across all 900 pixels of his ground in this many ticks.
const longest_walk_ticks = 450

// That walk and a wait of 180 ticks make the 10.5 seconds that README.md promises.
const longest_guard_ticks = 630

// His truncheon reaches 118.5 pixels along the floor. So a trapdoor that's out of reach is further
// off than this, and no one step can carry him past it.
const surely_within_reach = 100.0

spec fn Policeman.has_idea_to_try(self) -> Bool {
  @hunch is some(idea) and idea.theory is some(:gone_down | :peeping)
}

spec fn can_walk_to(x: F64) -> Bool { leftmost <= x <= rightmost }

pub spec fn can_walk_to_every_trapdoor(set: Stage) -> Bool {
  every x in set.trapdoors { can_walk_to(x) }
}

// This is how he starts every act, and how every tick leaves him. On his way to a trapdoor, it's
// still ahead of him, and he has gained at least a step on it for every tick.
pub spec fn Policeman.is_steady(self) -> Bool {
  slowest_pace <= @pace <= fastest_pace
    and can_walk_to(@stance.x)
    and @duty_ticks >= 0
    and (@duty == :patrolling or @lead is not none)
    and (@duty != :guarding or @duty_ticks < guard_ticks)
    and (@duty != :heading_off
      or (@duty_ticks < longest_walk_ticks
        and @post is some(spot)
        and can_walk_to(spot.x)
        and spot.y == stage.floor
        and surely_within_reach < @stance.ahead(spot)
        and @stance.ahead(spot) <= rightmost - leftmost - shortest_step * F64(@duty_ticks)))
}

// The most that his guard can still take.
spec fn Policeman.guard_ticks_left(self) -> Int {
  claim if @is_steady() and @is_on_guard() { 0 < result <= longest_guard_ticks }

  (if @duty == :heading_off { longest_walk_ticks } else { 0 }) + guard_ticks - @duty_ticks
}

spec fn Policeman.is_nearer_patrol_than(self, before: Policeman) -> Bool {
  @duty == :patrolling or (@is_on_guard() and 0 < @guard_ticks_left() < before.guard_ticks_left())
}

// `moments` is how he is on each tick while he's left alone, which `react` claims goes like this.
pub proof fn he_never_gets_stuck_on_guard(moments: [Policeman]) {
  require moments.size >= 1 and moments[0].is_on_guard()
  require 0 < moments[0].guard_ticks_left() < moments.size
  require every i in 1..moments.size {
    if moments[i - 1].is_on_guard() { moments[i].is_nearer_patrol_than(moments[i - 1]) }
  }

  claim any moment in moments { moment.duty == :patrolling }

  if moments[1].is_on_guard() { he_never_gets_stuck_on_guard(moments[1..]) }
}
