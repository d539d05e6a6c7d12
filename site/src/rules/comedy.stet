// Near misses, and the laughs that they earn.
import ./sight { Stance }
import ./stage { Stage }
import ./vector { Vector }

// `fresh` is what a gag earns the first time. The sneaky ones earn most.
pub table Gag | fresh: Int | title: Str       | recipe: Str {
  swoop       | 3          | "Over his head"  | "Skim across his helmet."
  whiff       | 3          | "Missed me"      | "Just dodge the truncheon."
  lurk        | 4          | "Behind you"     | "Linger at his back, in the open."
  too_late    | 4          | "Too late"       | "Hide nearby as he checks a clue."
  stroll      | 5          | "Under his nose" | "Pass him from behind scenery."
  pop_up      | 4          | "Pop-up"         | "Swap trapdoors, behind his back."
}

// The crocodile has to travel this far to set a gag up again, so sitting still earns nothing.
const set_up_distance = 260.0
const lurk_ticks = 45
const laugh_ticks = 80

// `ready_at` is what the distance traveled has to reach before the gag works again.
data Routine { times: Int = 0, ready_at: F64 = set_up_distance / 2.0 }

pub data Laugh { gag: Gag, size: Int, at: Vector, age: Int = 0 }

pub type Comedy {
  pub readonly laughs: Int = 0,
  pub readonly ringing: Laugh? = none,
  routines: List<Routine>,
  traveled: F64 = 0.0,
  lurked: Int = 0,
  was_on_his_left: Bool = true,
  // The trapdoor that he went down, for as long as he's under the stage.
  way_down: F64? = none,
}

pub fn Comedy.new() -> Comedy { Comedy { routines: Gag.all.map(_ => Routine {}) } }

// A gag earns one less each time, but it's always good for one.
pub fn Comedy.worth(self, gag: Gag) -> Int { max(gag.fresh - @routines[Int(gag)].times, 1) }

// Gets a laugh for a gag, if it has been set up.
pub fn Comedy.land(edit self, gag: Gag, at: Vector) {
  claim @laughs >= old @laughs

  if @traveled < @routines[Int(gag)].ready_at { return }
  size = @worth(gag)
  @laughs += size
  @ringing = Laugh { gag, size, at }
  @routines[Int(gag)].times += 1
  @routines[Int(gag)].ready_at = @traveled + set_up_distance
}

pub fn Comedy.pass_time(edit self, distance: F64) {
  @traveled += distance
  if edit @ringing is some(laugh) { laugh.age += 1 }
  if @ringing?.age == laugh_ticks { @ringing = none }
}

// Looks for the gags that depend only on where the two puppets are. Call it once a tick.
pub fn Comedy.spot_gag(edit self, crocodile: Vector, policeman: Stance, set: Stage) -> Gag? {
  claim @laughs == old @laughs

  is_on_his_left = crocodile.x < policeman.x
  has_passed = is_on_his_left != @was_on_his_left
  @was_on_his_left = is_on_his_left

  clearance = stage.floor - sight.policeman_height - crocodile.y
  is_in_the_open = set.is_in_the_open(crocodile)
  is_lurking = is_in_the_open and clearance < 0.0 and -170.0 < policeman.ahead(crocodile) < 0.0
  @lurked = if is_lurking { @lurked + 1 } else { 0 }

  if @has_swapped_trapdoors(crocodile, set)
      and -sight.beam_length <= policeman.ahead(crocodile) < 0.0 {
    return :pop_up
  }

  if @lurked == lurk_ticks { return :lurk }
  if not has_passed or not stage.is_onstage(crocodile) { return none }
  if is_in_the_open and 0.0 < clearance < 110.0 { return :swoop }
  if not is_in_the_open and clearance <= 0.0 { :stroll } else { none }
}

// Says whether he has just come up by a different trapdoor from the one that he went down.
fn Comedy.has_swapped_trapdoors(edit self, crocodile: Vector, set: Stage) -> Bool {
  trapdoor = set.nearest_trapdoor(crocodile.x)
  if crocodile.y > stage.floor {
    if @way_down is none { @way_down = trapdoor }
    return false
  }

  @way_down.take() is some(way_down) and trapdoor != way_down
}
