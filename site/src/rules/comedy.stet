// Near misses: what earns each gag, and the laughs that it pays.
import ./sausages { Evidence }
import ./sight { Part, Stance }
import ./stage { Stage }
import ./vanishing { Vanishing }
import ./vector { Vector }

// `fresh` is what a gag earns when it isn't spent. The sneaky ones earn most.
pub table Gag | fresh: Int | title: Str       | recipe: Str {
  swoop       | 3          | "Over his head"  | "Skim across his helmet."
  whiff       | 3          | "Missed me"      | "Just dodge the truncheon."
  lurk        | 4          | "Behind you"     | "Linger at his back, in the open."
  too_late    | 4          | "Too late"       | "Hide nearby as he checks a clue."
  stroll      | 5          | "Under his nose" | "Pass him from behind scenery."
  pop_up      | 4          | "Pop-up"         | "Swap trapdoors, behind his back."
  wrong_way   | 6          | "Wrong way"      | "Hide while he pockets your bait."
}

// The crocodile has to travel this far to set a gag up again, so sitting still earns nothing.
const set_up_distance = 260.0
const laugh_ticks = 80
const flop_ticks = 180

pub data Laugh { gag: Gag, size: Int, at: Vector, age: Int = 0 }

// A try at a gag that was spent.
pub data Flop { gag: Gag, age: Int = 0 }

pub type Comedy {
  pub readonly laughs: Int = 0,
  pub readonly ringing: Laugh? = none,
  pub readonly flop: Flop? = none,
  // The gags that have paid since he last vanished.
  pub readonly spent: List<Gag> = [],
  // For each gag, what the distance traveled has to reach before it works again.
  ready_at: List<F64>,
  traveled: F64 = 0.0,
  lurked: Int = 0,
  was_on_his_left: Bool = true,
  // The trapdoor that he went down, for as long as he's under the stage.
  pub readonly way_down: F64? = none,
}
  // Only a vanishing lets a gag pay again.
  claim every method except [freshen] { @pays_once(old @laughs, old @spent) }

// Since there were this many laughs, and these gags were spent, they have all stayed spent. The
// new laughs are just the full worth of the other gags that are spent now, once each.
pub spec fn Comedy.pays_once(self, laughs: Int, spent: [Gag]) -> Bool {
  (every gag in spent { @is_spent(gag) }) and @laughs - worth_of(@spent) == laughs - worth_of(spent)
}

spec fn worth_of(gags: [Gag]) -> Int {
  Gag.all.sum(gag => if gags.has(gag) { gag.fresh } else { 0 })
}

pub fn Comedy.new() -> Comedy { Comedy { ready_at: Gag.all.map(_ => set_up_distance / 2.0) } }

pub fn Comedy.is_spent(self, gag: Gag) -> Bool { @spent.has(gag) }

// Gets a laugh for a gag, if it's fresh and has been set up.
pub fn Comedy.land(edit self, gag: Gag, at: Vector) {
  spec pays = not old @is_spent(gag) and old @traveled >= old @ready_at[Int(gag)]
  claim @laughs == old @laughs + (if pays { gag.fresh } else { 0 })
  claim @laughs >= old @laughs

  if @is_spent(gag) {
    @flop = Flop { gag }
  } else if @traveled >= @ready_at[Int(gag)] {
    @laughs += gag.fresh
    @ringing = Laugh { gag, size: gag.fresh, at }
    @spent.push(gag)
    @ready_at[Int(gag)] = @traveled + set_up_distance
  }
}

pub fn Comedy.freshen(edit self) {
  claim @spent.is_empty() and @laughs == old @laughs

  @spent.clear()
  @flop = none
}

pub fn Comedy.pass_time(edit self, distance: F64) {
  @traveled += distance
  if edit @ringing is some(laugh) { laugh.age += 1 }
  if @ringing?.age == laugh_ticks { @ringing = none }
  if edit @flop is some(flop) { flop.age += 1 }
  if @flop?.age == flop_ticks { @flop = none }
}

// The rest of this file says what earns each gag.

// "Over his head" is a pass within this height of the policeman's helmet.
const swoop_clearance = 110.0

// "Behind you" is this long spent within this distance of his back.
const lurk_ticks = 45
const lurk_distance = 170.0

// "Missed me" is a blow within this distance of the crocodile or his string.
const whiff_distance = 150.0

// "Too late" needs a hiding place within this distance of the policeman's shoulder, in any
// direction. It isn't tied to the beam's length, as "Pop-up" is, though the two are equal.
const too_late_distance = 330.0

// Looks for the four gags that depend only on where the two puppets are. Call it once a tick.
pub fn Comedy.spot_gag(edit self, crocodile: Vector, policeman: Stance, set: Stage) -> Gag? {
  claim @laughs == old @laughs and identical(@spent, old @spent)

  is_on_his_left = crocodile.x < policeman.x
  has_passed = is_on_his_left != @was_on_his_left
  @was_on_his_left = is_on_his_left

  clearance = stage.floor - sight.policeman_height - crocodile.y
  is_in_the_open = set.is_in_the_open(crocodile)
  is_lurking =
    is_in_the_open and clearance < 0.0 and -lurk_distance < policeman.ahead(crocodile) < 0.0
  @lurked = if is_lurking { @lurked + 1 } else { 0 }

  if @has_swapped_trapdoors(crocodile, set)
      and -sight.beam_length <= policeman.ahead(crocodile) < 0.0 {
    return :pop_up
  }

  if @lurked == lurk_ticks { return :lurk }
  if not has_passed or not stage.is_onstage(crocodile) { return none }
  if is_in_the_open and 0.0 < clearance < swoop_clearance { return :swoop }
  if not is_in_the_open and clearance <= 0.0 { :stroll } else { none }
}

// Says whether he has just come up by a different trapdoor from the one that he went down.
fn Comedy.has_swapped_trapdoors(edit self, crocodile: Vector, set: Stage) -> Bool {
  trapdoor = set.nearest_trapdoor(crocodile.x)
  if crocodile.y > stage.floor {
    if @way_down is none { @way_down = trapdoor }
    return false
  }

  @way_down.take() is some(way_down) and trapdoor != way_down
}

// A blow has just hit nothing.
pub fn earns_whiff(blow: Vector, parts: [Part]) -> Bool {
  parts.any(part => part.kind != :dropped_sausage and part.at.distance_to(blow) < whiff_distance)
}

// The policeman has just got to a clue, and found nothing.
pub fn earns_too_late(crocodile: Vector, shoulder: Vector, set: Stage) -> Bool {
  not set.is_in_the_open(crocodile) and crocodile.distance_to(shoulder) < too_late_distance
}

// The policeman has just pocketed a link.
pub fn earns_wrong_way(evidence: Evidence, cover: Vanishing) -> Bool {
  evidence == :bait and cover.is_out_of_sight()
}
