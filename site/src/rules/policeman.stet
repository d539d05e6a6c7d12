// The policeman's mind. This file knows nothing of the crocodile or the sausages: all that he has
// to go on is what his lantern lights and what the children shout. The proofs about him are
// in proofs/fair_play.stet and proofs/guarding.stet.
import ./hunch { Hunch, hunch_after }
import ./sight { Part, Stance, policeman_sees }
import ./stage { Stage }
import ./vector { Vector }

part proofs/guarding

// He takes this many ticks to understand a shout.
pub const beat = 48

pub const wind_up_ticks = 26
const swing_ticks = 34
const startle_ticks = 16
const pocket_ticks = 36
const puzzle_ticks = 80
const glance_ticks = 18
pub const guard_ticks = 180

const reach = 150.0
const shoulder_height = 92.0
const patrol_start = 420.0
const patrol_end = 1000.0

// A clue can take him past the ends of his patrol, but he stops this far from either wall, which
// keeps all of his body in the booth.
const wall_margin = 50.0

// When he checks a clue, he stops this far short of it.
const checking_distance = 60.0

// He can't be distracted from a duty that he's absorbed in. Speeds are in pixels a tick.
pub table Duty  | speed: F64 | is_absorbing: Bool {
  patrolling    | 1.1        | false
  investigating | 2.4        | false
  puzzled       | 0.0        | false
  heading_off   | 2.4        | false
  guarding      | 0.0        | false
  chasing       | 3.4        | false
  startled      | 0.0        | true
  winding_up    | 0.0        | true
  swinging      | 0.0        | true
  pocketing     | 0.0        | true
}

// Only a whistle, a blow or a grab excuses him from answering a shout.
claim every duty: Duty {
  duty.is_absorbing == (duty is :startled | :winding_up | :swinging | :pocketing)
}

// He goes to guard a trapdoor at the pace at which he checks a clue.
claim Duty.heading_off.speed == Duty.investigating.speed

pub type Deed = whistle | give_up | strike(Vector) | grab(Vector)

pub type Policeman {
  pub readonly stance: Stance,
  pub readonly duty: Duty = :patrolling,
  pub readonly duty_ticks: Int = 0,
  // What he's acting on, as it was when it was seen or shouted about.
  pub readonly lead: Part? = none,
  // The latest shout, while it's still sinking in.
  pub readonly heard: Part? = none,
  pub readonly ticks_since_heard: Int = 0,
  hunch: Hunch? = none,
  // The middle of the trapdoor that he last set out to guard.
  post: Vector? = none,
  pace: F64,
}

pub fn Policeman.new(stance: Stance, pace: F64) -> Policeman {
  claim result.lead is none and result.heard is none

  Policeman { stance, pace }
}

pub spec fn Policeman.aim_while(self, duty: Duty) -> Vector? {
  if @duty == duty { @lead?.at } else { none }
}

pub fn Policeman.is_on_guard(self) -> Bool { @duty is :heading_off | :guarding }

// Plays his part for one tick. `shouted` is what a child has just shouted about, if anything.
pub fn Policeman.react(edit self, parts: [Part], set: Stage, shouted: Part?) -> Deed? {
  spec sees_something = any part in parts { policeman_sees(old @stance, part.at, set) }
  spec has_sunk_in =
    old @heard is not none and shouted is none and old @ticks_since_heard + 1 >= beat

  // Unless he's absorbed, he goes for something that he sees, or else for a shout that's a beat
  // old.
  claim if old @duty.is_absorbing or not (sees_something or has_sunk_in) {
    identical(@lead, old @lead)
  } else if sees_something {
    any part in parts {
      identical(@lead, some(part)) and policeman_sees(old @stance, part.at, set)
    }
  } else {
    identical(@lead, old @heard)
      and @lead is some(clue)
      and (@stance.facing == :left) == (clue.at.x < old @stance.x)
  }

  claim @ticks_since_heard == if shouted is none { old @ticks_since_heard + 1 } else { 0 }
  claim @heard is none or identical(@heard, if shouted is none { old @heard } else { shouted })
  claim if shouted is not none { identical(@heard, shouted) }

  // He forgets a shout only by taking it up.
  claim if old @heard is not none and @heard is none {
    has_sunk_in and identical(@lead, old @heard)
  }

  // He strikes and grabs only at his lead.
  claim if result is some(:strike(at) | :grab(at)) {
    @lead is some(lead) and identical(at, lead.at)
  }

  // He takes aim only at something that he sees within reach, and never on hearsay.
  claim if @duty is :winding_up | :pocketing and @duty != old @duty {
    @lead is some(lead) and policeman_sees(old @stance, lead.at, set) and @can_reach(lead.at)
  }

  claim if result is some(:strike(at)) { identical(some(at), old @aim_while(:winding_up)) }
  claim if result is some(:grab(at)) { identical(some(at), old @aim_while(:pocketing)) }

  // He turns round only for a shout that he takes up, at the end of his patrol, or to go on guard.
  claim if @stance.facing != old @stance.facing {
    (has_sunk_in and @heard is none)
      or (@duty == :patrolling and not (patrol_start < @stance.x < patrol_end))
      or (@is_on_guard() and not old @is_on_guard())
  }

  // He sets out only with no shout still sinking in, and for a trapdoor that isn't the suspect one.
  claim if @is_on_guard() and not old @is_on_guard() {
    @heard is none
      and @hunch is some(idea)
      and idea.theory is none
      and @post is some(spot)
      and spot.x != idea.trapdoor
      and (any x in set.trapdoors { identical(x, spot.x) })
      and (@stance.facing == :left) == (spot.x < old @stance.x)
  }

  // With no news he gets no new ideas, and he tries each one only once.
  claim if shouted is none and not sees_something and not old @has_idea_to_try() {
    not @has_idea_to_try() and (old @is_on_guard() or not @is_on_guard())
  }

  // A fresh clue always draws him off.
  claim if old @is_on_guard() and sees_something { @duty == :startled }
  claim if old @is_on_guard() and has_sunk_in { not @is_on_guard() }

  // Left alone, he waits without moving until his time is up.
  spec is_left_alone = not sees_something and shouted is none and old @heard is none
  claim if old @duty == :guarding and is_left_alone and old @is_steady() {
    @stance == old @stance
      and @duty == if old @duty_ticks + 1 < guard_ticks { :guarding } else { :patrolling }
  }

  // Nor does he ever get stuck, on the way or there.
  claim if old @is_steady() and can_walk_to_every_trapdoor(set) { @is_steady() }
  claim if old @is_on_guard() and is_left_alone and old @is_steady() {
    @heard is none and @is_nearer_patrol_than(old self)
  }

  @act_on(@sightings(parts, set), set, shouted)
}

fn Policeman.sightings(self, parts: [Part], set: Stage) -> List<Part> {
  parts.filter(part => policeman_sees(@stance, part.at, set))
}

fn Policeman.act_on(edit self, seen: [Part], set: Stage, shouted: Part?) -> Deed? {
  @duty_ticks += 1
  @ticks_since_heard += 1
  if shouted is some(clue) {
    @heard = shouted
    @ticks_since_heard = 0
    @hunch = hunch_after(@hunch, clue, :heard, set)
  }

  // Even in the middle of a blow, he notices where the crocodile goes.
  if seen.first() is some(clue) { @hunch = hunch_after(@hunch, clue, :seen, set) }
  if not @duty.is_absorbing { @choose_lead(seen) }
  if @trapdoor_to_guard(set) is some(trapdoor) { @go_on_guard(trapdoor) }
  @carry_on()
}

// He trusts his eyes before his ears.
fn Policeman.choose_lead(edit self, seen: [Part]) {
  // While he sees nothing, he takes up a shout when a whole beat has passed, and no sooner.
  claim if seen.is_empty() {
    identical(
      @lead,
      if old @heard is not none and @ticks_since_heard >= beat { old @heard } else { old @lead },
    )
  }

  if seen.first() is some(first) {
    @lead = seen.first_where(part => @can_reach(part.at)) else first
    if @duty != :chasing { @begin(:startled) }
  } else if @ticks_since_heard >= beat and @heard is some(clue) {
    @face(clue.at.x)
    @lead = @heard.take()
    @check_lead()
  } else if @duty == :chasing {
    @check_lead()
  }
}

// He's too wise to trudge after a peeper, but a dropped link still fetches him.
fn Policeman.check_lead(edit self) {
  is_wise = @hunch?.theory == :peeping and @lead?.kind != :dropped_sausage
  @begin(if is_wise { :puzzled } else { :investigating })
}

// The penny drops when he has puzzled over a clue, and has no shout left to think about.
fn Policeman.trapdoor_to_guard(self, set: Stage) -> F64? {
  idea = try @hunch
  ticks_to_think = match try idea.theory {
    :gone_down => puzzle_ticks
    :peeping => glance_ticks
    :flying_past => return none
  }

  if @duty != :puzzled or @duty_ticks < ticks_to_think or @heard is not none { return none }
  set.trapdoors.first_where(x => x != idea.trapdoor)
}

// He acts on a theory only once, so he drops it as he sets out, and remembers just the trapdoor.
fn Policeman.go_on_guard(edit self, trapdoor: F64) {
  @hunch = @hunch.map(idea => Hunch { trapdoor: idea.trapdoor })
  @post = Vector(trapdoor, stage.floor)
  @face(trapdoor)
  @begin(if @can_reach_post() { :guarding } else { :heading_off })
}

fn Policeman.face(edit self, x: F64) {
  @stance.facing = if x < @stance.x { :left } else { :right }
}

fn Policeman.carry_on(edit self) -> Deed? {
  @stance.x += @stance.facing.sign * @duty.speed * @pace
  if @duty == :patrolling {
    if @stance.x <= patrol_start { @stance.facing = :right }
    if @stance.x >= patrol_end { @stance.facing = :left }
  }

  @stance.x = @stance.x.clamp(stage.left + wall_margin, stage.right - wall_margin)
  @follow_up(try @lead)
}

fn Policeman.follow_up(edit self, lead: Part) -> Deed? {
  has_arrived = @stance.ahead(lead.at) < checking_distance
  match @duty {
    :startled if @duty_ticks == 0 => return :whistle
    :startled if @duty_ticks >= startle_ticks => @begin(:chasing)
    :chasing if @can_reach(lead.at) =>
      @begin(if lead.kind == :dropped_sausage { :pocketing } else { :winding_up })
    :winding_up if @duty_ticks >= wind_up_ticks => {
      @begin(:swinging)
      return :strike(lead.at)
    }
    :swinging if @duty_ticks >= swing_ticks => @begin(:chasing)
    :pocketing if @duty_ticks >= pocket_ticks => {
      @begin(:chasing)
      return :grab(lead.at)
    }
    :investigating if has_arrived => {
      @begin(:puzzled)
      return :give_up
    }
    :puzzled if @duty_ticks >= puzzle_ticks => @begin(:patrolling)
    :heading_off if @can_reach_post() => @begin(:guarding)
    :guarding if @duty_ticks >= guard_ticks => @begin(:patrolling)
    else => return none
  }

  none
}

fn Policeman.begin(edit self, duty: Duty) {
  @duty = duty
  @duty_ticks = 0
}

pub fn Policeman.shoulder(self) -> Vector { Vector(@stance.x, stage.floor - shoulder_height) }

fn Policeman.can_reach(self, point: Vector) -> Bool { @shoulder().distance_to(point) <= reach }
fn Policeman.can_reach_post(self) -> Bool { @post is some(spot) and @can_reach(spot) }
