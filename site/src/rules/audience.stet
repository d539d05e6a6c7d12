// The children, who take turns to shout about whatever they can see.
import ./scenery { Prop }
import ./sight { Part, Seat, Stance, child_sees }
import ./stage { Stage }
import ./vector { Vector }

// A child has to see something for this many ticks before they find their voice.
const reaction_ticks = 18
pub const ticks_between_shouts = 84

// This leaves the policeman time for one last look, and a guard, within 30 seconds of the drop.
pub const ticks_to_tire = 600

pub type Hint =
  | behind_you
  | above_you
  | in_front
  | by_prop(Prop)
  | by_trapdoor
  | up_high
  | over_there

// The children never send him the wrong way, or to something that isn't there.
pub spec fn Hint.is_true_of(self, point: Vector, set: Stage, policeman: Stance) -> Bool {
  match self {
    :behind_you => policeman.ahead(point) < 0.0
    :in_front => policeman.ahead(point) >= 0.0
    :above_you =>
      stage.floor - point.y > sight.policeman_height and policeman.ahead(point).abs() < 130.0
    :up_high => stage.floor - point.y > sight.policeman_height
    :by_trapdoor => stage.floor - point.y < 70.0
      and any x in set.trapdoors { (x - point.x).abs() < 80.0 }
    :by_prop(prop) => any flat in set.flats {
      flat.prop == prop
        and (flat.covers(point + Vector(-70.0, 0.0)) or flat.covers(point + Vector(70.0, 0.0)))
    }
    :over_there => true
  }
}

pub data Shout { seat: Seat, part: Part, hint: Hint }

// `stare` counts the ticks for which a child has had something in sight without shouting.
pub data Child { seat: Seat, watching: Part? = none, stare: Int = 0 }

pub type Audience {
  pub readonly children: List<Child>,
  pub readonly latest: Shout? = none,
  pub readonly ticks_since_shout: Int = ticks_between_shouts,
  pub readonly shout_count: Int = 0,
}
  claim @ticks_since_shout >= 0
  // There's one child in each seat, so nobody is counted twice.
  claim @children.size == Seat.all.size
    and every i, child in @children { child.seat == Seat.all[i] }

pub fn Audience.new() -> Audience {
  claim result.latest is none and every child in result.children { child.watching is none }

  Audience { children: Seat.all.map(seat => Child { seat }) }
}

// The latest shout, for as long as it hangs in the air.
pub fn Audience.ringing(self) -> Shout? {
  if @ticks_since_shout < ticks_between_shouts + 20 { @latest } else { none }
}

// A child can see a little way round a flat, where the policeman can neither see nor reach. They
// tire of a link that's left there, or they'd keep him pacing beside it for ever.
fn is_old_news(part: Part, set: Stage) -> Bool {
  part.kind == :dropped_sausage
    and part.ticks_loose >= ticks_to_tire
    and not set.is_in_the_open(part.at)
}

// Each child points at the first of these parts that's visible from their own seat and isn't old
// news, if there is one.
pub spec fn Audience.points_at(self, parts: [Part], set: Stage, policeman_x: F64) -> Bool {
  every child in @children {
    identical(
      child.watching,
      parts.first_where(
        part => child_sees(child.seat, part.at, set, policeman_x) and not is_old_news(part, set)
      ),
    )
  }
}

// The shout that was made on the latest tick, if there was one.
pub fn Audience.new_shout(self) -> Shout? {
  if @ticks_since_shout == 0 { @latest } else { none }
}

// A child looks at a dropped link only if there's nothing more exciting to see.
pub fn Audience.watchers(self) -> Int {
  @children.count(child => child.watching is some(part) and part.kind != :dropped_sausage)
}

pub spec fn has_dropped_links_last(parts: [Part]) -> Bool {
  every later in 0..parts.size {
    every earlier in 0..later {
      parts[earlier].kind != :dropped_sausage or parts[later].kind == :dropped_sausage
    }
  }
}

pub spec fn sees_the_thief(seat: Seat, parts: [Part], set: Stage, policeman_x: F64) -> Bool {
  parts.any(part => part.kind != :dropped_sausage and child_sees(seat, part.at, set, policeman_x))
}

// The "Seen by" figure is the number of seats from which he, or a link that he holds, is visible.
pub proof fn the_watchers_add_up(audience: Audience, parts: [Part], set: Stage, policeman_x: F64) {
  require audience.points_at(parts, set, policeman_x) and has_dropped_links_last(parts)
  claim audience.watchers() == Seat.all.count(seat => sees_the_thief(seat, parts, set, policeman_x))

  prove audience.children.map(child => child.seat) == Seat.all
  prove every child in audience.children {
    (child.watching is some(part) and part.kind != :dropped_sausage)
      == sees_the_thief(child.seat, parts, set, policeman_x)
  }
}

// Shows the children one tick of the play, and returns a new shout if there is one. The most
// exciting parts come first in the list.
pub fn Audience.watch(edit self, parts: [Part], set: Stage, policeman: Stance) -> Shout? {
  // A shout is about something that is really there, and is visible now from the shouter's seat.
  claim if result is some(shout) {
    (any part in parts { identical(part, shout.part) })
      and child_sees(shout.seat, shout.part.at, set, policeman.x)
      and not is_old_news(shout.part, set)
      and shout.hint.is_true_of(shout.part.at, set, policeman)
  }

  // No other shout gets into the speech bubble.
  claim identical(@latest, if result is none { old @latest } else { result })
  claim @ticks_since_shout == if result is none { old @ticks_since_shout + 1 } else { 0 }

  claim @points_at(parts, set, policeman.x)
  claim if result is some(shout) {
    identical(@children[Int(shout.seat)].watching, some(shout.part))
  }

  for edit child in @children {
    child.watching = first_in_sight(child.seat, parts, set, policeman.x)
    child.stare = if child.watching is none { 0 } else { child.stare + 1 }
  }

  @ticks_since_shout += 1
  index = try @next_to_shout()
  seat = @children[index].seat
  part = try first_in_sight(seat, parts, set, policeman.x)
  @children[index].stare = 0
  @ticks_since_shout = 0
  @shout_count += 1
  @latest = Shout { seat, part, hint: hint_for(part.at, set, policeman) }
  @latest
}

fn first_in_sight(seat: Seat, parts: [Part], set: Stage, policeman_x: F64) -> Part? {
  claim (result is none) == (every part in parts {
    not child_sees(seat, part.at, set, policeman_x) or is_old_news(part, set)
  })

  parts.first_where(
    part => child_sees(seat, part.at, set, policeman_x) and not is_old_news(part, set)
  )
}

// It's the turn of whoever has been bursting to tell for longest, or among equals the nearest.
fn Audience.next_to_shout(self) -> Int? {
  if @ticks_since_shout < ticks_between_shouts { return none }
  ready = @children.filter(child => child.stare >= reaction_ticks)
  keenest = try ready.max_by(
    child => (child.stare, -((child.watching?.at.x else 0.0) - child.seat.x).abs())
  )
  Int(keenest.seat)
}

fn hint_for(point: Vector, set: Stage, policeman: Stance) -> Hint {
  claim result.is_true_of(point, set, policeman)

  ahead = policeman.ahead(point)
  height = stage.floor - point.y
  is_overhead = height > sight.policeman_height
  if is_overhead and ahead.abs() < 130.0 { return :above_you }
  if -280.0 < ahead < 0.0 { return :behind_you }
  if not is_overhead and 0.0 <= ahead < 200.0 { return :in_front }
  if height < 70.0 and set.trapdoors.any(x => (x - point.x).abs() < 80.0) { return :by_trapdoor }

  beside = [-70.0, 70.0].map(offset => point + Vector(offset, 0.0))
  if set.flats.first_where(flat => beside.any(spot => flat.covers(spot))) is some(flat) {
    return :by_prop(flat.prop)
  }

  if is_overhead { :up_high } else { :over_there }
}

pub fn Shout.words(self) -> Text {
  // The words name the kind of thing that was seen.
  claim result.starts_with("His tail") == (@part.kind == :tail)
  claim result.starts_with("Sausages") == (@part.kind == :held_sausage)
  claim result.starts_with("He’s left some") == (@part.kind == :dropped_sausage)

  place = match @hint {
    :behind_you => "BEHIND you"
    :above_you => "over your HEAD"
    :in_front => "right in FRONT of you"
    :by_prop(prop) => "by the {prop.noun.upper_ascii()}"
    :by_trapdoor => "by the TRAPDOOR"
    :up_high => "up in the AIR"
    :over_there => "over THERE"
  }

  match @part.kind {
    :crocodile => "He’s {place}!"
    :tail => "His tail’s {place}!"
    :held_sausage => "Sausages, {place}!"
    :dropped_sausage => "He’s left some {place}!"
  }
}
