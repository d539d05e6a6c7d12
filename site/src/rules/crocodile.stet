// The crocodile is a head that swoops after the puppeteer's hand, and a felt body that follows it.
import ./sight { Facing, Part }
import ./stage { Stage }
import ./vector { Vector }

const top_speed = 9.0
const head_radius = 24.0
const ceiling = stage.top + 46.0
const snout_length = 44.0
const joint_length = 19.0
const links_gathered_a_tick = 0.14
const dazed_ticks = 50

// After a bonk, he can't be bonked again for this many ticks.
const mercy_ticks = 190

// Each joint is nudged down by this much a tick, which curls his tail up when he's still.
const droops = [2.2, 1.6, 0.5, -0.7, -2.0]

pub data Crocodile {
  at: Vector,
  // His joints, from his shoulders to the tip of his tail.
  spine: List<Vector>,
  velocity: Vector = Vector {},
  facing: Facing = :right,
  ticks_since_bonk: Int = mercy_ticks,
  // How many links he has reeled in.
  gathered: F64 = 0.0,
}

pub fn Crocodile.new(at: Vector, set: Stage) -> Crocodile {
  var crocodile = Crocodile { at, spine: List.filled(droops.size, at) }
  for _ in 0..60 { crocodile.trail_body(set) }
  crocodile
}

pub fn Crocodile.is_dazed(self) -> Bool { @ticks_since_bonk < dazed_ticks }
pub fn Crocodile.can_be_bonked(self) -> Bool { @ticks_since_bonk >= mercy_ticks }

// How many degrees below level his snout points.
pub fn Crocodile.pitch(self) -> F64 { (@velocity.y * 7.0).clamp(-55.0, 55.0) }

// The point that's this far from the middle of his head, and this many degrees above his snout.
fn Crocodile.on_head(self, distance: F64, degrees: F64) -> Vector {
  heading = Vector.from_degrees(@pitch() - degrees)
  @at + Vector(heading.x * @facing.sign, heading.y) * distance
}

fn Crocodile.snout(self) -> Vector { @on_head(snout_length, 0.0) }
fn Crocodile.eyes(self) -> Vector { @on_head(25.5, 79.0) }

pub fn Crocodile.jaws(self) -> Vector { @on_head(12.0, 0.0) + Vector(0.0, 8.0) }

// His last two joints are his tail.
pub spec fn Crocodile.has_tail_at(self, point: Vector) -> Bool {
  any i, joint in @spine { i >= droops.size - 2 and identical(joint, point) }
}

pub spec fn Crocodile.has_body_at(self, point: Vector) -> Bool {
  identical(@at, point)
    or identical(@snout(), point)
    or identical(@eyes(), point)
    or any i, joint in @spine { i < droops.size - 2 and identical(joint, point) }
}

pub fn Crocodile.parts(self) -> List<Part> {
  claim every part in result {
    (part.kind == :crocodile and @has_body_at(part.at))
      or (part.kind == :tail and @has_tail_at(part.at))
  }

  [
    Part { kind: :crocodile, at: @at },
    Part { kind: :crocodile, at: @snout() },
    Part { kind: :crocodile, at: @spine[1] },
    Part { kind: :crocodile, at: @eyes() },
    Part { kind: :tail, at: @spine[3] },
    Part { kind: :tail, at: @spine[4] },
  ]
}

// Moves him for one tick. With no hand to follow, he glides to a stop.
pub fn Crocodile.swoop(edit self, hand: Vector?, set: Stage) {
  var wanted = Vector {}
  if hand is some(target) and not @is_dazed() {
    speed = min(@at.distance_to(target) * 0.13, top_speed)
    wanted = (@next_waypoint(target, set) - @at).with_length(speed)
    if wanted.x.abs() > 1.5 {
      @facing = if wanted.x < 0.0 { :left } else { :right }
    }
  }

  @velocity = @velocity.toward(wanted, if @is_dazed() { 0.06 } else { 0.24 })
  var next = set.make_room(@at + @velocity, head_radius)
  next.y = max(next.y, ceiling)
  @velocity = (next - @at).at_most(@velocity.length())
  @at = next
  @trail_body(set)
}

// If the hand is on the other side of the floor, he goes round by the nearest trapdoor.
fn Crocodile.next_waypoint(self, target: Vector, set: Stage) -> Vector {
  trapdoor = set.nearest_trapdoor(@at.x) else return target
  (above, below) = (Vector(trapdoor, stage.floor - 40.0), Vector(trapdoor, stage.cellar_top + 40.0))
  detour = (@at.x - trapdoor).abs()
  is_lined_up = detour < stage.trapdoor_half_width

  // Someone who only ducks a little too low doesn't mean to be sent across the stage.
  depth = if detour < 100.0 { stage.cellar_top } else { stage.cellar_top + head_radius }
  if target.y > depth and @at.y < stage.cellar_top {
    return if is_lined_up { below } else { above }
  }

  if target.y < stage.floor and @at.y > stage.floor {
    return if is_lined_up { above } else { below }
  }

  target
}

fn Crocodile.trail_body(edit self, set: Stage) {
  var leader = @at
  for i, droop in droops {
    drifted = @spine[i] + Vector(-@facing.sign, droop)
    joint = leader + (drifted - leader).with_length(joint_length)
    leader = set.make_room(joint, 10.0, right_wall: max(stage.right, @at.x))
    @spine[i] = leader
  }
}

// While he keeps still in a hiding place, he reels the string in after him.
pub fn Crocodile.gather(edit self, set: Stage, is_snagged: Bool) {
  is_lying_low = @velocity.length() < 2.5 and not set.is_in_the_open(@at)
  @gathered = if is_lying_low and not is_snagged { @gathered + links_gathered_a_tick } else { 0.0 }
}

// Once he's through the door, he just keeps walking, and hauls the string after him.
pub fn Crocodile.haul(edit self, set: Stage) {
  @facing = :right
  @velocity = Vector(5.5, (stage.door.y - @at.y) * 0.1)
  @at += @velocity
  @trail_body(set)
}

pub fn Crocodile.bonk(edit self, from_x: F64) {
  @ticks_since_bonk = 0
  @velocity = Vector(if @at.x < from_x { -13.0 } else { 13.0 }, -7.0)
}
