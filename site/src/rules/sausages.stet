// Where every sausage is. The crocodile holds one piece at most, which is his string, and the other
// pieces are loose. Only this file can break, drop, pick up, confiscate or steal any of them.
import ./rope { Knot, Pin }
import ./snag { Snag }
import ./stage { Stage }
import ./vector { Vector }

pub const snatching_distance = 42.0

// He's clear of his bait once it's this far from his jaws. That's further than it can fall in the
// cellar, so it doesn't count as moving clear if he keeps still there.
const clearing_distance = 84.0

// A string that has just come off a hook gets this many ticks to be pulled clear of it.
const ticks_to_get_clear = 110

// Bait is `just_left` until he has been clear of it.
pub type Bait = just_left | waiting

// There is one sausage between each knot and the next. `grip` is the knot that's in the
// crocodile's jaws, if he has this piece.
pub data Piece {
  knots: List<Knot>,
  grip: Int? = none,
  caught: Snag? = none,
  bait: Bait? = none,
  ticks_loose: Int = 0,
}

pub fn Piece.links(self) -> Int { @knots.size - 1 }
pub fn Piece.is_held(self) -> Bool { @grip is not none }
pub fn Piece.is_bait(self) -> Bool { @bait is not none }

fn Piece.gripped_knot(self) -> Int { @grip else panic("this piece is loose") }

pub fn Piece.middles(self) -> List<Vector> {
  claim result.size == @links()
  claim every i, middle in result { identical(middle, @middle_of(i)) }

  List.filled_by(@links(), i => @knots[i].at.toward(@knots[i + 1].at, 0.5))
}

pub spec fn Piece.middle_of(self, link: Int) -> Vector {
  require 0 <= link < @links()

  @knots[link].at.toward(@knots[link + 1].at, 0.5)
}

pub spec fn Piece.has_link_at(self, point: Vector) -> Bool {
  any link in 0..@links() { identical(@middle_of(link), point) }
}

pub spec fn Piece.is_in_the_wings(self) -> Bool {
  every knot in @knots { knot.at.x > stage.right }
}

// Whether one of its sausages is out in the open, within this distance of a point.
pub spec fn Piece.shows_within(self, distance: F64, point: Vector, set: Stage) -> Bool {
  any link in 0..@links() {
    @middle_of(link).distance_to(point) <= distance and set.is_in_the_open(@middle_of(link))
  }
}

// The policeman can't reach through scenery or the floor.
fn Piece.is_exposed_near(self, point: Vector, distance: F64, set: Stage) -> Bool {
  @middles().any(link => link.distance_to(point) <= distance and set.is_in_the_open(link))
}

fn Piece.is_within(self, distance: F64, point: Vector) -> Bool {
  @middles().any(link => link.distance_to(point) <= distance)
}

fn Piece.nearest_knot(self, point: Vector) -> Int {
  var nearest = 0
  for i, knot in @knots {
    if knot.at.distance_to(point) < @knots[nearest].at.distance_to(point) { nearest = i }
  }

  nearest
}

fn Piece.let_go(edit self) {
  @grip = none
  @caught = none
}

// The part of a piece from one knot to another, which is held only if the grip is within it. If
// it's broken at the grip, he keeps the first half.
fn Piece.section(self, first: Int, last: Int) -> Piece {
  require 0 <= first < last < @knots.size
  claim result.links() == last - first

  var section = Piece { knots: @knots[first..last + 1] }
  if @grip is some(grip) and (first == 0 or first < grip) and grip <= last {
    section.grip = grip - first
    if @caught is some(caught) and first < caught.knot < last {
      section.caught = Snag { ..caught, knot: caught.knot - first }
    }
  }

  section
}

// Ties a loose piece to the end that's further from his jaws, so that the string trails in one
// line.
fn Piece.tie_on(edit self, loose: Piece) {
  require @links() >= 1 and loose.links() >= 1
  claim @links() == old @links() + loose.links()

  if @grip is some(grip) and grip * 2 > @links() {
    @knots.reverse()
    @grip = @links() - grip
    @caught = @caught.map(caught => Snag { ..caught, knot: @links() - caught.knot })
  }

  first = @knots.size
  is_backward = loose.nearest_knot(@knots[first - 1].at) * 2 > loose.links()
  knots = if is_backward { loose.knots.reversed() } else { loose.knots }
  @knots.extend(knots[1..])
  rope.draw_in(edit @knots, first)
}

pub type Sausages {
  pub readonly total: Int,
  pub readonly pieces: List<Piece>,
  pub readonly stolen: Int = 0,
  pub readonly confiscated: Int = 0,
  ticks_since_snag: Int = ticks_to_get_clear,
}
  // However the string has broken, its pieces add up to the original number of sausages.
  claim @pieces.sum(piece => piece.links()) + @stolen + @confiscated == @total
  // The sum isn't kept by an empty piece or a debt.
  claim every piece in @pieces { piece.links() >= 1 }
  claim @stolen >= 0 and @confiscated >= 0
  // Nor is it kept by moving links to the wrong count. There's one way into each.
  claim every method { @total == old @total }
  claim every method except [bank_offstage] { @stolen == old @stolen }
  claim every method except [confiscate] { @confiscated == old @confiscated }
  // His grip is on one of the knots.
  claim every piece in @pieces {
    if piece.grip is some(knot) { 0 <= knot <= piece.links() }
  }
  // All the links that he holds are one string.
  claim every i, piece in @pieces {
    every j, other in @pieces { i == j or not (piece.is_held() and other.is_held()) }
  }
  // Only that string is ever caught on a hook.
  claim every piece in @pieces { piece.is_held() or piece.caught is none }
  // Bait is a single loose link.
  claim every piece in @pieces {
    if piece.is_bait() { piece.links() == 1 and not piece.is_held() }
  }
  // He loses the last of his supper only to a break or a bonk.
  claim every method except [break_at, wear_snag, drop_string] {
    if old @has_supper() { @has_supper() }
  }
  // There's one way to get caught.
  claim every method except [catch_on] {
    if old @is_free() { @is_free() }
  }

// One string, wound in a coil, with its first knot in the crocodile's jaws.
pub fn Sausages.new(total: Int, jaws: Vector) -> Sausages {
  require total >= 1
  claim result.total == total and result.pieces.size == 1 and result.pieces[0].links() == total
  claim result.stolen == 0 and result.confiscated == 0

  coil = jaws + Vector(6.0, 44.0)
  knots = List.filled_by(total + 1, i => Knot {
    at: coil + Vector.from_degrees(F64(i) * 76.0 - 90.0) * 23.0,
  })

  Sausages { total, pieces: [Piece { knots, grip: 0 }] }
}

// Which of the pieces is his string, unless his jaws are empty.
fn Sausages.string_index(self) -> Int? {
  claim if result is some(string) { 0 <= string < @pieces.size }
  claim every i, piece in @pieces { piece.is_held() == (result == i) }

  @pieces.find_where(piece => piece.is_held())
}

pub fn Sausages.held(self) -> Int {
  @pieces.sum(piece => if piece.is_held() { piece.links() } else { 0 })
}

pub fn Sausages.dropped(self) -> Int {
  @pieces.sum(piece => if piece.is_held() { 0 } else { piece.links() })
}

// These are the four figures that the page shows.
pub proof fn the_counts_add_up(sausages: Sausages) {
  claim sausages.held() + sausages.dropped() + sausages.stolen + sausages.confiscated
    == sausages.total
}

pub spec fn Sausages.has(self, piece: Piece) -> Bool {
  any mine in @pieces { identical(mine, piece) }
}

// Each of these pieces that was loose is still where it was, moving as it was, and bait if it was.
pub spec fn Sausages.leaves_dropped_links(self, before: [Piece]) -> Bool {
  @pieces.size == before.size and every i, piece in before {
    piece.is_held() or (identical(@pieces[i].knots, piece.knots) and @pieces[i].bait == piece.bait)
  }
}

// No piece has broken, grown, shrunk or gone.
spec fn have_same_lengths(before: [Piece], after: [Piece]) -> Bool {
  after.size == before.size and every i, piece in before { after[i].links() == piece.links() }
}

// The index of his string, if one of its sausages is in the open within this distance of a point.
pub fn Sausages.string_exposed_near(self, point: Vector, distance: F64, set: Stage) -> Int? {
  claim if result is some(i) {
    0 <= i < @pieces.size and @pieces[i].is_held() and @pieces[i].shows_within(distance, point, set)
  }

  string = try @string_index()
  if @pieces[string].is_exposed_near(point, distance, set) { string } else { none }
}

// The same for the first loose piece that has such a sausage.
pub fn Sausages.loose_piece_exposed_near(self, point: Vector, distance: F64, set: Stage) -> Int? {
  claim if result is some(i) {
    0 <= i < @pieces.size
      and not @pieces[i].is_held()
      and @pieces[i].shows_within(distance, point, set)
  }

  @pieces.find_where(piece => not piece.is_held() and piece.is_exposed_near(point, distance, set))
}

pub fn Sausages.swing(edit self, jaws: Vector, set: Stage, gathered: F64 = 0.0) {
  claim have_same_lengths(old @pieces, @pieces)
  claim every i, piece in old @pieces {
    @pieces[i].ticks_loose == if piece.is_held() { 0 } else { piece.ticks_loose + 1 }
  }

  for edit piece in @pieces {
    piece.ticks_loose = if piece.is_held() { 0 } else { piece.ticks_loose + 1 }
    var pins = List<Pin>()
    if piece.grip is some(knot) { pins.push(Pin { knot, at: jaws, gathered }) }
    if piece.caught is some(caught) { pins.push(Pin { knot: caught.knot, at: caught.hook }) }
    rope.swing(edit piece.knots, pins, set)
  }
}

pub spec fn Sausages.is_free(self) -> Bool {
  every piece in @pieces { piece.caught is none }
}

// Whether he has any at all, in his jaws or through the door.
pub spec fn Sausages.has_supper(self) -> Bool {
  @stolen > 0 or any piece in @pieces { piece.is_held() }
}

pub fn Sausages.snagged(self) -> Snag? {
  claim (result is none) == @is_free()

  @pieces[try @string_index()].caught
}

// Says whether his string has just caught on a hook.
pub fn Sausages.catch_on(edit self, hooks: [Vector]) -> Bool {
  claim have_same_lengths(old @pieces, @pieces)

  @ticks_since_snag = if @snagged() is none { @ticks_since_snag + 1 } else { 0 }
  if @ticks_since_snag < ticks_to_get_clear { return false }

  index = @string_index() else return false
  edit string = @pieces[index]
  string.caught = snag.find(string.knots, string.gripped_knot(), hooks)
  string.caught is not none
}

// How far the jaws have to come back to stay on a string that's caught.
pub fn Sausages.pull_back(self, jaws: Vector) -> Vector {
  index = @string_index() else return Vector {}
  string = @pieces[index]
  if string.caught is none { Vector {} } else { string.knots[string.gripped_knot()].at - jaws }
}

// Says whether a caught string has just snapped.
pub fn Sausages.wear_snag(edit self, is_tugged: Bool) -> Bool {
  claim if not result { have_same_lengths(old @pieces, @pieces) }
  claim if old @is_free() { identical(self, old self) }

  index = @string_index() else return false
  var caught = @pieces[index].caught else return false
  outcome = caught.wear(is_tugged)
  @pieces[index].caught = if outcome == :holds { caught } else { none }
  if outcome == :snaps { @break_at(index, caught.hook) }
  outcome == :snaps
}

// Breaks a piece in two at one of its inner knots.
fn Sausages.split(edit self, index: Int, knot: Int) {
  require 0 <= index < @pieces.size and 0 < knot < @pieces[index].links()
  claim @pieces.size == old @pieces.size + 1
  claim @pieces[index].links() == knot
  claim @pieces[index].links() + @pieces[@pieces.size - 1].links() == old @pieces[index].links()
  claim every i, piece in old @pieces { i == index or identical(@pieces[i], piece) }

  rest = @pieces[index].section(knot, @pieces[index].links())
  @pieces[index] = @pieces[index].section(0, knot)
  @pieces.push(rest)
}

// Breaks a piece as near to a point as it can. A lone sausage is knocked loose instead.
pub fn Sausages.break_at(edit self, index: Int, point: Vector) {
  require 0 <= index < @pieces.size

  // The halves add up to the piece that broke, and no other piece is touched.
  spec whole = old @pieces[index].links()
  claim if whole == 1 {
    have_same_lengths(old @pieces, @pieces) and not @pieces[index].is_held()
  } else {
    @pieces.size == old @pieces.size + 1
      and @pieces[index].links() + @pieces[@pieces.size - 1].links() == whole
  }

  claim every i, piece in old @pieces { i == index or identical(@pieces[i], piece) }
  claim if whole > 1 and old @has_supper() { @has_supper() }

  links = @pieces[index].links()
  if links == 1 {
    @pieces[index].let_go()
  } else {
    @split(index, @pieces[index].nearest_knot(point).clamp(1, links - 1))
  }
}

// His string is flung, and the pieces that were already loose are left alone.
pub fn Sausages.drop_string(edit self, fling: Vector = Vector {}) {
  claim have_same_lengths(old @pieces, @pieces)
  claim every piece in @pieces { not piece.is_held() and piece.caught is none }
  claim @leaves_dropped_links(old @pieces)

  index = @string_index() else return
  rope.toss(edit @pieces[index].knots, fling)
  @pieces[index].let_go()
}

// Lets the link that's in his jaws fall, and the rest of the string closes up over the gap.
pub fn Sausages.leave_bait(edit self, jaws: Vector) {
  require @held() >= 2
  claim @held() == old @held() - 1 and @dropped() == old @dropped() + 1

  index = @string_index() else panic("he holds some")
  grip = @pieces[index].gripped_knot()
  _ = @pieces[index].knots.remove(grip)
  @pieces[index].grip = min(grip, @pieces[index].links())

  half = Vector(rope.link_length / 2.0, 0.0)
  @pieces.push(Piece {
    knots: [Knot { at: jaws + half }, Knot { at: jaws - half }],
    bait: :just_left,
  })
}

// Any bait that he's now clear of can be snatched again.
pub fn Sausages.move_clear(edit self, jaws: Vector) {
  claim have_same_lengths(old @pieces, @pieces)

  for edit piece in @pieces {
    if piece.bait == :just_left and not piece.is_within(clearing_distance, jaws) {
      piece.bait = :waiting
    }
  }
}

// Takes up a loose piece that's close to the jaws, and says whether there was one.
pub fn Sausages.snatch(edit self, jaws: Vector) -> Bool {
  // Links go from dropped to held, and none is gained or lost on the way.
  claim @held() + @dropped() == old @held() + old @dropped()
  claim if result { @held() > old @held() } else { identical(self, old self) }
  claim every piece in old @pieces { piece.bait != :just_left or @has(piece) }

  index = @pieces.find_where(
    piece => not piece.is_held()
      and piece.bait != :just_left
      and piece.is_within(snatching_distance, jaws)
  ) else return false
  @take_up(index, jaws)
  true
}

// A piece joins the string that he holds. With empty jaws, he grips it where he touches it.
fn Sausages.take_up(edit self, index: Int, jaws: Vector) {
  require 0 <= index < @pieces.size and not @pieces[index].is_held()
  claim @held() == old @held() + old @pieces[index].links()

  if @string_index() is some(string) {
    loose = copy @pieces[index]
    @pieces[string].tie_on(loose)
    _ = @pieces.remove(index)
  } else {
    @pieces[index].bait = none
    @pieces[index].grip = @pieces[index].nearest_knot(jaws)
  }
}

pub type Evidence = lost_link | bait

// Takes one sausage from a loose piece, which closes up over the gap. Says what it was.
pub fn Sausages.confiscate(edit self, hand: Vector, set: Stage) -> Evidence? {
  claim @confiscated == old @confiscated + (if result is none { 0 } else { 1 })
  claim @held() == old @held()
  claim if result is some(evidence) {
    any piece in old @pieces {
      not piece.is_held()
        and piece.shows_within(snatching_distance, hand, set)
        and piece.is_bait() == (evidence == :bait)
    }
  } else {
    identical(self, old self)
  }

  claim every piece in old @pieces {
    @has(piece) or (not piece.is_held() and piece.shows_within(snatching_distance, hand, set))
  }

  index = @loose_piece_exposed_near(hand, snatching_distance, set) else return none
  evidence: Evidence = if @pieces[index].is_bait() { :bait } else { :lost_link }
  if @pieces[index].links() == 1 {
    _ = @pieces.remove(index)
  } else {
    knot = @pieces[index].nearest_knot(hand)
    _ = @pieces[index].knots.remove(knot)
  }

  @confiscated += 1
  evidence
}

// A piece counts as stolen once the last of it has been pulled into the wings.
pub fn Sausages.bank_offstage(edit self) {
  claim @stolen
    == old @stolen
      + (old @pieces).sum(piece => if piece.is_in_the_wings() { piece.links() } else { 0 })
  claim identical(@pieces, (old @pieces).filter(piece => not piece.is_in_the_wings()))
  claim if @stolen == old @stolen { identical(self, old self) }

  @stolen += @pieces.sum(piece => if piece.has_cleared_door() { piece.links() } else { 0 })
  @pieces.retain(piece => not piece.has_cleared_door())
}

fn Piece.has_cleared_door(self) -> Bool { @knots.all(knot => knot.at.x > stage.right) }
