// A string along the floor, held at x = 800, with a knot every 30 pixels to the left of that.
pub fn laid_out(links: Int) -> Sausages {
  knots = List.filled_by(links + 1, i => Knot { at: on_floor(800 - 30 * i) })
  Sausages { total: links, pieces: [Piece { knots, grip: 0 }] }
}

// Single sausages lying loose on the floor, with their middles at these places.
pub fn strewn(xs: [Int]) -> Sausages {
  pieces =
    xs.map(x => Piece { knots: [Knot { at: on_floor(x - 15) }, Knot { at: on_floor(x + 15) }] })
  Sausages { total: xs.size, pieces }
}

// A loose string in a straight line, with a step between each knot and the next.
pub fn stretched(links: Int, start: Vector, step: Vector) -> Sausages {
  knots = List.filled_by(links + 1, i => Knot { at: start + step * F64(i) })
  Sausages { total: links, pieces: [Piece { knots }] }
}

// The last few links of the string are loose, and stretch from this place.
pub fn shortened(string: Sausages, links: Int, start: Vector, step: Vector) -> Sausages {
  var pieces = string.pieces + stretched(links, start, step).pieces
  pieces[0].knots.truncate(pieces[0].knots.size - links)
  Sausages { ..string, pieces }
}

fn on_floor(x: Int) -> Vector { Vector(F64(x), 492.0) }
fn lengths(sausages: Sausages) -> List<Int> { sausages.pieces.map(piece => piece.links()) }

test "a break leaves the near part in the jaws, and the far part can be snatched back" {
  var sausages = laid_out(10)
  sausages.break_at(0, on_floor(712))
  expect lengths(sausages) == [3, 7] and sausages.held() == 3 and sausages.dropped() == 7
  expect not sausages.snatch(on_floor(800))
  expect sausages.snatch(on_floor(650))
  expect sausages.pieces == laid_out(10).pieces
}

test "with empty jaws he grips a piece where he touches it, and keeps that part in a break" {
  var sausages = laid_out(7)
  sausages.drop_string()
  expect sausages.snatch(on_floor(740)) and sausages.pieces[0].grip == 2
  sausages.break_at(0, on_floor(770))
  expect lengths(sausages) == [1, 6] and sausages.pieces[1].grip == 1 and sausages.dropped() == 1
}

test "a piece is tied to the end that's further from his jaws, and a snag stays on its knot" {
  var sausages = laid_out(10)
  sausages.pieces[0].grip = 9
  sausages.break_at(0, on_floor(740))
  sausages.pieces[1].caught = Snag { knot: 2, hook: on_floor(680) }
  expect sausages.snatch(on_floor(770))

  [string] = sausages.pieces else panic("it's one string")
  expect string.knots == laid_out(10).pieces[0].knots.reversed()
  expect string.grip == 1 and string.caught?.knot == 6 and string.knots[6].at == on_floor(680)
}

test "a piece from the cellar isn't pulled through the boards to a tail that's still upstairs" {
  var sausages = stretched(4, Vector(800.0, 622.0), Vector(-30.0, 0.0))
  sausages = Sausages { total: 10, pieces: sausages.pieces + laid_out(6).pieces }
  expect sausages.snatch(Vector(800.0, 600.0)) and lengths(sausages) == [10]
  expect sausages.pieces[0].knots.all(knot => knot.at.y == 492.0)
}

test "a break at the very end takes off one sausage, and a lone sausage is dropped whole" {
  var sausages = laid_out(2)
  sausages.break_at(0, on_floor(0))
  expect lengths(sausages) == [1, 1] and sausages.held() == 1
  sausages.break_at(0, on_floor(0))
  expect lengths(sausages) == [1, 1] and sausages.held() == 0
}

test "wherever he's gripping the string and wherever it breaks, he keeps just one half" {
  var sausages = laid_out(4)
  sausages.pieces[0].grip = each(0..=4)
  sausages.break_at(0, on_floor(800 - 30 * each(0..=4)))
  expect sausages.pieces.size == 2 and sausages.pieces.count(piece => piece.is_held()) == 1
}

test "a piece is confiscated a sausage at a time, but not while it's held" {
  var sausages = laid_out(2)
  expect sausages.confiscate(on_floor(770), Stage {}) is none
  sausages.drop_string()
  expect sausages.confiscate(on_floor(770), Stage {}) == :lost_link
  expect lengths(sausages) == [1] and sausages.confiscated == 1
  expect sausages.confiscate(on_floor(770), Stage {}) == :lost_link
  expect sausages.pieces.is_empty() and sausages.confiscated == 2
}

test "when he drops his string, a piece that had already broken off isn't flung" {
  var sausages = laid_out(10)
  sausages.break_at(0, on_floor(712))
  loose = copy sausages.pieces[1]
  sausages.drop_string(fling: Vector(9.0, -5.0))
  expect sausages.pieces[0].knots.all(knot => knot.velocity == Vector(9.0, -5.0))
  expect sausages.pieces[1] == loose
}

test "nothing is stolen until the whole piece is offstage" {
  var sausages = laid_out(5)
  for x in 800..1300 {
    sausages.swing(on_floor(x), Stage {})
    sausages.bank_offstage()
    if x < 1240 { expect sausages.stolen == 0 }
  }

  expect sausages.stolen == 5 and sausages.pieces.is_empty()
}

test "bait is one link, and he keeps the rest, wherever he's gripping the string" {
  var sausages = laid_out(7)
  grip = each(0..=7)
  jaws = on_floor(800 - 30 * grip)
  sausages.pieces[0].grip = grip
  sausages.leave_bait(jaws)
  expect lengths(sausages) == [6, 1] and sausages.held() == 6 and sausages.dropped() == 1
  expect sausages.pieces[1].is_bait() and sausages.pieces[1].middles() == [jaws]
}

test "if he holds two lone links, one of them can be bait" {
  var sausages = strewn([500, 520])
  expect sausages.snatch(on_floor(510)) and sausages.snatch(on_floor(510))
  sausages.leave_bait(on_floor(510))
  expect sausages.pieces.map(piece => (piece.is_held(), piece.is_bait()))
    == [(true, false), (false, true)]
}

test "he can snatch his bait only after he's been clear of it, and then it isn't bait" {
  var sausages = laid_out(3)
  sausages.leave_bait(on_floor(800))
  sausages.move_clear(on_floor(884))
  expect not sausages.snatch(on_floor(800))
  sausages.move_clear(on_floor(885))
  expect sausages.snatch(on_floor(800))
  sausages.drop_string()
  expect not sausages.pieces.any(piece => piece.is_bait())
}

type Mishap = broken(u8) | dropped | snatched(u8) | confiscated(u8) | dragged(u8) | baited(u8)

test "the sausages add up after any run of mishaps" (mishaps: List<Mishap>) {
  var sausages = laid_out(8)
  for i, mishap in mishaps {
    if sausages.pieces.is_empty() { break }
    index = i % sausages.pieces.size
    match mishap {
      :broken(x) => sausages.break_at(index, on_floor(800 - Int(x)))
      :dropped => sausages.drop_string()
      :snatched(x) => _ = sausages.snatch(on_floor(800 - Int(x)))
      :confiscated(x) => _ = sausages.confiscate(on_floor(800 - Int(x)), Stage {})
      :baited(x) => if sausages.held() >= 2 { sausages.leave_bait(on_floor(800 - Int(x))) }
      :dragged(x) => sausages.swing(on_floor(800 - Int(x)), Stage {})
    }

    expect sausages.pieces.flat_map(piece => piece.middles()).size + sausages.confiscated == 8
    expect sausages.pieces.count(piece => piece.is_held()) <= 1
  }
}
