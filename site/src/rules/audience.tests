import ./sight { Kind, one_hut }

const constable = Stance { x: 250.0, facing: :right }

fn part_at(kind: Kind, x: F64, y: F64) -> Part { Part { kind, at: Vector(x, y) } }

fn shouts_at(parts: [Part], ticks: Int) -> List<Text> {
  var audience = Audience(), heard = List<Text>()
  for _ in 0..ticks {
    if audience.watch(parts, one_hut, constable) is some(shout) {
      heard.push("{shout.seat.child}: {shout.words()}")
    }
  }

  heard
}

test "the children keep quiet about what's hidden, and about a mere glimpse" {
  expect shouts_at([part_at(:crocodile, 600.0, 450.0), part_at(:tail, 300.0, 560.0)], 300)
    .is_empty()
  expect shouts_at([], 300).is_empty()
  expect shouts_at([part_at(:crocodile, 150.0, 450.0)], 17).is_empty()
}

test "the one child who can see round the hut shouts about the tail, and not the crocodile" {
  parts = [part_at(:crocodile, 620.0, 450.0), part_at(:tail, 696.0, 450.0)]
  expect shouts_at(parts, 110) == ["Otis: His tail’s by the HUT!", "Otis: His tail’s by the HUT!"]
}

test "the children take turns, beginning with the nearest" {
  expect shouts_at([part_at(:crocodile, 150.0, 450.0)], 190)
    == ["Mabel: He’s BEHIND you!", "Kofi: He’s BEHIND you!", "Priya: He’s BEHIND you!"]
}

test "a shout says truly what and where the thing is" {
  (part, words) = each(
    (part_at(:crocodile, 300.0, 200.0), "Kofi: He’s over your HEAD!"),
    (part_at(:held_sausage, 350.0, 450.0), "Kofi: Sausages, right in FRONT of you!"),
    (part_at(:dropped_sausage, 850.0, 492.0), "Mei: He’s left some by the TRAPDOOR!"),
    (part_at(:crocodile, 850.0, 200.0), "Mei: He’s up in the AIR!"),
    (part_at(:tail, 1050.0, 450.0), "Otis: His tail’s over THERE!"),
  )
  expect shouts_at([part], 18) == [words]
}

test "they tire of a dropped link after ten seconds, but only if it's behind scenery" {
  (kind, x, ticks_loose, shouts) = each(
    (Kind.dropped_sausage, 696.0, 599, 2),
    (Kind.dropped_sausage, 696.0, 600, 0),
    (Kind.dropped_sausage, 706.0, 6000, 2),
    (Kind.held_sausage, 696.0, 6000, 2),
  )
  expect shouts_at([Part { kind, at: Vector(x, 492.0), ticks_loose }], 110).size == shouts
}

test "a link that they've tired of doesn't keep a child's eye from a new one" {
  stale = Part { kind: :dropped_sausage, at: Vector(696.0, 492.0), ticks_loose: 600 }
  expect shouts_at([stale, part_at(:dropped_sausage, 1050.0, 492.0)], 18)
    == ["Otis: He’s left some over THERE!"]
}
