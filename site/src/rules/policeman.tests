import ./acts { Act }
import ./sight { Facing, Kind }

fn on_duty() -> Policeman { Policeman(Stance { x: 600.0, facing: :right }, 1.0) }
fn part_at(kind: Kind, x: F64) -> Part { Part { kind, at: Vector(x, 450.0) } }

fn Policeman.run(edit self, ticks: Int, parts: [Part]) -> List<Deed> {
  var deeds = List<Deed>()
  for _ in 0..ticks {
    if @react(parts, Stage {}, none) is some(deed) { deeds.push(deed) }
  }

  deeds
}

test "with nothing to go on, he walks up and down" {
  var policeman = on_duty()
  expect policeman.run(400, []).is_empty() and policeman.stance.facing == :left
  expect policeman.run(520, []).is_empty() and policeman.stance.facing == :right
}

test "he ignores a crocodile that's right behind him" {
  var followed = on_duty(), alone = on_duty()
  expect followed.run(200, [part_at(:crocodile, 590.0)]) == alone.run(200, [])
  expect followed == alone
}

test "he turns toward a shout a beat late, goes there, and finds nothing" {
  var policeman = on_duty()
  _ = policeman.react([], Stage {}, part_at(:tail, 300.0))
  _ = policeman.run(47, [])
  expect policeman.stance.facing == :right and policeman.duty == :patrolling
  _ = policeman.run(1, [])
  expect policeman.stance.facing == :left and policeman.duty == :investigating
  expect policeman.run(150, []) == [:give_up] and policeman.stance.x.is_near(360.0, 3.0)
}

test "only the latest shout counts" {
  var policeman = on_duty()
  _ = policeman.react([], Stage {}, part_at(:tail, 300.0))
  _ = policeman.run(20, [])
  _ = policeman.react([], Stage {}, part_at(:tail, 1000.0))
  _ = policeman.run(40, [])
  expect policeman.lead is none
  _ = policeman.run(8, [])
  expect policeman.lead == part_at(:tail, 1000.0) and policeman.stance.facing == :right
}

test "his blow lands where he saw the crocodile, wherever it has gone since" {
  var policeman = on_duty()
  expect policeman.run(25, [part_at(:crocodile, 700.0)]) == [:whistle]
  expect policeman.run(25, [part_at(:crocodile, 800.0)]) == [:strike(Vector(700.0, 450.0))]
}

test "he picks up a dropped sausage, and doesn't hit it" {
  var policeman = on_duty()
  expect policeman.run(60, [part_at(:dropped_sausage, 700.0)])
    == [:whistle, :grab(Vector(700.0, 450.0))]
}

test "his truncheon reaches five links from his shoulder, and no further" {
  (x, is_struck) = each((745.0, true), (755.0, false))
  var rooted = Policeman(Stance { x: 600.0, facing: :right }, 0.0)
  deeds = rooted.run(100, [Part { kind: :crocodile, at: Vector(x, 408.0) }])
  expect deeds.any(deed => deed is :strike(_)) == is_struck
}

const boards = Stage { trapdoors: [450.0, 900.0] }

// Plays these ticks with nothing to see or hear, and returns his duties in turn.
fn Policeman.leave_alone(edit self, ticks: Int) -> ignorable List<Duty> {
  var duties = List<Duty>()
  for _ in 0..ticks {
    _ = @react([], boards, none)
    if duties.last() != @duty { duties.push(@duty) }
  }

  duties
}

fn Policeman.hear(edit self, clue: Part) { _ = @react([], boards, clue) }

test "a shout about the crocodile or his string at a trapdoor is checked, and the other guarded" {
  var policeman = on_duty()
  (x, y) = each((402.0, 450.0), (498.0, 350.0), (390.0, 492.0), (510.0, 492.0))
  policeman.hear(Part {
    kind: each(Kind.crocodile, Kind.tail, Kind.held_sausage),
    at: Vector(x, y),
  })

  expect policeman.leave_alone(3000)
    == [:patrolling, :investigating, :puzzled, :heading_off, :guarding, :patrolling]
}

test "he guards nothing for a dropped link, or for a clue that's beside or high above a trapdoor" {
  var policeman = on_duty()
  policeman.hear(
    each(
      part_at(:dropped_sausage, 450.0),
      part_at(:crocodile, 401.0),
      Part { kind: :held_sausage, at: Vector(389.0, 492.0) },
      Part { kind: :crocodile, at: Vector(450.0, 349.0) },
    )
  )

  expect policeman.leave_alone(3000) == [:patrolling, :investigating, :puzzled, :patrolling]
}

test "news of the crocodile elsewhere changes his mind, but the string can't overrule his eyes" {
  (was_seen, kind, guards) = each(
    (true, Kind.crocodile, false),
    (true, Kind.held_sausage, true),
    (false, Kind.held_sausage, false),
    (false, Kind.dropped_sausage, true),
  )
  var policeman = on_duty()
  clue = part_at(:crocodile, 900.0)
  if was_seen { _ = policeman.react([clue], boards, none) } else { policeman.hear(clue) }
  policeman.hear(part_at(kind, 700.0))
  expect policeman.leave_alone(3000).has(:guarding) == guards
}

// He has heard of the crocodile at the left trapdoor, and just now at the right one.
fn wise_to_peeping() -> Policeman {
  var policeman = on_duty()
  policeman.hear(part_at(:crocodile, 450.0))
  policeman.leave_alone(83)
  policeman.hear(part_at(:crocodile, 900.0))
  policeman
}

test "after news from each trapdoor in turn, he only glances at the clue, a beat late" {
  var policeman = wise_to_peeping()
  policeman.leave_alone(47)
  x = policeman.stance.x
  expect policeman.stance.facing == :left
  expect policeman.leave_alone(18) == [:puzzled] and policeman.stance.facing == :right
  expect policeman.leave_alone(1) == [:guarding] and policeman.stance == Stance { x, facing: :left }
}

test "news from high over each trapdoor in turn puts him on guard too, unless other news comes between" {
  (kind, x, guards) = each(
    (Kind.crocodile, 450.0, true),
    (Kind.tail, 595.0, true),
    (Kind.tail, 596.0, false),
    (Kind.crocodile, 499.0, false),
  )
  var policeman = on_duty()
  for (what, across) in [(Kind.crocodile, 450.0), (kind, x), (Kind.crocodile, 900.0)] {
    policeman.hear(Part { kind: what, at: Vector(across, 170.0) })
    policeman.leave_alone(83)
  }

  expect policeman.leave_alone(3000).has(:guarding) == guards
}

test "he isn't too wise to go after a dropped link, or a crocodile who stays up" {
  var policeman = wise_to_peeping()
  (delay, kind) = each((1, Kind.dropped_sausage), (83, Kind.crocodile))
  policeman.leave_alone(delay)
  policeman.hear(part_at(kind, 900.0))
  policeman.leave_alone(47)
  expect policeman.leave_alone(1) == [:investigating]
  while policeman.duty == :investigating { policeman.leave_alone(1) }
  expect policeman.duty == :puzzled and policeman.stance.x > 840.0
}

test "he faces the trapdoor and stays put, if it's already within reach" {
  (x, away, facing) = each((782.0, Facing.left, Facing.right), (1018.0, Facing.right, Facing.left))
  var policeman = Policeman(Stance { x, facing: away }, 1.0)
  policeman.lead = part_at(:crocodile, 450.0)
  policeman.go_on_guard(900.0)
  expect policeman.leave_alone(179) == [:guarding] and policeman.stance == Stance { x, facing }
}

test "on the way or while waiting, a clue draws him off as it would from his patrol, for good" {
  var policeman = on_duty()
  policeman.hear(part_at(:crocodile, 450.0))
  duty = each(Duty.heading_off, Duty.guarding)
  while policeman.duty != duty { policeman.leave_alone(1) }

  if each(true, false) {
    expect policeman.react([part_at(:dropped_sausage, 800.0)], boards, none) == :whistle
  } else {
    policeman.hear(part_at(:tail, 200.0))
    expect policeman.leave_alone(47) == [duty] and policeman.stance.facing == :right
    expect policeman.leave_alone(1) == [:investigating] and policeman.stance.facing == :left
  }

  duties = policeman.leave_alone(3000)
  expect duties.last() == :patrolling and not duties.any(next => next is :heading_off | :guarding)
}

test "left alone on guard, he's patrolling within ten seconds, wherever he started" {
  act = each(Act.all)
  for trapdoor in act.set().trapdoors {
    for x in 150..=1050 {
      var policeman = Policeman(Stance { x: F64(x), facing: :left }, act.pace)
      policeman.lead = part_at(:crocodile, 0.0)
      policeman.go_on_guard(trapdoor)
      expect policeman.leave_alone(600).reversed()[..2] == [:patrolling, :guarding]
    }
  }
}
