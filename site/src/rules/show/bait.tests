test "nobody knows of bait in the cellar, and he takes it back only after moving clear" {
  var show = Show(:high_street)
  depth = each(552.0, 580.0, 620.0)
  follow(edit show, Vector(620.0, depth), 400)
  expect show.vanishing.is_out_of_sight() and show.sausages.held() == 12

  var without = copy show
  show.leave_bait()
  for _ in 0..600 {
    expect follow(edit show, Vector(620.0, depth), 1)
      == follow(edit without, Vector(620.0, depth), 1)
    expect show.policeman == without.policeman and show.audience == without.audience
  }

  // Even sinking onto it isn't enough.
  follow(edit show, Vector(620.0, 620.0), 60)
  expect show.sausages.held() == 11 and show.sausages.dropped() == 1
  follow(edit show, Vector(760.0, 600.0), 60)
  expect follow(edit show, Vector(620.0, 600.0), 60).has(:chomp) and show.sausages.held() == 12
}

test "leaving bait in a hiding place doesn't jerk the string into view" {
  (act, x, y) = each((Act.high_street, 690.0, 440.0), (Act.rooftops, 620.0, 420.0))
  var show = Show(act)
  root_policeman_aside(edit show)
  follow(edit show, Vector(x, y), 500)
  show.leave_bait()
  for _ in 0..120 {
    follow(edit show, Vector(x, y), 1)
    expect show.audience.children.all(child => child.watching is none)
    expect show.sausages.dropped() == 1
  }
}

// He leaves a link just outside the shop, and goes back behind it. This stops on the tick before
// the policeman's hand closes on the link, and returns all that's been heard.
fn Show.lure_policeman(edit self) -> List<Text> {
  follow(edit self, Vector(350.0, 450.0), 30)
  @leave_bait()
  var heard = List<Text>()
  while not (@policeman.duty == :pocketing and @policeman.duty_ticks == 35) {
    expect @sausages.held() == 11 and @sausages.dropped() == 1 and @ticks < 900
    if follow(edit self, Vector(200.0, 430.0), 1).has(:vanish) { heard.push("a vanishing") }
    if @audience.new_shout() is some(shout) { heard.push(shout.words()) }
  }

  heard
}

test "children who see only his bait point and shout, but he isn't seen by them" {
  var show = Show(:high_street)
  root_policeman_aside(edit show)
  follow(edit show, Vector(350.0, 450.0), 60)
  show.leave_bait()
  follow(edit show, Vector(200.0, 430.0), 300)
  expect follow(edit show, Vector(200.0, 430.0), 84).any(cue => cue is :shout(_))
  expect show.audience.latest?.part.kind == :dropped_sausage
  expect show.audience.children.all(child => child.watching?.kind == :dropped_sausage)
  expect show.audience.watchers() == 0

  // The shop ends at 340, and only Otis can see this far round it.
  parts = show.crocodile.parts() + [Part { kind: :held_sausage, at: Vector(314.0, 450.0) }]
  _ = show.let_everyone_look(parts + links_of(show.sausages, :dropped_sausage))
  expect show.audience.children.count(child => child.watching?.kind == :dropped_sausage) == 5
  expect show.audience.watchers() == 1
}

test "he vanishes while they shout about his bait, and earns 6 when it's pocketed" {
  var show = Show(:high_street)
  heard = show.lure_policeman()
  expect heard.has("a vanishing") and heard.any(words => words.starts_with("He’s left some"))
  expect follow(edit show, Vector(200.0, 430.0), 1) == [:pocket, :laugh(:wrong_way, 6)]
  expect show.sausages.held() == 11 and show.sausages.confiscated == 1
}

test "pocketed bait earns nothing if a child can see his tail just then" {
  var show = Show(:high_street)
  _ = show.lure_policeman()
  show.crocodile = Crocodile(Vector(245.0, 430.0), show.act.set())
  show.crocodile.facing = :left
  show.crocodile.spine = List.filled_by(5, i => Vector(264.0 + 19.0 * F64(i), 430.0))
  laughs = show.comedy.laughs
  expect follow(edit show, Vector(245.0, 430.0), 1).has(:pocket) and show.comedy.laughs == laughs
  expect show.audience.children.any(child => child.watching?.kind == :tail)
  expect show.audience.children.all(child => child.watching?.kind != :crocodile)
}

test "a link that was lost to a break or a bonk isn't bait, even if it once was" {
  var show = Show(:high_street)
  root_policeman_aside(edit show)
  follow(edit show, Vector(450.0, 580.0), 200)
  show.leave_bait()
  for (x, y) in [(650.0, 600.0), (450.0, 600.0), (900.0, 600.0), (1020.0, 420.0)] {
    follow(edit show, Vector(x, y), 80)
  }

  // What was bait is now the last link of the string, which he lifts out of the trapdoor.
  follow(edit show, Vector(1070.0, 170.0), 120)
  expect show.sausages.held() == 12
  if each(true, false) { show.bonk() } else { cut(edit show, 11) }
  show.crocodile = Crocodile(acts.opening_mark, show.act.set())
  follow(edit show, Vector(235.0, 410.0), 200)

  link = show.parts().last()?.at else panic("it's lying there")
  show.cues.clear()
  while show.sausages.loose_piece_exposed_near(link, 1.0, show.act.set()) is not none {
    show.carry_out(:grab(link))
  }

  expect show.vanishing.is_out_of_sight() and show.is_at_risk()
  expect show.cues.has(:pocket) and show.cues.all(cue => cue == :pocket)
}

type Hindrance = one_link | snagged | dazed | leaving | over

test "no bait is left while anything hinders him" {
  hindrance = each(Hindrance.all)
  var show = if hindrance == :snagged { snagged_show() } else { Show(:high_street) }
  match hindrance {
    :one_link => for _ in 0..11 { show.leave_bait() }
    :snagged => expect show.sausages.snagged() is not none
    :dazed => show.crocodile.bonk(0.0)
    :leaving | :over => {
      open_door(edit show)
      show.progress = :leaving
      while hindrance == :over and show.progress == :leaving { show.tick(none) }
    }
  }

  before = copy show
  show.leave_bait()
  expect show == before
  expect show.sausages.dropped() == if hindrance == :one_link { 11 } else { 0 }
}
