// What there is to see, and everyone's look at it.
part of show

// Whether there really is a thing of this kind in this place.
pub spec fn Show.really_has(self, part: Part) -> Bool {
  match part.kind {
    :crocodile => @crocodile.has_body_at(part.at)
    :tail => @crocodile.has_tail_at(part.at)
    :held_sausage => any piece in @sausages.pieces {
      piece.is_held() and piece.has_link_at(part.at)
    }
    :dropped_sausage => any piece in @sausages.pieces {
      not piece.is_held() and piece.has_link_at(part.at) and piece.ticks_loose == part.ticks_loose
    }
  }
}

// Everything that could be seen, with the most exciting first.
pub fn Show.parts(self) -> List<Part> {
  claim every part in result { @really_has(part) }
  claim audience.has_dropped_links_last(result)

  // His head isn't left out, and nor is any sausage.
  claim identical(result.first(), some(Part { kind: :crocodile, at: @crocodile.at }))
  claim every own in @crocodile.parts() {
    any part in result { identical(part, own) }
  }

  claim every piece in @sausages.pieces {
    every link in 0..piece.links() {
      any part in result {
        identical(part.at, piece.middle_of(link))
          and (part.kind == :held_sausage) == piece.is_held()
      }
    }
  }

  @crocodile.parts() + links_of(@sausages, :held_sausage) + links_of(@sausages, :dropped_sausage)
}

fn links_of(string: Sausages, kind: Kind) -> List<Part> {
  claim every part in result {
    part.kind == kind and any piece in string.pieces {
      piece.is_held() == (kind == :held_sausage)
        and piece.has_link_at(part.at)
        and piece.ticks_loose == part.ticks_loose
    }
  }

  claim every piece in string.pieces {
    if piece.is_held() == (kind == :held_sausage) {
      every link in 0..piece.links() {
        any part in result { identical(part.at, piece.middle_of(link)) }
      }
    }
  }

  pieces = string.pieces.filter(piece => piece.is_held() == (kind == :held_sausage))
  pieces.flat_map(piece => piece.middles()
    .map(at => Part { kind, at, ticks_loose: piece.ticks_loose }))
}

fn Show.try_to_vanish(edit self, parts: [Part]) {
  claim identical(self, Show { ..old self, vanishing: @vanishing, comedy: @comedy, cues: @cues })
  claim @vanishing.ticks_since_seen == count_after(
    old @vanishing.ticks_since_seen,
    is_in_sight(parts, @act.set(), @policeman.stance),
  )
  claim @comedy.laughs == old @comedy.laughs
  claim if @vanishing.ticks_since_seen == ticks_per_second {
    @comedy.spent.is_empty()
  } else {
    identical(@comedy, old @comedy)
  }

  is_seen = is_in_sight(parts, @act.set(), @policeman.stance)
  if @vanishing.count(is_seen, @crocodile.at) {
    @comedy.freshen()
    @cues.push(:vanish)
  }
}

// This is the only place where the children or the policeman learn anything.
fn Show.let_everyone_look(edit self, parts: [Part]) -> Deed? {
  shout = @audience.watch(parts, @act.set(), @policeman.stance)
  if shout is some(cry) { @cues.push(:shout(cry.seat)) }
  @policeman.react(parts, @act.set(), shout?.part)
}

spec fn anyone_sees(point: Vector, scene: Show) -> Bool {
  policeman_sees(scene.policeman.stance, point, scene.act.set()) or any seat: Seat {
    child_sees(seat, point, scene.act.set(), scene.policeman.stance.x)
  }
}

// He's in sight just when someone sees one of his own points, or a link that he holds.
pub proof fn only_what_he_holds_gives_him_away(scene: Show, parts: [Part]) {
  require identical(parts, scene.parts())
  claim is_in_sight(parts, scene.act.set(), scene.policeman.stance)
    == ((any part in scene.crocodile.parts() { anyone_sees(part.at, scene) })
      or any piece in scene.sausages.pieces {
        piece.is_held()
          and any link in 0..piece.links() { anyone_sees(piece.middle_of(link), scene) }
      })

  prove every seat: Seat { Seat.all.has(seat) }
}
