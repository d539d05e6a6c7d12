// What a player can count on from the policeman, over a whole tick. None of this runs on the page.
import ../policeman { Deed, Policeman }
import ../sausages { Piece, snatching_distance }
import ../show { Show, blow_radius }
import ../sight { Part, Seat, child_sees, policeman_sees }
import ../stage { Stage }
import ../vanishing { is_in_sight }
import ../vector { Vector }

pub fn reaction(
  take policeman: Policeman,
  parts: [Part],
  set: Stage,
  shouted: Part?,
) -> (Policeman, Deed?) {
  deed = policeman.react(parts, set, shouted)
  (policeman, deed)
}

// Add, remove or move anything that he can't see, and he does exactly the same.
pub proof fn he_cannot_cheat(
  policeman: Policeman,
  parts: [Part],
  others: [Part],
  set: Stage,
  shouted: Part?,
) {
  require identical(
    parts.filter(part => policeman_sees(policeman.stance, part.at, set)),
    others.filter(part => policeman_sees(policeman.stance, part.at, set)),
  )

  claim identical(
    reaction(policeman, parts, set, shouted),
    reaction(policeman, others, set, shouted),
  )
}

fn ticked(take play: Show, hand: Vector?) -> Show {
  play.tick(hand)
  play
}

spec fn sightings(play: Show, hand: Vector?) -> [Part] {
  play.next_scene(hand)
    .parts()
    .filter(part => policeman_sees(play.policeman.stance, part.at, play.act.set()))
}

// Take two shows in which he sees and hears the same, however else they differ. He walks to the
// same place, faces the same way, and aims at the same spot.
pub proof fn what_is_hidden_makes_no_difference(
  one: Show,
  hand: Vector?,
  other: Show,
  other_hand: Vector?,
) {
  require one.progress is not :over(_) and other.progress is not :over(_)
  require one.act == other.act and identical(one.policeman, other.policeman)
  require identical(sightings(one, hand), sightings(other, other_hand))
  require identical(
    ticked(one, hand).audience.new_shout()?.part,
    ticked(other, other_hand).audience.new_shout()?.part,
  )

  claim identical(ticked(one, hand).policeman, ticked(other, other_hand).policeman)
}

spec fn anyone_sees(point: Vector, scene: Show) -> Bool {
  policeman_sees(scene.policeman.stance, point, scene.act.set()) or any seat: Seat {
    child_sees(seat, point, scene.act.set(), scene.policeman.stance.x)
  }
}

// He's in sight just when someone sees one of his own points, or a link that he holds.
pub proof fn only_what_he_holds_gives_him_away(scene: Show, parts: [Part]) {
  require identical(parts, scene.parts())
  claim is_in_sight(parts, scene.act.set(), scene.policeman.stance)
    == ((any part in scene.crocodile.parts() { anyone_sees(part.at, scene) })
      or any piece in scene.sausages.pieces {
        piece.is_held()
          and any link in 0..piece.links() { anyone_sees(piece.middle_of(link), scene) }
      })

  prove every seat: Seat { Seat.all.has(seat) }
}

pub spec fn hits_the_crocodile(blow: Vector?, scene: Show) -> Bool {
  blow is some(at) and any point: Vector {
    scene.crocodile.has_body_at(point)
      and point.distance_to(at) <= blow_radius
      and scene.act.set().is_in_the_open(point)
  }
}

pub spec fn is_under_the_blow(piece: Piece, blow: Vector?, set: Stage) -> Bool {
  blow is some(at) and piece.is_held() and piece.shows_within(blow_radius, at, set)
}

pub spec fn is_under_the_grab(piece: Piece, grab: Vector?, set: Stage) -> Bool {
  grab is some(at) and not piece.is_held() and piece.shows_within(snatching_distance, at, set)
}

pub spec fn hits_the_string(blow: Vector?, scene: Show) -> Bool {
  any piece in scene.sausages.pieces { is_under_the_blow(piece, blow, scene.act.set()) }
}

pub spec fn reaches_a_loose_piece(grab: Vector?, scene: Show) -> Bool {
  any piece in scene.sausages.pieces { is_under_the_grab(piece, grab, scene.act.set()) }
}
