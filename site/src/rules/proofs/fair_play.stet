// The policeman acts only on what he sees or what the audience has shouted. None of this runs on
// the page.
import ../policeman { Deed, Policeman }
import ../sausages { Piece, snatching_distance }
import ../show { Show, blow_radius }
import ../sight { Part, policeman_sees }
import ../stage { Stage }
import ../vector { Vector }

fn reaction(
  take policeman: Policeman,
  parts: [Part],
  set: Stage,
  shouted: Part?,
) -> (Policeman, Deed?) {
  deed = policeman.react(parts, set, shouted)
  (policeman, deed)
}

// Add, remove or move anything that he can't see, and he does exactly the same.
pub proof fn he_cannot_cheat(
  policeman: Policeman,
  parts: [Part],
  others: [Part],
  set: Stage,
  shouted: Part?,
) {
  require identical(
    parts.filter(part => policeman_sees(policeman.stance, part.at, set)),
    others.filter(part => policeman_sees(policeman.stance, part.at, set)),
  )

  claim identical(
    reaction(policeman, parts, set, shouted),
    reaction(policeman, others, set, shouted),
  )
}

fn ticked(take play: Show, hand: Vector?) -> Show {
  play.tick(hand)
  play
}

spec fn sightings(play: Show, hand: Vector?) -> [Part] {
  play.next_scene(hand)
    .parts()
    .filter(part => policeman_sees(play.policeman.stance, part.at, play.act.set()))
}

// Take two shows in which he sees and hears the same, however else they differ. He walks to the
// same place, faces the same way, and aims at the same spot.
pub proof fn what_is_hidden_makes_no_difference(
  one: Show,
  hand: Vector?,
  other: Show,
  other_hand: Vector?,
) {
  require one.progress is not :over(_) and other.progress is not :over(_)
  require one.act == other.act and identical(one.policeman, other.policeman)
  require identical(sightings(one, hand), sightings(other, other_hand))
  require identical(
    ticked(one, hand).audience.new_shout()?.part,
    ticked(other, other_hand).audience.new_shout()?.part,
  )

  claim identical(ticked(one, hand).policeman, ticked(other, other_hand).policeman)

  // The show only ever has him react, so this follows from the proof above.
  proof he_cannot_cheat(
    one.policeman,
    one.next_scene(hand).parts(),
    other.next_scene(other_hand).parts(),
    one.act.set(),
    ticked(one, hand).audience.new_shout()?.part,
  )
}

// `Show.tick` claims each of the next eight. They compare the show before a tick and after it, and
// `scene` is what there was to see in between.

// All that he does is his own reaction to the scene and the shout. The show never nudges him.
pub spec fn he_only_reacts(before: Show, scene: Show, after: Show) -> Bool {
  identical(
    after.policeman,
    reaction(before.policeman, scene.parts(), after.act.set(), after.audience.new_shout()?.part).0,
  )
}

// He hears every shout, and its age is counted in ticks.
pub spec fn he_hears_every_shout(before: Show, after: Show) -> Bool {
  if after.audience.new_shout() is some(shout) {
    identical(after.policeman.heard, some(shout.part))
  } else {
    after.audience.ticks_since_shout == before.audience.ticks_since_shout + 1
  }
}

// A new lead is the latest shout, once it's a whole beat old, or something real that he can see.
pub spec fn his_lead_was_seen_or_shouted(before: Show, scene: Show, after: Show) -> Bool {
  identical(after.policeman.lead, before.policeman.lead)
    or (identical(after.policeman.lead, before.policeman.heard)
      and identical(after.policeman.lead, after.audience.latest?.part)
      and after.audience.ticks_since_shout >= policeman.beat)
    or (after.policeman.lead is some(lead)
      and scene.really_has(lead)
      and policeman_sees(before.policeman.stance, lead.at, after.act.set()))
}

// With nothing else to attend to, he does turn toward that shout when the beat is up.
pub spec fn he_turns_a_beat_late(before: Show, scene: Show, after: Show) -> Bool {
  if before.policeman.heard is some(clue)
      and after.audience.ticks_since_shout >= policeman.beat
      and not before.policeman.duty.is_absorbing
      and not scene.parts()
        .any(part => policeman_sees(before.policeman.stance, part.at, after.act.set())) {
    identical(after.policeman.lead, some(clue))
      and (after.policeman.stance.facing == :left) == (clue.at.x < before.policeman.stance.x)
  }
}

// He can't home in on a dodge.
pub spec fn he_bonks_only_where_he_aimed(before: Show, scene: Show, after: Show) -> Bool {
  blow = before.policeman.aim_while(:winding_up)
  if not hits_the_crocodile(blow, scene) {
    after.bonks == scene.bonks and identical(after.crocodile, scene.crocodile)
  }
}

// Unless a link is stolen or pocketed, only a blow that hits can change the sausages.
pub spec fn he_cuts_only_where_he_aimed(before: Show, scene: Show, after: Show) -> Bool {
  blow = before.policeman.aim_while(:winding_up)
  if after.sausages.stolen == before.sausages.stolen
      and after.sausages.confiscated == before.sausages.confiscated {
    identical(after.sausages, scene.sausages)
      or hits_the_crocodile(blow, scene)
      or hits_the_string(blow, scene)
  }
}

// He takes one link at most, and only if his grab reaches a loose piece.
pub spec fn he_pockets_only_where_he_aimed(before: Show, scene: Show, after: Show) -> Bool {
  after.sausages.confiscated == before.sausages.confiscated
    or (after.sausages.confiscated == before.sausages.confiscated + 1
      and reaches_a_loose_piece(before.policeman.aim_while(:pocketing), scene))
}

// Unless the crocodile is hit, a piece that's hidden, or is somewhere else, stays just as it is.
pub spec fn he_leaves_other_pieces_alone(before: Show, scene: Show, after: Show) -> Bool {
  blow = before.policeman.aim_while(:winding_up)
  grab = before.policeman.aim_while(:pocketing)
  if not hits_the_crocodile(blow, scene) {
    every piece in scene.sausages.pieces {
      after.sausages.has(piece)
        or is_under_the_blow(piece, blow, after.act.set())
        or is_under_the_grab(piece, grab, after.act.set())
        or piece.is_in_the_wings()
    }
  }
}

pub spec fn hits_the_crocodile(blow: Vector?, scene: Show) -> Bool {
  blow is some(at) and any point: Vector {
    scene.crocodile.has_body_at(point)
      and point.distance_to(at) <= blow_radius
      and scene.act.set().is_in_the_open(point)
  }
}

pub spec fn is_under_the_blow(piece: Piece, blow: Vector?, set: Stage) -> Bool {
  blow is some(at) and piece.is_held() and piece.shows_within(blow_radius, at, set)
}

spec fn is_under_the_grab(piece: Piece, grab: Vector?, set: Stage) -> Bool {
  grab is some(at) and not piece.is_held() and piece.shows_within(snatching_distance, at, set)
}

pub spec fn hits_the_string(blow: Vector?, scene: Show) -> Bool {
  any piece in scene.sausages.pieces { is_under_the_blow(piece, blow, scene.act.set()) }
}

spec fn reaches_a_loose_piece(grab: Vector?, scene: Show) -> Bool {
  any piece in scene.sausages.pieces { is_under_the_grab(piece, grab, scene.act.set()) }
}
