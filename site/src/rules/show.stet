// One act as it's being played, which moves on by a tick at a time. `Show.tick` puts the steps of a
// tick in order, and the parts in show/ carry them out.
import ./acts { Act }
import ./audience { Audience }
import ./comedy { Comedy, Gag }
import ./crocodile { Crocodile }
import ./cues { Cue, noise_after }
import ./policeman { Deed, Policeman }
import ./proofs/fair_play { hits_the_crocodile, hits_the_string, is_under_the_blow }
import ./sausages { Sausages }
import ./sight { Kind, Part, Seat, Stance, child_sees, policeman_sees }
import ./stage
import ./vanishing { Vanishing, count_after, is_in_sight }
import ./vector { Vector }

part show/bait, show/blows, show/endings, show/flying, show/laughs, show/looking

pub const ticks_per_second = 60
pub const bonks_allowed = 3
pub const blow_radius = 34.0

// A beat is long enough to notice, and it ends before the next shout could put him off.
claim ticks_per_second / 2 <= policeman.beat < audience.ticks_between_shouts

// It takes one second to vanish, and he guards a trapdoor for three.
claim vanishing.ticks_to_vanish == ticks_per_second
claim policeman.guard_ticks == 3 * ticks_per_second

// The children tire of a link after ten.
claim audience.ticks_to_tire == 10 * ticks_per_second

claim every act: Act { policeman.can_walk_to_every_trapdoor(act.set()) }

pub type Ending = escaped | nicked | empty_jawed
pub type Progress = sneaking | leaving | over(Ending)

pub type Show {
  pub readonly act: Act,
  pub readonly crocodile: Crocodile,
  pub readonly sausages: Sausages,
  pub readonly policeman: Policeman,
  pub readonly audience: Audience,
  pub readonly comedy: Comedy,
  pub readonly vanishing: Vanishing,
  pub readonly progress: Progress = :sneaking,
  pub readonly ticks: Int = 0,
  pub readonly bonks: Int = 0,
  // What happened on the latest tick.
  pub readonly cues: List<Cue> = [],
  pub readonly noise: Int = 0,
}
  claim @sausages.total == @act.sausages
  // What he's mulling over is the latest shout, and he has had it for as long as it's been said.
  claim if @policeman.heard is not none {
    identical(@policeman.heard, @audience.latest?.part)
      and @policeman.ticks_since_heard == @audience.ticks_since_shout
  }
  // Nothing is stolen while the door is shut, or by a crocodile who is still sneaking or was
  // caught.
  claim if @sausages.stolen > 0 { @progress is :leaving | :over(:escaped) }
  claim if @progress is :leaving | :over(:escaped) {
    @comedy.laughs >= @act.laughs and @bonks < bonks_allowed
  }
  claim if @progress == :over(:escaped) { @sausages.stolen > 0 }
  // An act is lost in just two ways.
  claim if @progress == :over(:nicked) { @bonks >= bonks_allowed }
  claim if @progress == :over(:empty_jawed) { @sausages.confiscated == @act.sausages }
  // While the player has no control, the string is never caught and he can't lose all of it.
  claim if @progress == :leaving { @sausages.is_free() and @sausages.has_supper() }

pub fn Show.new(act: Act) -> Show {
  // He can't vanish until he has been seen.
  claim result.vanishing.ticks_since_seen is none
  claim result.policeman.is_steady()

  crocodile = Crocodile(acts.opening_mark, act.set())
  Show {
    act,
    sausages: Sausages(act.sausages, crocodile.jaws()),
    crocodile,
    policeman: Policeman(Stance { x: 800.0, facing: :right }, act.pace),
    audience: Audience(),
    comedy: Comedy(),
    vanishing: Vanishing(),
  }
}

// What everyone looks at on the next tick: the thief has moved, and nobody has reacted yet. Claims
// and tests need this, since a blow can change a thing on the very tick that it's seen.
pub fn Show.next_scene(take self, hand: Vector?) -> Show {
  @cues.clear()
  @ticks += 1
  @move_thief(hand)
  self
}

// `hand` is where the player wants the crocodile to go. The claims follow the rules in README.md.
pub fn Show.tick(edit self, hand: Vector?) {
  spec scene = (old self).next_scene(hand)
  spec is_over = old @progress is :over(_)

  // Nothing changes once the curtain is down.
  claim if is_over { identical(self, Show { ..old self, cues: [] }) }

  // Rule 1. The policeman acts only on what he sees or what the audience has shouted.
  claim is_over or fair_play.he_only_reacts(old self, scene, self)
  claim is_over or fair_play.he_hears_every_shout(old self, self)
  claim is_over or fair_play.his_lead_was_seen_or_shouted(old self, scene, self)
  claim is_over or fair_play.he_turns_a_beat_late(old self, scene, self)
  claim is_over or fair_play.he_bonks_only_where_he_aimed(old self, scene, self)
  claim is_over or fair_play.he_cuts_only_where_he_aimed(old self, scene, self)
  claim is_over or fair_play.he_pockets_only_where_he_aimed(old self, scene, self)
  claim is_over or fair_play.he_leaves_other_pieces_alone(old self, scene, self)

  // His blow and his grab land just where he chose.
  claim before Show.land_blow(_, at) {
    last Policeman.react returned some(:strike(aim)) and identical(at, aim)
  }

  claim before Sausages.confiscate(_, at, _) {
    last Policeman.react returned some(:grab(aim)) and identical(at, aim)
  }

  // Rule 2. The policeman never gets stuck on guard.
  // This makes `he_never_gets_stuck_on_guard` apply at every moment of every act.
  claim if old @policeman.is_steady() { @policeman.is_steady() }

  // Nobody goes on sending him after a link that he can't get.
  claim if not is_over
      and @audience.new_shout() is some(shout)
      and shout.part.kind == :dropped_sausage {
    @act.set().is_in_the_open(shout.part.at) or shout.part.ticks_loose < 10 * ticks_per_second
  }

  // Rule 3. Children shout only about things visible from their seats.
  claim if not is_over and @audience.ticks_since_shout == 0 {
    @audience.latest is some(shout)
      and scene.really_has(shout.part)
      and child_sees(shout.seat, shout.part.at, @act.set(), old @policeman.stance.x)
      and shout.hint.is_true_of(shout.part.at, @act.set(), old @policeman.stance)
  } else {
    identical(@audience.latest, old @audience.latest)
  }

  // The same goes for what they point at.
  claim if not is_over {
    @audience.points_at(scene.parts(), @act.set(), old @policeman.stance.x)
  }

  // Rule 4. When the string breaks, its pieces add up to the original number of sausages.
  // The sum itself is a claim on Sausages. He starts to leave only at the door, and nothing is
  // stolen before then.
  claim if old @progress != :leaving {
    @sausages.stolen == old @sausages.stolen and (@progress != :leaving or @is_at_door())
  }

  // Every piece that has cleared the door counts, even one that was knocked loose as it went.
  claim if old @progress == :leaving {
    every piece in @sausages.pieces { not piece.is_in_the_wings() }
  }

  // The curtain waits for every link that he's holding.
  claim if old @progress == :leaving { (@progress is :over(_)) == (@sausages.held() == 0) }

  // Rule 5. No gag pays twice without a vanishing, which takes a whole second out of sight.
  // A vanishing makes them all fresh first.
  claim if not is_over and @vanishing.ticks_since_seen == ticks_per_second {
    @comedy.pays_once(old @comedy.laughs, [])
  } else {
    @comedy.pays_once(old @comedy.laughs, old @comedy.spent)
  }

  // The count toward a vanishing goes by what everyone is looking at.
  claim if not is_over {
    @vanishing.ticks_since_seen == count_after(
      old @vanishing.ticks_since_seen,
      is_in_sight(scene.parts(), @act.set(), old @policeman.stance),
    )
  }

  // There's no near miss without a risk, so nothing is funny while he's safe from a bonk.
  claim if old @progress != :sneaking or not @crocodile.can_be_bonked() {
    @comedy.laughs == old @comedy.laughs
  }

  @cues.clear()
  if @progress is :over(_) { return }

  @ticks += 1
  @move_thief(hand)
  prove identical(self, scene)
  parts = @parts()

  // A vanishing comes before any gag on the same tick.
  @try_to_vanish(parts)
  if @let_everyone_look(parts) is some(deed) { @carry_out(deed) }
  if @comedy.spot_gag(@crocodile.at, @policeman.stance, @act.set()) is some(gag) { @play_gag(gag) }
  @noise = noise_after(@noise, @cues)
  @check_progress()
}
