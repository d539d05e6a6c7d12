// The crocodile's move, and what it does to his string.
part of show

fn Show.move_thief(edit self, hand: Vector?) {
  claim identical(@policeman, old @policeman) and identical(@audience, old @audience)
  claim @act == old @act and @progress == old @progress and @comedy.laughs == old @comedy.laughs
  claim identical(@comedy.spent, old @comedy.spent) and identical(@vanishing, old @vanishing)
  claim @sausages.stolen == old @sausages.stolen
    and @sausages.confiscated == old @sausages.confiscated

  set = @act.set()
  start = copy @crocodile.at
  @crocodile.ticks_since_bonk += 1
  if @progress == :leaving { @crocodile.haul(set) } else { @crocodile.swoop(hand, set) }
  @comedy.pass_time(start.distance_to(@crocodile.at))
  if sight.policeman_covers(@policeman.stance.x, @crocodile.at)
      and set.is_in_the_open(@crocodile.at) {
    @bonk()
  }

  @sausages.move_clear(@crocodile.jaws())
  if not @crocodile.is_dazed() and @sausages.snatch(@crocodile.jaws()) {
    @cues.push(:chomp)

    // None of the new piece has been reeled in yet.
    @crocodile.gathered = 0.0
  }

  @crocodile.gather(set, @sausages.snagged() is not none)
  @sausages.swing(@crocodile.jaws(), set, gathered: @crocodile.gathered)
  @fight_hooks()
}

// Nothing new catches once he's leaving, since the player could no longer ease off.
fn Show.fight_hooks(edit self) {
  pull = @sausages.pull_back(@crocodile.jaws())
  @crocodile.at += pull

  // A slack string that swings against him isn't his doing.
  is_tugging = pull.length() > 1.5 and pull.dot(@crocodile.velocity) < 0.0
  if @sausages.wear_snag(is_tugging) { @cues.push(:snap) }
  if @progress == :sneaking and @sausages.catch_on(@act.set().hooks) { @cues.push(:snag) }
}
