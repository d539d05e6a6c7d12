// What comes of the policeman's deeds, from a whistle to a bonk.
part of show

fn Show.carry_out(edit self, deed: Deed) {
  claim @progress == old @progress and (@is_at_risk() or @comedy.laughs == old @comedy.laughs)
  claim @comedy.pays_once(old @comedy.laughs, old @comedy.spent)
  claim identical(@vanishing, old @vanishing)

  match deed {
    :whistle => @cues.push(:whistle)
    :strike(at) => @land_blow(at)
    :grab(at) => if @sausages.confiscate(at, @act.set()) is some(evidence) {
      @cues.push(:pocket)
      if comedy.earns_wrong_way(evidence, @vanishing) { @play_gag(:wrong_way) }
    }
    :give_up => if comedy.earns_too_late(@crocodile.at, @policeman.shoulder(), @act.set()) {
      @play_gag(:too_late)
    }
  }
}

// The truncheon can't hurt a crocodile or a string that has got behind a flat.
fn Show.land_blow(edit self, at: Vector) {
  claim if @bonks != old @bonks { @sausages.leaves_dropped_links(old @sausages.pieces) }
  claim if not hits_the_crocodile(at, old self) {
    @bonks == old @bonks
      and identical(@crocodile, old @crocodile)
      and (identical(@sausages, old @sausages) or hits_the_string(at, old self))
      and every piece in old @sausages.pieces {
        @sausages.has(piece) or is_under_the_blow(piece, at, @act.set())
      }
  }

  is_hit = @crocodile.parts().any(
    part => part.kind == :crocodile
      and part.at.distance_to(at) <= blow_radius
      and @act.set().is_in_the_open(part.at)
  )
  if is_hit and @is_at_risk() {
    @bonk()
  } else if @sausages.string_exposed_near(at, blow_radius, @act.set()) is some(string)
      and @can_break(string) {
    @sausages.break_at(string, at)
    @cues.push(:snap)
  } else {
    @cues.push(:swish)
    if comedy.earns_whiff(at, @parts()) { @play_gag(:whiff) }
  }
}

// A lone sausage would be knocked out of his jaws, and once he's leaving he can't go back for it.
fn Show.can_break(self, string: Int) -> Bool {
  @progress != :leaving or @sausages.pieces[string].links() > 1
}

fn Show.is_at_risk(self) -> Bool { @progress == :sneaking and @crocodile.can_be_bonked() }

fn Show.bonk(edit self) {
  claim @sausages.leaves_dropped_links(old @sausages.pieces)

  if not @is_at_risk() { return }
  @bonks += 1
  @crocodile.bonk(@policeman.stance.x)
  @sausages.drop_string(fling: @crocodile.velocity * 0.7)
  @cues.push(:bonk)
}
