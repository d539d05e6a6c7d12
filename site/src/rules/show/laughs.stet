// Paying for a gag, which opens the door in the end. comedy.stet says what earns each one.
part of show

// It isn't a near miss while the crocodile can't be hit.
fn Show.play_gag(edit self, gag: Gag) {
  claim identical(self, Show { ..old self, comedy: @comedy, cues: @cues })
  claim @is_at_risk() or identical(self, old self)
  claim @comedy.pays_once(old @comedy.laughs, old @comedy.spent)

  if not @is_at_risk() { return }
  before = @comedy.laughs
  @comedy.land(gag, @crocodile.at)
  if @comedy.laughs > before { @cues.push(:laugh(gag, @comedy.laughs - before)) }
  if before < @act.laughs and @is_door_open() { @cues.push(:unlock) }
}

// No puppet leaves the stage until he has had his laughs.
pub fn Show.is_door_open(self) -> Bool { @comedy.laughs >= @act.laughs }
