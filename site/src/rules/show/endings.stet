// The getaway, and the two ways to lose an act.
part of show

fn Show.check_progress(edit self) {
  proved require @progress is not :over(_)
  claim every piece in old @sausages.pieces { @sausages.has(piece) or piece.is_in_the_wings() }
  claim identical(self, Show { ..old self, sausages: @sausages, progress: @progress })
  claim @sausages.confiscated == old @sausages.confiscated
  claim if @sausages.stolen == old @sausages.stolen { identical(@sausages, old @sausages) }
  claim if old @progress == :leaving {
    (@progress is :over(_)) == (@sausages.held() == 0)
      and every piece in @sausages.pieces { not piece.is_in_the_wings() }
  } else {
    identical(@sausages, old @sausages) and (@progress != :leaving or @is_at_door())
  }

  if @progress == :leaving {
    @sausages.bank_offstage()
    if @sausages.held() == 0 { @progress = :over(:escaped) }
  } else if @bonks >= bonks_allowed {
    // The last bonk gets to play out before the curtain falls.
    if not @crocodile.is_dazed() { @progress = :over(:nicked) }
  } else if @sausages.pieces.is_empty() {
    @progress = :over(:empty_jawed)
  } else if @is_at_door() and @is_door_open() and @can_carry_off() {
    @progress = :leaving
  }
}

// He has to free a caught string first, since he couldn't ease off once he was leaving.
fn Show.can_carry_off(self) -> Bool { @sausages.held() > 0 and @sausages.snagged() is none }

pub fn Show.is_at_door(self) -> Bool { @crocodile.at.distance_to(stage.door) < 62.0 }
