// Leaving a link for the policeman to find.
part of show

pub fn Show.can_leave_bait(self) -> Bool {
  @progress == :sneaking
    and not @crocodile.is_dazed()
    and @sausages.snagged() is none
    and @sausages.held() >= 2
}

// This comes between ticks, so everyone gets their first look at the bait on the next.
pub fn Show.leave_bait(edit self) {
  // Nobody is told of it.
  claim identical(self, Show { ..old self, sausages: @sausages })

  claim if old @progress == :sneaking
      and not old @crocodile.is_dazed()
      and old @sausages.is_free()
      and old @sausages.held() >= 2 {
    @sausages.held() == old @sausages.held() - 1
      and @sausages.dropped() == old @sausages.dropped() + 1
  } else {
    identical(self, old self)
  }

  if @can_leave_bait() { @sausages.leave_bait(@crocodile.jaws()) }
}
