// What the player is told to do next.
import ./comedy { Gag }
import ./show { Show }

// These go from the most urgent to the least.
pub type Advice =
  | heave
  | fill_empty_jaws
  | give_slack
  | hide_to_freshen(Gag)
  | be_seen_then_hide(Gag)
  | fetch_lost_links
  | go_to_the_door
  | let_bait_be_pocketed
  | earn_laughs

pub fn Advice.of(play: Show) -> Advice {
  // With empty jaws, nothing else can save the act.
  claim if play.progress == :sneaking and play.sausages.held() == 0 { result == :fill_empty_jaws }

  // He's never sent to a door that won't let him out, or told to give up his last links.
  claim if result == :go_to_the_door {
    play.is_door_open() and play.sausages.held() > 0 and play.sausages.is_free()
  }

  claim if result == :let_bait_be_pocketed { play.sausages.held() > 0 }

  if play.progress != :sneaking { return :heave }
  if play.sausages.held() == 0 { return :fill_empty_jaws }
  if play.sausages.snagged() is not none { return :give_slack }
  if play.comedy.flop is some(flop) {
    if play.vanishing.is_possible() { return :hide_to_freshen(flop.gag) }
    return :be_seen_then_hide(flop.gag)
  }

  has_lost_links = play.sausages.pieces.any(piece => not piece.is_held() and not piece.is_bait())
  if has_lost_links { return :fetch_lost_links }
  if play.is_door_open() { return :go_to_the_door }
  if play.sausages.dropped() > 0 { :let_bait_be_pocketed } else { :earn_laughs }
}

pub fn Advice.words(self) -> Text {
  match self {
    :heave => "Heave! Every link has to clear the door."
    :fill_empty_jaws => "Touch a link to snatch it back. You can’t leave without one."
    :give_slack => "Snagged! Give it slack, or it will snap."
    :hide_to_freshen(gag) => "“{gag.title}” is spent. Hide for a second to freshen it."
    :be_seen_then_hide(gag) => "“{gag.title}” is spent. Show yourself, then hide again."
    :fetch_lost_links => "Touch the dropped sausages to snatch them back."
    :go_to_the_door => "The stage door is open! Leave now, or stay for more laughs."
    :let_bait_be_pocketed => "Your bait is down. Be out of sight when he pockets it."
    :earn_laughs => "Earn laughs to open the stage door, but don’t bump the policeman."
  }
}
