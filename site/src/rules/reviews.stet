// The stars that a performance earns, and the best that each act has had.
import json { Json }
import ./acts { Act }
import ./show { Show }

pub data Review { stolen: Int, laughs: Int }
pub Review is Json

pub fn Review.of(play: Show) -> Review {
  // The curtain call counts out no link that's still in the booth, or in the policeman's pocket.
  claim result.stolen
    == play.act.sausages
      - play.sausages.held()
      - play.sausages.dropped()
      - play.sausages.confiscated

  Review { stolen: play.sausages.stolen, laughs: play.comedy.laughs }
}

pub type Star = getaway | whole_string | uproar

pub fn Star.challenge(self, act: Act) -> Text {
  match self {
    :getaway => "Get away with some supper"
    :whole_string => "Get away with all {act.sausages} links"
    :uproar => "Get away with {act.laughs * 2} laughs"
  }
}

pub fn Review.earns(self, star: Star, act: Act) -> Bool {
  claim if @stolen == 0 { not result }

  match star {
    :getaway => @stolen > 0
    :whole_string => @stolen == act.sausages
    :uproar => @stolen > 0 and @laughs >= act.laughs * 2
  }
}

pub fn Review.stars(self, act: Act) -> Int { Star.all.count(star => @earns(star, act)) }

// The keys are the acts' names.
pub data Scrapbook { best: Map<Text, Review> = Map() }
pub Scrapbook is Json

// Keeps a getaway if it beats the last on stars, then on links, and then on laughs.
pub fn Scrapbook.paste_in(edit self, act: Act, review: Review) {
  if review.stolen == 0 { return }
  if @best.get(act.name) is some(best) and rank(best, act) >= rank(review, act) { return }
  @best[act.name] = review
}

fn rank(review: Review, act: Act) -> (Int, Int, Int) {
  (review.stars(act), review.stolen, review.laughs)
}

pub fn Scrapbook.next_to_try(self) -> Act? { Act.all.first_where(act => not @best.has(act.name)) }
