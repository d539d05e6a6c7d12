// How the act went, and where to go from here.
import ./scoreboard { Ledger }
import ../game
import ../rules/reviews { Review, Star }
import ../rules/show { Ending, Show }

table headline(ending: Ending, has_every_link: Bool) -> (Str, Str) {
  :escaped     | true  => ("Not a sausage left!", "The policeman is still looking behind him.")
  :escaped     | false => ("He got away!", "It’s not the whole string, but it’s supper.")
  :nicked      | _     => ("You’re nicked!", "Three bonks, and the long arm of the law has him.")
  :empty_jawed | _     => ("No supper tonight!", "The policeman is keeping the lot, as evidence.")
}

pub view Notices(play: Show) {
  :over(ending) = play.progress else return
  (title, story) = headline(ending, play.sausages.stolen == play.sausages.total)
  next = if ending == :escaped { play.act.next() } else { none }

  <header>
    <p class="kicker">"Act {play.act.numeral} · Curtain call"</p>
    <h2>{title}</h2>
  </header>
  <p class="blurb">{story}</p>
  <dl class="figures">
    <div><dt>"Sausages"</dt><Ledger string={play.sausages}/></div>
    <div><dt>"Laughs"</dt><dd class="laughs">"{play.comedy.laughs}"</dd></div>
    <div><dt>"Loudest moment"</dt><dd class="loudest">{game.film.title()}</dd></div>
  </dl>
  <ul class="stars">
    for star in Star.all {
      is_earned = Review.of(play).earns(star, play.act)
      <li class.earned={is_earned}>
        <span role="img" aria-label={if is_earned { "Earned" } else { "Not earned" }}>
          if is_earned { "★" } else { "☆" }
        </span>
        <b>{star.challenge(play.act)}</b>
      </li>
    }
  </ul>
  <button class="plain ticket suggested" autofocus on.click={game.open(next else play.act)}>
    <strong>
      if next is some(act) { "On to act {act.numeral}" } else { "Play it again" }
    </strong>
  </button>
  <div class="buttons">
    <button on.click={game.replay()}>"Watch the replay"</button>
    if next is not none {
      <button on.click={game.open(play.act)}>"Play it again"</button>
    }
    <button on.click={game.show_playbill()}>"Playbill"</button>
  </div>
}
