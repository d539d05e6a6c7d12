// The first thing that a visitor reads.
import ../game
import ../rules/acts { Act }

pub view Playbill() {
  <header>
    <p class="kicker">"Today on the sands"</p>
    <h2>"The crocodile has the sausages again!"</h2>
  </header>
  <p class="blurb">
    "Help him get them offstage, past one slow policeman and six very loud children."
  </p>
  <div class="acts">
    for act in Act.all {
      <button
        class="plain ticket"
        class.suggested={game.scrapbook.next_to_try() == act}
        aria-label="Play act {act.numeral}: {act.title}"
        on.click={game.open(act)}
      >
        <small>"Play act {act.numeral} · {act.sausages} sausages"</small>
        <strong>{act.title}</strong>
        if game.scrapbook.best.get(act.name) is some(best) {
          stars = "★".repeat(best.stars(act)) + "☆".repeat(3 - best.stars(act))
          <small class="best">"{stars} {best.stolen} stolen, {best.laughs} laughs"</small>
        }
      </button>
    }
  </div>
  <ul class="lessons">
    <li><b>"Swoop"</b>" with the pointer, a finger or the arrow keys."</li>
    <li><b>"Tease"</b>" the policeman. Laughs open the stage door, but a gag pays once."</li>
    <li>
      <b>"Hide"</b>" behind scenery or down a trapdoor. Keep still there to reel in the string."
    </li>
    <li>
      <b>"Vanish"</b>" for one whole second, string and all, and every gag is fresh again."
    </li>
    <li>
      <b>"Bait"</b>" him with E or “Leave a link”, and be out of sight when he pockets it."
    </li>
    <li><b>"Watch"</b>" him: slip down one trapdoor, and he’ll guard the other."</li>
    <li class="upright-only"><b>"Turn"</b>" your screen sideways for a bigger booth."</li>
  </ul>
}
