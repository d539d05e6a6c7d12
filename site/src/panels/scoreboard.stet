// How the act is going, while it's being played.
import ../game
import ../rules/advice { Advice }
import ../rules/comedy { Gag }
import ../rules/sausages { Sausages }
import ../rules/show { Show, bonks_allowed }
import ../rules/vanishing { ticks_to_vanish }

pub view Scoreboard(play: Show) {
  <header class="act">
    <p class="kicker">"Act {play.act.numeral}"</p>
    <h2>{play.act.title}</h2>
  </header>
  <p class="advice" role="status">{Advice.of(play).words()}</p>
  <dl class="figures">
    <div>
      <dt>"Laughs"</dt>
      <dd class="laughs">"{play.comedy.laughs} of {play.act.laughs}"</dd>
      <dd class="below">
        <progress aria-label="Laughs" max={play.act.laughs} value={play.comedy.laughs}></progress>
      </dd>
    </div>
    <div>
      <dt>"Vanishing"</dt><VanishingMeter ticks_since_seen={play.vanishing.ticks_since_seen}/>
    </div>
    <div><dt>"Sausages"</dt><Ledger string={play.sausages}/></div>
    <div><dt>"Bonks"</dt><dd class="bonks">"{play.bonks} of {bonks_allowed}"</dd></div>
    <div>
      <dt>"Seen by"</dt>
      <dd class="watchers">{play.audience.watchers().with_noun("child", "children")}</dd>
    </div>
  </dl>
  <ul class="gags" class.brief={game.phase == :playing} aria-label="Ways to get a laugh">
    for gag in Gag.all {
      is_spent = play.comedy.is_spent(gag)
      <li class.landed={play.comedy.ringing?.gag == gag} class.spent={is_spent}>
        <b>{gag.title}</b>
        <small>{gag.recipe}</small>
        <span class="worth">
          if is_spent { "spent" } else { "+{gag.fresh}" }
        </span>
      </li>
    }
  </ul>
  <div class="buttons controls">
    <BaitButton/>
    <button on.click={game.toggle_pause()}>
      if game.phase == :playing { "Pause" } else { "Play" }
    </button>
    <button on.click={game.open(play.act)}>"Restart"</button>
    <button on.click={game.show_playbill()}>"Playbill"</button>
  </div>
}

// A second finger's tap never becomes a click, so a pointer works this as it goes down. A click
// with no count is the keyboard's. It's never really disabled, since that would drop the focus.
view BaitButton() {
  <button
    class="leave-bait"
    aria-disabled={not game.can_leave_bait}
    aria-keyshortcuts="E"
    on.pointerdown={if event.button == 0 { game.leave_bait() }}
    on.click={if event.click_count == 0 { game.leave_bait() }}
    on.keydown.enter={if event.repeat { event.prevent_default() }}
  >
    "Leave a link"
    <kbd aria-hidden="true">"E"</kbd>
  </button>
}

view VanishingMeter(ticks_since_seen: Int?) {
  <dd class="cover">
    match ticks_since_seen {
      none => "Not seen yet"
      some(0) => "In sight"
      some(ticks) if ticks < ticks_to_vanish => "Out of sight…"
      some(_) => "Vanished!"
    }
  </dd>
  <dd class="below">
    <progress
      class="second"
      aria-label="Vanishing"
      max={ticks_to_vanish}
      value={min(ticks_since_seen else 0, ticks_to_vanish)}
    ></progress>
  </dd>
}

// Accounts for every sausage, in words and with a pip for each.
pub view Ledger(string: Sausages) {
  live counts = [
    (string.stolen, Fate.stolen),
    (string.held(), Fate.held),
    (string.dropped(), Fate.dropped),
    (string.confiscated, Fate.confiscated),
  ].filter(((count, _)) => count > 0)

  <dd>"{string.total} in all"</dd>
  <dd class="below pips" aria-hidden="true">
    for (count, fate) in @counts key fate {
      for i in 0..count key i { <i class="pip {fate.name}"></i> }
    }
  </dd>
  <dd class="below ledger">{@counts.map(((count, fate)) => "{count} {fate.name}").join(" + ")}</dd>
}

type Fate = stolen | held | dropped | confiscated
