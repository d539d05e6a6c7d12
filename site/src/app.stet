import ./art/curtain { ReplayBanner }
import ./art/signs { Prompt }
import ./art/svg
import ./art/theater { Theater }
import ./controls
import ./game
import ./panels/notices { Notices }
import ./panels/playbill { Playbill }
import ./panels/scoreboard { Scoreboard }

fn press_key(event: KeyEvent) {
  if game.phase is not :waiting | :playing or event.ctrl or event.meta or event.alt { return }
  if controls.press(event) {
    event.prevent_default()
    if not event.repeat { game.take_hold() }
  } else if event.key is "p" | "P" | "Escape" and not event.repeat {
    game.toggle_pause()
  } else if event.code == "KeyE" and not event.repeat {
    game.leave_bait()
  }
}

view Page() {
  <main class="light" on.keydown={press_key(event)} on.keyup={controls.release(event)}>
    <h1 class="sr-only">"The Sausages Go Missing"</h1>
    <div id="beach" class="beach"><Picture/></div>
    <aside>
      match game.phase {
        :playbill => <Playbill/>
        :waiting | :playing => <Scoreboard play={game.current}/>
        :curtain_call => <Notices play={game.current}/>
      }
      <label class="sound">
        <input
          type="checkbox"
          role="switch"
          checked={not game.is_muted}
          on.change={game.set_muted(not checked)}
        />
        "Sound"
      </label>
    </aside>
  </main>
}

view Picture() {
  <svg
    class="picture"
    viewBox="0 0 {svg.width} {svg.height}"
    role="img"
    aria-label="The puppet booth"
    on.pointermove={controls.follow_pointer(event)}
    on.pointerdown={
      controls.follow_pointer(event)
      game.take_hold()
    }
  >
    is_bowing = game.phase == :curtain_call and not game.is_replaying
    <Theater show={game.on_stage} call={if is_bowing { game.call } else { none }}/>
    if game.phase == :waiting {
      <Prompt at={game.current.crocodile.at} has_begun={game.current.ticks > 0}/>
    }
    if game.is_replaying {
      <ReplayBanner
        title={game.film.title()}
        share_played={F64(game.call.frame) / F64(game.film.clip.size)}
      />
    }
  </svg>
}
