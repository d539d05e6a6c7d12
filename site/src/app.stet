import ./art/signs { Prompt }
import ./art/svg
import ./art/theater { Theater }
import ./controls
import ./game
import ./panels/playbill { Playbill }
import ./panels/scoreboard { Scoreboard }

fn press_key(event: KeyEvent) {
  if game.phase is not :waiting | :playing or event.ctrl or event.meta or event.alt { return }
  if controls.press(event) {
    event.prevent_default()
    game.take_hold()
  } else if event.key is "p" | "P" | "Escape" and not event.repeat {
    game.toggle_pause()
  }
}

view Page() {
  <main class="light" on.keydown={press_key(event)} on.keyup={controls.release(event)}>
    <h1 class="sr-only">"The Sausages Go Missing"</h1>
    <div class="beach">
      <svg
        class="picture"
        viewBox="0 0 {svg.width} {svg.height}"
        role="img"
        aria-label="The puppet booth"
        on.pointermove={controls.follow_pointer(event)}
        on.pointerdown={
          controls.follow_pointer(event)
          game.take_hold()
        }
      >
        <Theater show={game.current}/>
        if game.phase == :waiting {
          <Prompt at={game.current.crocodile.at} has_begun={game.current.ticks > 0}/>
        }
      </svg>
    </div>
    <aside>
      match game.phase {
        :playbill => <Playbill/>
        :waiting | :playing => <Scoreboard play={game.current}/>
      }
    </aside>
  </main>
}
