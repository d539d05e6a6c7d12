import ./art/svg
import ./art/theater { Theater }
import ./controls
import ./game

fn press_key(event: KeyEvent) {
  if event.ctrl or event.meta or event.alt { return }
  if controls.press(event) {
    event.prevent_default()
    game.take_hold()
  } else if event.key is "p" | "P" | "Escape" and not event.repeat {
    if game.phase == :playing { game.pause() } else { game.take_hold() }
  }
}

view Page() {
  <main class="light" on.keydown={press_key(event)} on.keyup={controls.release(event)}>
    <div class="beach">
      <svg
        class="picture"
        viewBox="0 0 {svg.width} {svg.height}"
        role="img"
        aria-label="The puppet booth"
        on.pointermove={controls.follow_pointer(event)}
        on.pointerdown={
          controls.follow_pointer(event)
          game.take_hold()
        }
      >
        <Theater show={game.current}/>
      </svg>
    </div>
  </main>
}
