// Turns the pointer and the keyboard into the place where the player wants the crocodile.
import ./art/svg
import ./rules/vector { Vector }

// The crocodile rides above a finger, which would otherwise hide him.
const finger_lift = Vector(0.0, -70.0)

var pointer: Vector? = none

// These are kept by physical key, so that pressing Shift midway can't leave one stuck down.
var held_keys = Map<Text, Vector>()

table direction_of(code: Str) -> Vector? {
  "ArrowLeft" or "KeyA"  => Vector(-1.0, 0.0)
  "ArrowRight" or "KeyD" => Vector(1.0, 0.0)
  "ArrowUp" or "KeyW"    => Vector(0.0, -1.0)
  "ArrowDown" or "KeyS"  => Vector(0.0, 1.0)
  else                   => none
}

pub fn hand(crocodile: Vector) -> Vector? {
  if @held_keys.is_empty() { return @pointer }
  var heading = Vector {}
  for _, direction in @held_keys { heading += direction }
  crocodile + heading.with_length(66.0)
}

pub fn follow_pointer(event: PointerEvent) {
  if event.width == 0.0 { return }
  at = Vector(event.x, event.y) * (svg.width / event.width)
  @pointer = if event.touch { at + finger_lift } else { at }
}

// Returns false for a key that doesn't steer.
pub fn press(event: KeyEvent) -> Bool {
  @held_keys[event.code] = direction_of(event.code) else return false
  @pointer = none
  true
}

pub fn release(event: KeyEvent) { _ = @held_keys.swap_remove(event.code) }

pub fn let_go() {
  @held_keys = Map()
  @pointer = none
}
