// What the player is doing to steer.
import ./rules/vector { Vector }

// These are the keys' places, so W, A, S and D make a cross on any keyboard.
table direction_of(code: Str) -> Vector? {
  "ArrowLeft" or "KeyA"  => Vector { x: -1.0 }
  "ArrowRight" or "KeyD" => Vector { x: 1.0 }
  "ArrowUp" or "KeyW"    => Vector { y: -1.0 }
  "ArrowDown" or "KeyS"  => Vector { y: 1.0 }
  else                   => none
}

var held_keys = Set<Text>()

// The way to go on the screen.
pub fn steering() -> Vector {
  var sum = Vector {}
  for code in @held_keys { sum += direction_of(code) else Vector {} }
  sum
}

pub fn press(event: KeyEvent) {
  if direction_of(event.code) is none or event.ctrl or event.meta or event.alt { return }
  event.prevent_default()
  @held_keys.add(event.code)
}

pub fn release(event: KeyEvent) { @held_keys.swap_remove(event.code) }

// A key that's let go in another window is never reported.
task let_go_on_blur {
  loop {
    await Window.wait_for(["blur"])
    @held_keys = Set<Text>()
  }
}
