// Turns the keys that are held, and the joystick, into a way to go.
import ./rules/vector { Vector }

// These are the keys' places, so W, A, S and D make a cross on any keyboard.
table direction_of(code: Str) -> Vector? {
  "ArrowLeft" or "KeyA"  => Vector { x: -1.0 }
  "ArrowRight" or "KeyD" => Vector { x: 1.0 }
  "ArrowUp" or "KeyW"    => Vector { y: -1.0 }
  "ArrowDown" or "KeyS"  => Vector { y: 1.0 }
  else                   => none
}

// A drag works like a joystick, from wherever it began. Steering toward the pointer would give
// away which flame is real. These are in pixels.
pub const stick_radius = 56.0
pub const dead_zone = 8.0

pub data Stick { anchor: Vector, at: Vector }

pub fn Stick.new(pixel: Vector) -> Stick { Stick { anchor: pixel, at: pixel } }

// The anchor is towed along behind a long drag, so that turning back takes effect at once.
pub fn Stick.move_to(edit self, pixel: Vector) {
  @at = pixel
  @anchor = @at + (@anchor - @at).limited_to(stick_radius)
}

pub fn Stick.is_at_rest(self) -> Bool { (@at - @anchor).length() < dead_zone }

fn Stick.pull(self) -> Vector {
  if @is_at_rest() { Vector {} } else { (@at - @anchor) / stick_radius }
}

var held_keys = Set<Text>()

// The way to go on the screen.
pub fn steering(stick: Stick?) -> Vector {
  var sum = stick?.pull() else Vector {}
  for code in @held_keys { sum += direction_of(code) else Vector {} }
  sum
}

// Returns false if the key doesn't steer.
pub fn hold_key(event: KeyEvent) -> Bool {
  if direction_of(event.code) is none or event.ctrl or event.meta or event.alt { return false }
  event.prevent_default()
  @held_keys.add(event.code)
  true
}

pub fn release_key(event: KeyEvent) { @held_keys.swap_remove(event.code) }
pub fn release_keys() { @held_keys = Set<Text>() }
