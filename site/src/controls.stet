// What the player is doing to steer.
import ./chalk
import ./rules/vector { Vector }

// These are the keys' places, so W, A, S and D make a cross on any keyboard.
table direction_of(code: Str) -> Vector? {
  "ArrowLeft" or "KeyA"  => Vector { x: -1.0 }
  "ArrowRight" or "KeyD" => Vector { x: 1.0 }
  "ArrowUp" or "KeyW"    => Vector { y: -1.0 }
  "ArrowDown" or "KeyS"  => Vector { y: 1.0 }
  else                   => none
}

// A drag works like a joystick, from wherever it began. Steering toward the pointer would give
// away which flame is real. These are in pixels.
pub const stick_radius = 56.0
pub const dead_zone = 8.0

pub data Drag { pointer: Int, anchor: Vector, at: Vector, may_guess: Bool, has_moved: Bool = false }

var held_keys = Set<Text>()
pub var drag: Drag? = none

// The way to go on the screen.
pub fn steering() -> Vector {
  var sum = @drag.map(pull_of) else Vector {}
  for code in @held_keys { sum += direction_of(code) else Vector {} }
  sum
}

fn pull_of(held: Drag) -> Vector {
  pull = held.at - held.anchor
  if pull.length() < dead_zone { Vector {} } else { pull / stick_radius }
}

pub fn begin_drag(event: PointerEvent, may_guess: Bool) {
  if @drag is not none or event.button != 0 { return }
  at = Vector { x: event.x, y: event.y }
  @drag = Drag { pointer: event.id, anchor: at, at, may_guess }
}

pub fn move_drag(event: PointerEvent) {
  if edit @drag is some(held) and held.pointer == event.id {
    held.at = Vector { x: event.x, y: event.y }
    if (held.at - held.anchor).length() >= dead_zone { held.has_moved = true }

    // The anchor is towed along behind a long drag, so that turning back takes effect at once.
    held.anchor = held.at + (held.anchor - held.at).limited_to(stick_radius)
  }
}

pub fn rule_out_guess() {
  if edit @drag is some(held) { held.may_guess = false }
}

// Returns true if that makes a guess, which only a pointer that never moved can.
pub fn end_drag(event: PointerEvent) -> Bool {
  held = copy @drag else return false
  if held.pointer != event.id { return false }
  @drag = none
  held.may_guess and not held.has_moved
}

pub fn press(event: KeyEvent) {
  // A Mac doesn't report a key that's let go while Command is held.
  if event.meta { let_go() }
  if direction_of(event.code) is none or event.ctrl or event.meta or event.alt { return }
  event.prevent_default()
  @held_keys.add(event.code)
  if not event.repeat { chalk.show_tip() }
}

pub fn release(event: KeyEvent) { @held_keys.swap_remove(event.code) }

pub fn drop_drag() {
  @drag = none
  chalk.drop_stroke()
}

pub fn let_go() {
  @held_keys = Set<Text>()
  drop_drag()
}

// A key that's let go in another window is never reported.
task let_go_on_blur {
  loop {
    await Window.wait_for(["blur"])
    let_go()
  }
}
