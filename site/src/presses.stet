// What a press on the hall means. A finger or the mouse's main button makes one, and so does Space
// at the chalk's tip. While one is held, any other is ignored.
//
// - With the chalk away, a press is a joystick. Letting go is also a guess, if it never moved and
//   the player could see the hall and steer all through it. `play.guess` answers that.
// - With the chalk out, a press tags a flame if it never moved, and otherwise chalks a line.
// - A press that may be the second half of a double click can only steer.
import page
import ./chalk { Stroke }
import ./controls { Stick }
import ./layout
import ./picture/camera { Camera }
import ./picture/flames { wick_under }
import ./play
import ./rules/vector { Vector }

type Grip = pointer(Int) | space
type Tool = stick(Stick) | stroke(Stroke)
data Press { grip: Grip, tool: Tool, has_moved: Bool = false, may_guess: Bool = false }

var held: Press? = none

// The joystick and the half-drawn line, which only count once their press has moved.
live dragged = if @held is some(press) and press.has_moved { some(press.tool) } else { none }
pub live stick = if @dragged is some(:stick(it)) { some(it) } else { none }
pub live stroke = if @dragged is some(:stroke(it)) { some(it) } else { none }

pub fn pointer_down(event: PointerEvent) {
  if event.button != 0 { return }
  grip = Grip.pointer(event.id)
  if play.is_chalk_out {
    chalk.hide_tip()
    if not is_too_soon(event) {
      begin(Press { grip, tool: :stroke(Stroke(place_of(event))) })
    }
  } else {
    may_guess = @can_see_and_steer and not is_too_soon(event)
    begin(Press { grip, tool: :stick(Stick(pixel_of(event))), may_guess })
  }
}

fn begin(press: Press) {
  if @held is none { @held = press }
}

// A press has moved once it has left the dead zone. If the screen is turned, a stick keeps its
// place on the screen and a stroke on the floor, so the zone is put in tiles for a stroke.
pub fn pointer_move(event: PointerEvent) {
  if edit @held is some(press) and press.grip == :pointer(event.id) {
    match edit press.tool {
      :stick(it) => {
        it.move_to(pixel_of(event))
        if not it.is_at_rest() { press.has_moved = true }
      }
      :stroke(it) => {
        it.to = place_of(event)
        slack = controls.dead_zone / camera_of(event).pixels_per_tile
        if it.length() > slack { press.has_moved = true }
      }
    }
  }
}

pub fn pointer_up(event: PointerEvent) {
  press = end(:pointer(event.id)) else return
  match press.tool {
    :stick(_) => if press.may_guess and not press.has_moved {
      play.guess(wick_under(place_of(event), camera_of(event)))
    }
    :stroke(_) => leave_chalk(press, camera_of(event))
  }
}

pub fn pointer_cancel(event: PointerEvent) { _ = end(:pointer(event.id)) }

fn end(grip: Grip) -> Press? {
  if @held?.grip == grip { @held.take() } else { none }
}

fn leave_chalk(press: Press, camera: Camera) {
  :stroke(it) = press.tool else return
  if press.has_moved {
    chalk.toggle_line(it, play.scene.game.hall.level)
  } else {
    chalk.tag(wick_under(it.to, camera), play.scene)
  }
}

fn camera_for(width: F64, height: F64) -> Camera {
  layout.game_camera(play.scene.game.hall.level, width, height)
}

fn camera_of(event: PointerEvent) -> Camera { camera_for(event.width, event.height) }
fn pixel_of(event: PointerEvent) -> Vector { Vector { x: event.x, y: event.y } }
fn place_of(event: PointerEvent) -> Vector { camera_of(event).place_at(pixel_of(event)) }

live can_chalk = play.is_chalk_out and play.can_steer

// A Space that was pressed for the chalk presses no button, even if the chalk has been put away.
var is_space_taken = false

pub fn space_down(event: KeyEvent) {
  if not event.repeat {
    @is_space_taken = @can_chalk
    if @can_chalk and play.hand is :chalk(tip) {
      chalk.show_tip()
      begin(Press { grip: :space, tool: :stroke(Stroke(tip)) })
    }
  }

  if @is_space_taken or @can_chalk { event.prevent_default() }
}

// The keys never slip, so Space has no dead zone.
pub fn follow_tip(tip: Vector) {
  if edit @held is some(press) and press.grip == :space and edit press.tool is :stroke(it) {
    it.to = tip
    if it.length() > 0.0 { press.has_moved = true }
  }
}

pub fn space_up(event: KeyEvent) {
  if @is_space_taken or @can_chalk { event.prevent_default() }
  @is_space_taken = false
  press = end(:space) else return
  box = page.rect("canvas") else panic("the stage is always there")
  leave_chalk(press, camera_for(box.width, box.height))
}

const double_click_ms = 500.0

// The time of the last click or tap that brought the player back to the hall.
var clicked_back_at: F64? = none

// Call this for any click that might uncover the hall, once it has had its effect.
pub fn note_click(click: PointerEvent) {
  // Pressing a button by the keys is a click too, but with a count of 0.
  if click.click_count > 0 and not play.is_waiting { @clicked_back_at = click.time_stamp }
}

fn is_too_soon(event: PointerEvent) -> Bool {
  @clicked_back_at is some(time) and event.time_stamp - time <= double_click_ms
}

// The hall is blank while the browser resets its graphics.
var is_hall_blank = false

pub fn note_blank_hall(is_blank: Bool) { @is_hall_blank = is_blank }

live can_see_and_steer = play.can_steer and not @is_hall_blank

task rule_out_guess {
  run while not @can_see_and_steer

  if edit @held is some(press) { press.may_guess = false }
}

// Taking the chalk out or putting it away drops a press, which mustn't end as something else.
pub fn drop() { @held = none }

// A pause drops a stroke, but a stick steers on afterward.
pub fn drop_stroke() {
  if @held?.tool is some(:stroke(_)) { drop() }
}

// This is for whenever the page might not hear of a key or a pointer being let go.
pub fn let_go_of_everything() {
  controls.release_keys()
  drop()
}

task let_go_on_blur {
  loop {
    await Window.wait_for(["blur"])
    let_go_of_everything()
  }
}
