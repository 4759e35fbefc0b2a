// The canvas, and the loop that plays and draws each frame.
import browser
import page
import ./chalk { Grip }
import ./controls
import ./foyer
import ./layout
import ./picture/answer
import ./picture/brush { Brush }
import ./picture/camera { Camera }
import ./picture/flames { wick_under }
import ./picture/picture
import ./picture/sketch { Sketch }
import ./picture/sprites { Sprites }
import ./play
import ./presses
import ./rules/vector { Vector }

// A hidden tab gets no frames, so a longer gap than this counts as this.
const longest_frame_ms = 100.0

pub view Stage() {
  <div class="stage">
    <canvas
      role="img"
      aria-label="The hall, seen from above"
      on.mount={await run(element)}
      on.pointerdown={press(event)}
      on.pointermove={move(event)}
      on.pointerup={lift(event)}
      on.pointercancel={cancel(event)}
    ></canvas>
    if controls.drag is some(drag) and drag.has_moved {
      <div
        class="stick"
        style.left="{drag.anchor.x}px"
        style.top="{drag.anchor.y}px"
        style.width="{2.0 * controls.stick_radius}px"
      ></div>
      <div class="stick knob" style.left="{drag.at.x}px" style.top="{drag.at.y}px"></div>
    }
  </div>
}

fn camera_for(width: F64, height: F64) -> Camera {
  layout.game_camera(play.scene.game.hall.level, width, height)
}

fn camera_of(event: PointerEvent) -> Camera { camera_for(event.width, event.height) }

fn place_of(event: PointerEvent) -> Vector {
  camera_of(event).place_at(Vector { x: event.x, y: event.y })
}

fn press(event: PointerEvent) {
  is_meant = not presses.is_too_soon(event)
  if not play.is_chalk_out {
    controls.begin_drag(event, may_guess: is_meant and presses.can_see_and_steer)
  } else if event.button == 0 {
    if is_meant { chalk.press(:pointer(event.id), place_of(event)) } else { chalk.hide_tip() }
  }
}

fn move(event: PointerEvent) {
  controls.move_drag(event)
  slack = controls.dead_zone / camera_of(event).pixels_per_tile
  chalk.move(:pointer(event.id), place_of(event), slack: slack)
}

fn lift(event: PointerEvent) {
  if controls.end_drag(event) { play.guess(wick_under(place_of(event), camera_of(event))) }
  lift_chalk(:pointer(event.id), camera_of(event))
}

fn cancel(event: PointerEvent) {
  _ = controls.end_drag(event)
  chalk.cancel(:pointer(event.id))
}

live can_chalk = play.is_chalk_out and play.can_steer

// A Space that was pressed for the chalk presses no button, even if the chalk has been put away.
var is_space_taken = false

pub fn press_space(event: KeyEvent) {
  if not event.repeat {
    @is_space_taken = @can_chalk
    if @can_chalk and play.hand is :chalk(tip) { chalk.press(:space, tip) }
  }

  if @is_space_taken or @can_chalk { event.prevent_default() }
}

pub fn release_space(event: KeyEvent) {
  if @is_space_taken or @can_chalk { event.prevent_default() }
  @is_space_taken = false
  box = page.rect("canvas") else panic("the stage is always there")
  lift_chalk(:space, camera_for(box.width, box.height))
}

fn lift_chalk(grip: Grip, camera: Camera) {
  tapped = chalk.lift(grip, play.scene.game.hall.level) else return
  chalk.tag(wick_under(tapped, camera), play.scene)
}

fn run(canvas: HTMLCanvasElement) {
  pen = canvas.get_context("2d", alpha: false) else return
  canvas.on_contextlost(_ => presses.note_blank_hall(true))
  canvas.on_contextrestored(_ => presses.note_blank_hall(false))
  sprites = Sprites()
  var last_frame = await Window.next_frame()
  loop {
    now = await Window.next_frame()
    seconds = min(now - last_frame, longest_frame_ms) / 1000.0
    last_frame = now

    (width, height) = (F64(canvas.client_width), F64(canvas.client_height))
    (pixel_ratio, clock) = (min(window.device_pixel_ratio, 2.0), now / 1000.0)
    if play.is_in_foyer {
      camera = layout.backdrop_camera(foyer.backdrop.game.hall.level, width, height)
      foyer.drift(seconds)
      picture.draw(Brush { pen, camera, pixel_ratio, clock }, foyer.backdrop, Sketch {}, sprites)
    } else {
      level = play.scene.game.hall.level
      camera = camera_for(width, height)
      play.advance(camera.direction_in_hall(controls.steering()), seconds)
      brush = Brush { pen, camera, pixel_ratio, clock }
      picture.draw(brush, play.scene, chalk.to_draw(level), sprites)
      if play.hand is :ring(place) { answer.draw_aim(brush, place) }
      if play.hand is :chalk(tip) {
        sketch.draw_corners(brush, level)
        if not chalk.is_tip_hidden { sketch.draw_tip(brush, tip) }
      }
    }
  }
}
