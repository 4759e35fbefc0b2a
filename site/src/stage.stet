// The canvas, and the loop that plays and draws each frame.
import browser
import ./chalk
import ./controls
import ./foyer
import ./layout
import ./picture/answer
import ./picture/brush { Brush }
import ./picture/picture
import ./picture/sketch { Sketch }
import ./picture/sprites { Sprites }
import ./play
import ./presses

// A hidden tab gets no frames, so a longer gap than this counts as this.
const longest_frame_ms = 100.0

pub view Stage() {
  <div class="stage">
    <canvas
      role="img"
      aria-label="The hall, seen from above"
      on.mount={await run(element)}
      on.pointerdown={presses.pointer_down(event)}
      on.pointermove={presses.pointer_move(event)}
      on.pointerup={presses.pointer_up(event)}
      on.pointercancel={presses.pointer_cancel(event)}
    ></canvas>
    if presses.stick is some(stick) {
      <div
        class="stick"
        style.left="{stick.anchor.x}px"
        style.top="{stick.anchor.y}px"
        style.width="{2.0 * controls.stick_radius}px"
      ></div>
      <div class="stick knob" style.left="{stick.at.x}px" style.top="{stick.at.y}px"></div>
    }
  </div>
}

fn run(canvas: HTMLCanvasElement) {
  pen = canvas.get_context("2d", alpha: false) else return
  canvas.on_contextlost(_ => presses.note_blank_hall(true))
  canvas.on_contextrestored(_ => presses.note_blank_hall(false))
  sprites = Sprites()
  var last_frame = await Window.next_frame()
  loop {
    now = await Window.next_frame()
    seconds = min(now - last_frame, longest_frame_ms) / 1000.0
    last_frame = now

    (width, height) = (F64(canvas.client_width), F64(canvas.client_height))
    (pixel_ratio, clock) = (min(window.device_pixel_ratio, 2.0), now / 1000.0)
    if play.is_in_foyer {
      camera = layout.backdrop_camera(foyer.backdrop.game.hall.level, width, height)
      foyer.drift(seconds)
      picture.draw(Brush { pen, camera, pixel_ratio, clock }, foyer.backdrop, Sketch {}, sprites)
    } else {
      level = play.scene.game.hall.level
      camera = layout.game_camera(level, width, height)
      play.advance(camera.direction_in_hall(controls.steering(presses.stick)), seconds)
      brush = Brush { pen, camera, pixel_ratio, clock }
      picture.draw(brush, play.scene, chalk.to_draw(presses.stroke, level), sprites)
      if play.hand is :ring(place) { answer.draw_aim(brush, place) }
      if play.hand is :chalk(tip) {
        sketch.draw_corners(brush, level)
        if not chalk.is_tip_hidden { sketch.draw_tip(brush, tip) }
      }
    }
  }
}
