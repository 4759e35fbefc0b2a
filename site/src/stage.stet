// The canvas, and the loop that plays and draws each frame.
import browser
import ./controls
import ./foyer
import ./help
import ./picture/answer
import ./picture/brush { Brush }
import ./picture/camera { Camera }
import ./picture/picture
import ./picture/sprites { Sprites }
import ./play
import ./rules/vector { Vector }

// A hidden tab gets no frames, so a longer gap than this counts as this.
const longest_frame_ms = 100.0

pub view Stage() {
  <div class="stage">
    <canvas
      role="img"
      aria-label="The hall, seen from above"
      on.mount={await run(element)}
      on.pointerdown={if not play.is_chalk_out { controls.begin_drag(event) }}
      on.pointermove={controls.move_drag(event)}
      on.pointerup={if controls.end_drag(event) { guess_at(event) }}
      on.pointercancel={_ = controls.end_drag(event)}
    ></canvas>
    if controls.drag is some(drag) and drag.has_moved {
      <div
        class="stick"
        style.left="{drag.anchor.x}px"
        style.top="{drag.anchor.y}px"
        style.width="{2.0 * controls.stick_radius}px"
      ></div>
      <div class="stick knob" style.left="{drag.at.x}px" style.top="{drag.at.y}px"></div>
    }
  </div>
}

fn guess_at(event: PointerEvent) {
  camera = Camera.fitting(play.scene.game.hall.level, event.width, event.height)
  play.guess(camera.place_at(Vector {
    x: event.x,
    y: event.y + answer.flame_body * camera.pixels_per_tile,
  }))
}

fn run(canvas: HTMLCanvasElement) {
  pen = canvas.get_context("2d", alpha: false) else return
  sprites = Sprites()
  var last_frame = await Window.next_frame()
  loop {
    now = await Window.next_frame()
    seconds = min(now - last_frame, longest_frame_ms) / 1000.0
    last_frame = now

    (width, height) = (F64(canvas.client_width), F64(canvas.client_height))
    (pixel_ratio, clock) = (min(window.device_pixel_ratio, 2.0), now / 1000.0)
    if play.is_in_foyer {
      camera = Camera.filling(foyer.backdrop.game.hall.level, width, height)
      foyer.drift(seconds)
      picture.draw(Brush { pen, camera, pixel_ratio, clock }, foyer.backdrop, sprites)
    } else {
      camera = Camera.fitting(play.scene.game.hall.level, width, height)
      if not help.is_open {
        play.advance(camera.direction_in_hall(controls.steering()), seconds)
      }

      brush = Brush { pen, camera, pixel_ratio, clock }
      picture.draw(brush, play.scene, sprites)
      if play.hand is :ring(place) { answer.draw_aim(brush, place) }
    }
  }
}
