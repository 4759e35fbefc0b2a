// How the window is shared out, and which way the hall lies in its share. The sizes that this
// depends on are all in layout.css.
import page
import ./picture/camera { Camera }
import ./rules/level { Level }

// A hall is given a quarter turn, with the entrance below, if its room is taller than it's wide.
fn turns_hall(width: F64, height: F64) -> Bool { height.round() > width.round() }

// A game's room is what the header and the dashboard leave. The ending's words take more from the
// canvas than the dashboard does, but the room stays the same, so the plan lies as the hall did.
pub fn game_camera(level: Level, width: F64, height: F64) -> Camera {
  room = page.rect(".room-in-play") else panic("the frame is always there")
  Camera.fitting(level, width, height, is_turned: turns_hall(room.width, room.height))
}

// The hall behind the foyer has the whole canvas for its room.
pub fn backdrop_camera(level: Level, width: F64, height: F64) -> Camera {
  Camera.filling(level, width, height, is_turned: turns_hall(width, height))
}

// `children` are a header, the stage, and then the dashboard or the ending as a footer.
pub view Frame(children: view(), ...main) {
  <main class="dark" ...>
    <div class="room-in-play"></div>
    children()
  </main>
}
