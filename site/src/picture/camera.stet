// Fits a hall on the canvas, either way up. layout.stet decides which way that is.
import ../rules/level { Level }
import ../rules/vector { Vector }

// The tiles of darkness that are left around the walls.
const margin = 0.55

pub data Camera {
  // The middle of the canvas, in pixels.
  center: Vector = Vector {},
  // The hall's width and depth, in tiles.
  size: Vector = Vector {},
  pixels_per_tile: F64 = 1.0,
  // The hall has had a quarter turn, so that its entrance is below.
  is_turned: Bool = false,
}

pub fn Camera.fitting(level: Level, width: F64, height: F64, is_turned: Bool) -> Camera {
  size = level.size()
  (along, across) = if is_turned { (height, width) } else { (width, height) }
  long_side = along / (size.x + 2.0 * margin)
  short_side = across / (size.y + 2.0 * margin)
  Camera {
    center: Vector { x: width, y: height } / 2.0,
    size,
    pixels_per_tile: max(min(long_side, short_side), 1.0),
    is_turned,
  }
}

// Close enough that the floor fills the canvas, and the walls are out of sight.
pub fn Camera.filling(level: Level, width: F64, height: F64, is_turned: Bool) -> Camera {
  camera = Camera.fitting(level, width, height, is_turned)
  (along, across) = if is_turned { (height, width) } else { (width, height) }
  cover = max(along / camera.size.x, across / camera.size.y)
  Camera { ..camera, pixels_per_tile: max(cover * 1.03, 1.0) }
}

pub fn Camera.direction_on_screen(self, direction: Vector) -> Vector {
  if @is_turned { Vector { x: direction.y, y: -direction.x } } else { direction }
}

pub fn Camera.direction_in_hall(self, direction: Vector) -> Vector {
  if @is_turned { Vector { x: -direction.y, y: direction.x } } else { direction }
}

pub fn Camera.pixel_of(self, place: Vector) -> Vector {
  @center + @direction_on_screen(place - @size / 2.0) * @pixels_per_tile
}

pub fn Camera.place_at(self, pixel: Vector) -> Vector {
  @size / 2.0 + @direction_in_hall(pixel - @center) / @pixels_per_tile
}

test "the whole hall is on the canvas, whichever way up that is" (level: Level) {
  (width, height) = each((1280.0, 600.0), (390.0, 700.0), (500.0, 500.0))
  camera = Camera.fitting(level, width, height, is_turned: each(false, true))
  corner = each(Vector {}, camera.size)
  pixel = camera.pixel_of(corner)
  expect 0.0 < pixel.x < width and 0.0 < pixel.y < height
  expect (camera.place_at(pixel) - corner).length() < 0.000001
}

test "in a hall that's turned, up leads away from the entrance" {
  camera = Camera.fitting(:vestibule, 390.0, 700.0, is_turned: true)
  expect camera.direction_in_hall(Vector { y: -1.0 }) == Vector { x: 1.0 }
}

// The page tests find things on the canvas by this camera, so its answers are worked out by hand.
test "a hall that's turned is never flipped" {
  (wide, tall) = (
    Camera.fitting(:vestibule, 910.0, 700.0, is_turned: false),
    Camera.fitting(:vestibule, 700.0, 910.0, is_turned: true),
  )
  place = Vector { x: 1.0, y: 2.0 }
  expect (wide.pixel_of(place) - Vector { x: 155.0, y: 300.0 }).length() < 0.000001
  expect (tall.pixel_of(place) - Vector { x: 300.0, y: 755.0 }).length() < 0.000001
}
