// Draws on the canvas in the hall's own measure, which is tiles.
import browser
import math { tau }
import ../rules/vector { Vector }
import ./camera { Camera }

pub data Brush {
  pen: CanvasRenderingContext2D,
  camera: Camera,
  // How many of the screen's own pixels there are to one of the page's.
  pixel_ratio: F64,
  // The time in seconds, for whatever flickers or pulses.
  clock: F64,
}

// Makes the canvas the size that the camera expects, and empties it.
pub fn Brush.clear(self) {
  (canvas, size) = (@pen.canvas, @camera.center * 2.0 * @pixel_ratio)
  (width, height) = (size.x.ceil().to_int_clamped(1, 8192), size.y.ceil().to_int_clamped(1, 8192))

  // Setting a canvas's size is slow, even if that leaves it the same.
  if canvas.width != width { canvas.width = width }
  if canvas.height != height { canvas.height = height }
  @pen.reset_transform()
  @pen.clear_rect(0, 0, width, height)
}

// What's drawn next covers what's there, as paint does.
pub fn Brush.use_paint(self) { @pen.global_composite_operation = :source_over }

// What's drawn next adds to what's there, as light does, and comes out the same in any order.
pub fn Brush.use_light(self) { @pen.global_composite_operation = :lighter }

// What's drawn next is placed on the floor, and turns with the hall.
pub fn Brush.on_floor(self) {
  corner = @camera.pixel_of(Vector {}) * @pixel_ratio
  across = @camera.direction_on_screen(Vector { x: 1.0 }) * (@camera.pixels_per_tile * @pixel_ratio)
  @pen.set_transform(across.x, across.y, -across.y, across.x, corner.x, corner.y)
}

// What's drawn next stands upright with its origin at `place`. `lean` tips its top to the right.
pub fn Brush.standing_at(
  self,
  place: Vector,
  size: F64 = 1.0,
  lean: F64 = 0.0,
  stretch: F64 = 1.0,
) {
  origin = @camera.pixel_of(place) * @pixel_ratio
  scale = @camera.pixels_per_tile * @pixel_ratio * size
  @pen.set_transform(scale, 0, -lean * scale, scale * stretch, origin.x, origin.y)
}

pub fn Brush.stroke_line(self, points: [Vector], color: Str, width: F64) {
  @pen.begin_path()
  for point in points { @pen.line_to(point.x, point.y) }
  @stroke(color, width)
}

pub fn Brush.stroke_circle(self, center: Vector, radius: F64, color: Str, width: F64) {
  @pen.begin_path()
  @pen.arc(center.x, center.y, radius, 0, tau)
  @stroke(color, width)
}

pub fn Brush.stroke(self, color: Str, width: F64) {
  @pen.stroke_style = color
  @pen.line_width = width
  @pen.stroke()
}

// A soft round light. `rgb` is three numbers, such as "255 200 120".
pub fn Brush.glow(self, center: Vector, radius: F64, rgb: Str, alpha: F64) {
  light = @pen.create_radial_gradient(center.x, center.y, 0, center.x, center.y, radius)
  light.add_color_stop(0, tint(rgb, alpha))
  light.add_color_stop(0.4, tint(rgb, alpha * 0.3))
  light.add_color_stop(1, tint(rgb, 0.0))
  @pen.fill_style = light
  @pen.fill_rect(center.x - radius, center.y - radius, 2.0 * radius, 2.0 * radius)
}

pub const night = "7 6 13"
pub const gold = "246 200 116"
pub const ember = "255 143 107"
pub const silver = "176 212 245"
pub const chalk_white = "255 250 240"
pub const chalk_green = "110 225 150"
pub const chalk_pink = "240 100 175"

pub fn tint(rgb: Str, alpha: F64) -> Text { "rgb({rgb} / {alpha.clamp(0.0, 1.0).to_fixed(3)})" }
