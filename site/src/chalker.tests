// Uses the chalk as a player does, and reads it back from the canvas. Places are in tiles.
import test_tabs { TestColor, css }
import ./rules/point { Point }
import ./rules/vector { Vector }
import ./visitor { Visitor }

pub type Place = (F64, F64)

pub fn point_of(place: Place) -> Point { Vector { x: place.0, y: place.1 }.to_point() }

// A phone is touched, and a wide screen has a mouse.
pub fn press_at(visitor: Visitor, place: Place) {
  pixel = visitor.pixel_of(point_of(place))
  if visitor.is_on_phone {
    visitor.tab.finger_down(css("canvas"), pixel.x, pixel.y)
  } else {
    visitor.tab.point_at(css("canvas"), pixel.x, pixel.y)
    visitor.tab.pointer_down()
  }
}

pub fn move_to(visitor: Visitor, place: Place) {
  pixel = visitor.pixel_of(point_of(place))
  if visitor.is_on_phone {
    visitor.tab.finger_move(css("canvas"), pixel.x, pixel.y)
  } else {
    visitor.tab.point_at(css("canvas"), pixel.x, pixel.y)
  }
}

pub fn let_go(visitor: Visitor) {
  if visitor.is_on_phone { visitor.tab.finger_up() } else { visitor.tab.pointer_up() }
}

pub fn drag(visitor: Visitor, from: Place, to: Place) {
  press_at(visitor, from)
  move_to(visitor, to)
  let_go(visitor)
}

pub fn tap(visitor: Visitor, place: Place) {
  press_at(visitor, place)
  let_go(visitor)
}

// Taps the body of the flame that stands here.
pub fn tap_flame(visitor: Visitor, place: Place) {
  tap(
    visitor,
    if visitor.is_on_phone { (place.0 + 0.1, place.1) } else { (place.0, place.1 - 0.1) },
  )
}

// The color at a place that's measured from a flame's wick, right and down on the screen.
pub fn color_beside(visitor: Visitor, wick: Point, x: F64, y: F64) -> TestColor {
  camera = visitor.camera()
  pixel = camera.pixel_of(Vector.of(wick)) + Vector { x, y } * camera.pixels_per_tile
  visitor.tab.color_at(css("canvas"), pixel.x, pixel.y)
}

// "Maybe" is a green triangle, and "not mine" is a pink cross. A neighboring flame may hide one
// corner, and a lantern's frame lies over the upper ends of a cross.
pub fn tag_seen(visitor: Visitor, wick: Point) -> Text? {
  triangle = [(-0.22, 0.14), (0.0, 0.14), (0.22, 0.14)]
  arm = if visitor.twin.game.hall.lamps().has(wick) { 0.11 } else { 0.18 }
  cross = [(-arm, -0.08 - arm), (arm, -0.08 - arm), (-0.18, 0.1), (0.18, 0.1)]
  if triangle.count(((x, y)) => is_green(color_beside(visitor, wick, x, y))) >= 2 { return "maybe" }
  if cross.count(((x, y)) => is_pink(color_beside(visitor, wick, x, y))) >= 3 { return "not mine" }
  none
}

pub fn is_green(color: TestColor) -> Bool { color.g > color.r + 20 and color.g > color.b + 20 }
pub fn is_pink(color: TestColor) -> Bool { color.r > color.b + 15 and color.b > color.g + 15 }

// Every tag that shows on a flame in the next frame, as in "maybe 3.58 1.31".
pub fn tags_seen(edit visitor: Visitor) -> List<Text> {
  visitor.hold([])
  flames = visitor.twin.flames().filter(flame => visitor.twin.game.hall.contains(flame.position))
  flames
    .filter_map(flame => {
      place = Vector.of(flame.position)
      "{try tag_seen(visitor, flame.position)} {place.x.to_fixed(2)} {place.y.to_fixed(2)}"
    })
    .sorted()
}

// These leave out the middle, where two diagonals cross.
pub fn colors_along(visitor: Visitor, from: Place, to: Place) -> List<TestColor> {
  (start, end) = (visitor.pixel_of(point_of(from)), visitor.pixel_of(point_of(to)))
  [0.15, 0.25, 0.35, 0.65, 0.75, 0.85].map(share => {
    pixel = start + (end - start) * share
    visitor.tab.color_at(css("canvas"), pixel.x, pixel.y)
  })
}

// The floor has little blue, even under a pool of light, and no flame covers most of a stretch.
pub fn sees_chalk(visitor: Visitor, from: Place, to: Place) -> Bool {
  colors_along(visitor, from, to).count(color => color.b > 75) >= 5
}

// Every side and diagonal of a tile that shows chalk in the next frame, as in "1,1-2,1". It leaves
// out the walls, which are as bright as chalk.
pub fn lines_seen(edit visitor: Visitor) -> List<Text> {
  visitor.hold([])
  level = visitor.twin.game.hall.level
  var seen = List<Text>()
  for x in 0..=level.columns {
    for y in 0..=level.rows {
      for (to_x, to_y) in [(x, y + 1), (x + 1, y - 1), (x + 1, y), (x + 1, y + 1)] {
        if to_x > level.columns or not (0 <= to_y <= level.rows) { continue }
        middle = Point { x: (x + to_x) * 5_000, y: (y + to_y) * 5_000 }
        if not visitor.twin.game.hall.contains(middle) { continue }
        if sees_chalk(visitor, (F64(x), F64(y)), (F64(to_x), F64(to_y))) {
          seen.push("{x},{y}-{to_x},{to_y}")
        }
      }
    }
  }

  seen
}
