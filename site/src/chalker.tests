// Uses the chalk as a player does, and reads its tags and lines back from the canvas.
import test_tabs { TestColor }
import ./rules/point { Point }
import ./rules/vector { Vector }
import ./visitor { Visitor, at }

// These two take the chalk out, and put it away again.
pub fn tag_flames(visitor: Visitor, wicks: [Point]) {
  visitor.tab.press("c")
  for wick in wicks { visitor.tap_flame(wick) }
  visitor.tab.press("c")
}

pub fn chalk_lines(visitor: Visitor, lines: [(Point, Point)]) {
  visitor.tab.press("c")
  for (from, to) in lines { visitor.drag(from, to) }
  visitor.tab.press("c")
}

// "Maybe" is a green triangle, and "not mine" is a pink cross. A neighboring flame may hide one
// corner, and a lantern's frame lies over the upper ends of a cross.
pub fn tag_seen(visitor: Visitor, wick: Point) -> Text? {
  triangle = [(-0.22, 0.14), (0.0, 0.14), (0.22, 0.14)]
  arm = if visitor.twin.game.hall.lamps().has(wick) { 0.11 } else { 0.18 }
  cross = [(-arm, -0.08 - arm), (arm, -0.08 - arm), (-0.18, 0.1), (0.18, 0.1)]
  if triangle.count(((x, y)) => is_green(visitor.color_beside(wick, x, y))) >= 2 { return "maybe" }
  if cross.count(((x, y)) => is_pink(visitor.color_beside(wick, x, y))) >= 3 { return "not mine" }
  none
}

pub fn is_green(color: TestColor) -> Bool { color.g > color.r + 20 and color.g > color.b + 20 }
pub fn is_pink(color: TestColor) -> Bool { color.r > color.b + 15 and color.b > color.g + 15 }

// Every tag that shows on a flame in the next frame, as in "maybe 3.58 1.31".
pub fn tags_seen(edit visitor: Visitor) -> List<Text> {
  visitor.hold([])
  visitor.flames_inside()
    .filter_map(flame => {
      place = Vector.of(flame.position)
      "{try tag_seen(visitor, flame.position)} {place.x.to_fixed(2)} {place.y.to_fixed(2)}"
    })
    .sorted()
}

// These leave out the middle, where two diagonals cross.
pub fn colors_along(visitor: Visitor, from: Point, to: Point) -> List<TestColor> {
  (start, end) = (visitor.pixel_of(from), visitor.pixel_of(to))
  [0.15, 0.25, 0.35, 0.65, 0.75, 0.85].map(share => visitor.color_of(start + (end - start) * share))
}

// The floor has little blue, even under a pool of light, and no flame covers most of a stretch.
pub fn sees_chalk(visitor: Visitor, from: Point, to: Point) -> Bool {
  colors_along(visitor, from, to).count(color => color.b > 75) >= 5
}

// Every side and diagonal of a tile that shows chalk in the next frame, as in "1,1-2,1". It leaves
// out the walls, which are as bright as chalk.
pub fn lines_seen(edit visitor: Visitor) -> List<Text> {
  visitor.hold([])
  level = visitor.twin.game.hall.level
  var seen = List<Text>()
  for x in 0..=level.columns {
    for y in 0..=level.rows {
      for (to_x, to_y) in [(x, y + 1), (x + 1, y - 1), (x + 1, y), (x + 1, y + 1)] {
        if to_x > level.columns or not (0 <= to_y <= level.rows) { continue }
        middle = Point { x: (x + to_x) * 5_000, y: (y + to_y) * 5_000 }
        if not visitor.twin.game.hall.contains(middle) { continue }
        if sees_chalk(visitor, at(F64(x), F64(y)), at(F64(to_x), F64(to_y))) {
          seen.push("{x},{y}-{to_x},{to_y}")
        }
      }
    }
  }

  seen
}

// Whether the tip's point shows at this place in the next frame.
pub fn sees_tip(edit visitor: Visitor, place: Point) -> Bool {
  visitor.hold([])
  visitor.color_at(place).b > 230
}
