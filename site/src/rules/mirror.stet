// A pane of glass that reflects on both sides, and the room that the candle needs beside it.
import ./point { Point, squared_distance, tile }

part mirror_lemmas

// The radius of the saucer that the candle stands on, which is how wide the player is.
pub const candle_radius = 1_600

// The radius times the square root of two, rounded up.
const diagonal_radius = 2_263

// The four ways that a pane can run on the screen. The diagonal ones make reflections move
// sideways.
pub type Slant = level | upright | falling | rising

// Two points have the same offset when a line of this slant runs through both.
pub fn Slant.offset(self, point: Point) -> Int {
  match self {
    :level => point.y
    :upright => point.x
    :falling => point.x - point.y
    :rising => point.x + point.y
  }
}

// From one corner of a tile to the next, along a line of this slant.
pub fn Slant.step(self) -> Point {
  match self {
    :level => Point { x: tile, y: 0 }
    :upright => Point { x: 0, y: tile }
    :falling => Point { x: tile, y: tile }
    :rising => Point { x: tile, y: -tile }
  }
}

// The difference in offset between two lines of this slant that are a candle's radius apart.
fn Slant.clearance(self) -> Int {
  if self is :level | :upright { candle_radius } else { diagonal_radius }
}

pub data Mirror { slant: Slant, from: Point, to: Point }
  where slant.offset(from) == slant.offset(to)

// This is positive on one side of the pane's line, and negative on the other. It goes by the ends
// alone, so that a slip in `offset` can't hide behind it.
spec fn Mirror.side_of(self, point: Point) -> Int {
  (@to.x - @from.x) * (point.y - @from.y) - (@to.y - @from.y) * (point.x - @from.x)
}

// Where something at `point` appears to be in this mirror.
pub fn Mirror.reflect(self, point: Point) -> Point {
  // Each end of the pane is as far from the image as from the original. Only two points are like
  // that, and the image is the one on the other side.
  claim squared_distance(result, @from) == squared_distance(point, @from)
  claim squared_distance(result, @to) == squared_distance(point, @to)
  claim @slant.offset(result) + @slant.offset(point) == 2 * @slant.offset(@from)
  claim @side_of(result) == -@side_of(point)

  line = @slant.offset(@from)
  match @slant {
    :level => Point { x: point.x, y: 2 * line - point.y }
    :upright => Point { x: 2 * line - point.x, y: point.y }
    :falling => Point { x: point.y + line, y: point.x - line }
    :rising => Point { x: line - point.y, y: line - point.x }
  }
}

// An image moves just as far as its original, so no flame's pace gives it away.
pub proof fn images_keep_pace(mirror: Mirror, from: Point, to: Point) {
  claim squared_distance(mirror.reflect(from), mirror.reflect(to)) == squared_distance(from, to)
}

// Whether a strip of this slant, as wide as the candle's radius, fits between the pane and the
// straight line from `start` to `end`.
pub fn Mirror.is_parted_by(self, strip: Slant, start: Point, end: Point) -> Bool {
  width = strip.clearance()
  (a, b) = (strip.offset(start), strip.offset(end))
  (c, d) = (strip.offset(@from), strip.offset(@to))
  min(a, b) - max(c, d) >= width or min(c, d) - max(a, b) >= width
}

// Whether the candle can go straight from `start` to `end` without touching this pane.
// `passing_keeps_clear` proves that this is so in ordinary distances.
pub fn Mirror.lets_pass(self, start: Point, end: Point) -> Bool {
  @is_parted_by(:level, start, end)
    or @is_parted_by(:upright, start, end)
    or @is_parted_by(:falling, start, end)
    or @is_parted_by(:rising, start, end)
}

pub fn is_clear(mirrors: [Mirror], start: Point, end: Point) -> Bool {
  claim result == every mirror in mirrors { mirror.lets_pass(start, end) }

  mirrors.all(mirror => mirror.lets_pass(start, end))
}

// The coordinate that's `share / whole` of the way from `a` to `b`, times `whole`.
spec fn blend(a: Int, b: Int, share: Int, whole: Int) -> Int { a * (whole - share) + b * share }

// Every point along a move that's let pass is at least the candle's radius from every point of the
// pane. The two points are any fractions of the way along, so distances are scaled by `whole`.
pub proof fn passing_keeps_clear(
  mirror: Mirror,
  start: Point,
  end: Point,
  along_move: Int,
  along_pane: Int,
  whole: Int,
) {
  require mirror.lets_pass(start, end)
  require 0 <= along_move <= whole and 0 <= along_pane <= whole

  spec dx =
    blend(start.x, end.x, along_move, whole) - blend(mirror.from.x, mirror.to.x, along_pane, whole)
  spec dy =
    blend(start.y, end.y, along_move, whole) - blend(mirror.from.y, mirror.to.y, along_pane, whole)
  claim dx * dx + dy * dy >= (candle_radius * whole) * (candle_radius * whole)

  strip_keeps_clear(:level, mirror, start, end, along_move, along_pane, whole)
  strip_keeps_clear(:upright, mirror, start, end, along_move, along_pane, whole)
  strip_keeps_clear(:falling, mirror, start, end, along_move, along_pane, whole)
  strip_keeps_clear(:rising, mirror, start, end, along_move, along_pane, whole)
}

// The candle can always go back the way that it came, so it's never trapped.
pub proof fn passing_is_reversible(mirror: Mirror, start: Point, end: Point) {
  claim mirror.lets_pass(start, end) == mirror.lets_pass(end, start)
}
