// Says whether any light takes a sequence of mirrors. It follows the whole beam where light.stet
// samples rays, and shares no geometry with that file or with mirror.stet, so that it can judge
// them.
import ./mirror { Mirror }
import ./point { Point }
import ./vector { Vector }

// A beam that's narrower than this, in tiles, has only rounding in it.
const hair = 0.000000001

type Span { from: Vector, to: Vector }

// Whether some ray from `source` meets each of these panes in turn. The glass is half silvered, so
// nothing blocks one on the way.
pub fn has_ray(source: Point, mirrors: [Mirror]) -> Bool {
  var image = Vector.of(source), window: Span? = none
  for mirror in mirrors {
    pane = Span { from: Vector.of(mirror.from), to: Vector.of(mirror.to) }
    var lit = copy pane
    if window is some(last) { lit = pane.lit_through(last, image) else return false }
    if pane.side_of(image).abs() < hair { return false }
    image = pane.image_of(image)
    window = lit
  }

  true
}

// The part of this pane that's lit by a beam which seems to come from `image`, through `window`.
fn Span.lit_through(self, window: Span, image: Vector) -> Span? {
  (left, right) = (Span { from: image, to: window.from }, Span { from: image, to: window.to })
  ahead = try @cut_by(window, -window.side_of(image))
  inside = try ahead.cut_by(left, left.side_of(window.to))
  inside.cut_by(right, right.side_of(window.from))
}

// The part that's on the side of `line` which has this sign.
fn Span.cut_by(self, line: Span, sign: F64) -> Span? {
  way = if sign > 0.0 { 1.0 } else { -1.0 }
  (first, last) = (line.side_of(@from) * way, line.side_of(@to) * way)
  if first < hair and last < hair { return none }
  if first >= 0.0 and last >= 0.0 { return self }
  crossing = @from + (@to - @from) * (first / (first - last))
  if first > 0.0 { Span { from: @from, to: crossing } } else { Span { from: crossing, to: @to } }
}

fn Span.normal(self) -> Vector {
  Vector { x: @from.y - @to.y, y: @to.x - @from.x } / (@to - @from).length()
}

// How far a place is from the line, which is negative on one side.
fn Span.side_of(self, place: Vector) -> F64 { @normal().dot(place - @from) }
fn Span.image_of(self, place: Vector) -> Vector { place - @normal() * (2.0 * @side_of(place)) }

fn at(x: Int, y: Int) -> Point { Point { x, y } }

const floor = Mirror { slant: :level, from: at(0, 0), to: at(10_000, 0) }
const far_floor = Mirror { slant: :level, from: at(20_000, 0), to: at(30_000, 0) }
const ceiling = Mirror { slant: :level, from: at(20_000, 10_000), to: at(30_000, 10_000) }

test "light reaches one pane from anywhere but its own line" {
  expect has_ray(at(90_000, 1), [floor]) and has_ray(at(5_000, -5_000), [floor])
  expect not has_ray(at(15_000, 0), [floor])
}

// From (x, 10_000), the beam off the floor lights the ceiling's line from -x to 20_000 - x.
test "light reaches a second pane only if that's in the beam from the first" {
  expect has_ray(at(-1, 10_000), [floor, ceiling])
  expect not has_ray(at(1, 10_000), [floor, ceiling])
  expect has_ray(at(-29_999, 10_000), [floor, ceiling])
  expect not has_ray(at(-30_001, 10_000), [floor, ceiling])
}

test "light goes on from the lit part of a pane, and never from behind it" {
  expect has_ray(at(-5_000, 10_000), [floor, ceiling, Mirror { ..far_floor, to: at(36_000, 0) }])
  expect not has_ray(at(-5_000, 10_000), [floor, ceiling, far_floor])
  expect not has_ray(at(-5_000, -10_000), [floor, ceiling])
  expect not has_ray(at(5_000, 5_000), [floor, floor])
}
