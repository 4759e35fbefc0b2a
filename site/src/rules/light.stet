// Follows rays of light through the hall. The panes are half silvered, so a ray both bounces off
// one and carries on through it. This decides which sequences of mirrors make a reflection. Where
// that reflection is, reflection.stet works out exactly.
import math { tau }
import ./mirror { Mirror }
import ./point { Point }
import ./vector { Vector }

// The most mirrors that a flame is ever reflected through.
pub const max_depth = 5

const rays_in_a_fan = 180

// How many tiles a ray travels before it's spent.
const reach = 7.0

// A ray has to go at least this far, so that it doesn't meet the pane that it's just leaving.
const least_travel = 0.000001

type Pane { from: Vector, along: Vector }
type Ray { from: Vector, direction: Vector, travel_left: F64 }

// Sends rays from `source` evenly in every direction, and calls `visit` at each bounce, with the
// index of every mirror that the ray has bounced off so far.
pub fn fan_out(source: Point, mirrors: [Mirror], visit: fn([Int])) {
  panes = mirrors.map(pane_of)
  var bounces = List<Int>()
  for i in 0..rays_in_a_fan {
    // The odd fraction keeps every ray from running exactly along a pane.
    direction = Vector.at_angle((F64(i) + 0.37) * tau / F64(rays_in_a_fan))
    ray = Ray { from: Vector.of(source), direction, travel_left: reach }
    follow(ray, panes, edit bounces, visit)
  }
}

fn pane_of(mirror: Mirror) -> Pane {
  Pane { from: Vector.of(mirror.from), along: Vector.of(mirror.to.minus(mirror.from)) }
}

fn follow(ray: Ray, panes: [Pane], edit bounces: List<Int>, visit: fn([Int])) {
  for mirror, pane in panes {
    bounced = ray.bounce_off(pane) else continue
    bounces.push(mirror)
    visit(bounces)
    if bounces.size < max_depth { follow(bounced, panes, edit bounces, visit) }
    bounces.truncate(bounces.size - 1)
  }
}

// Where one ray from `source` meets each of these mirrors in turn, or none if no ray does.
pub fn ray_along(source: Point, mirrors: [Mirror]) -> List<Vector>? {
  // Each pane is seen reflected in those before it. A beam's edge can only be at a pane's end, or
  // at its middle, where another may cross it. So one ray between each two of those is enough to
  // try.
  var edges = List<F64>()
  for i, mirror in mirrors {
    middle = Point { x: (mirror.from.x + mirror.to.x) / 2, y: (mirror.from.y + mirror.to.y) / 2 }
    for place in [mirror.from, middle, mirror.to] {
      var image = place
      for earlier in mirrors[..i].reversed() { image = earlier.reflect(image) }
      gap = Vector.of(image.minus(source))
      edges.push(gap.y.atan2(gap.x))
    }
  }

  edges.sort()
  edges.push(try edges.first() + tau)
  for i in 1..edges.size {
    direction = Vector.at_angle((edges[i - 1] + edges[i]) / 2.0)
    ray = Ray { from: Vector.of(source), direction, travel_left: F64.infinity() }
    return ray.bounces_off(mirrors) else continue
  }

  none
}

fn Ray.bounces_off(self, mirrors: [Mirror]) -> List<Vector>? {
  var ray = copy self, places = List<Vector>()
  for mirror in mirrors {
    ray = try ray.bounce_off(pane_of(mirror))
    places.push(ray.from)
  }

  places
}

// The ray that leaves the pane, or none if this one misses it.
fn Ray.bounce_off(self, pane: Pane) -> Ray? {
  (gap_x, gap_y) = (pane.from.x - @from.x, pane.from.y - @from.y)
  slope = @direction.x * pane.along.y - @direction.y * pane.along.x
  share_of_pane = (gap_x * @direction.y - gap_y * @direction.x) / slope
  if not (0.0 <= share_of_pane <= 1.0) { return none }

  travel = (gap_x * pane.along.y - gap_y * pane.along.x) / slope
  if not (least_travel < travel <= @travel_left) { return none }

  Ray {
    from: @from + @direction * travel,
    direction: @direction.part_along(pane.along) * 2.0 - @direction,
    travel_left: @travel_left - travel,
  }
}
