// Follows rays of light through the hall. The panes are half silvered, so a ray both bounces off
// one and carries on through it. This decides which sequences of mirrors make a reflection. Where
// that reflection is, reflection.stet works out exactly.
import math { tau }
import ./mirror { Mirror }
import ./point { Point }
import ./vector { Vector }

// The most mirrors that a flame is ever reflected through.
pub const max_depth = 5

const rays_in_a_fan = 180

// How many tiles a ray travels before it's spent.
const reach = 7.0

// A ray has to go at least this far, so that it doesn't meet the pane that it's just leaving.
const least_travel = 0.000001

// A ray is reflected by the mirror of this index, at this place.
pub data Bounce { mirror: Int, at: Vector }

type Pane { from: Vector, along: Vector }
type Ray { from: Vector, direction: Vector, travel_left: F64 }

// Sends rays from `source` evenly in every direction, and calls `visit` at each bounce, with all
// the bounces that the ray has made so far.
pub fn fan_out(source: Point, mirrors: [Mirror], visit: fn([Bounce])) {
  panes = mirrors.map(pane_of)
  var bounces = List<Bounce>()
  for i in 0..rays_in_a_fan {
    // The odd fraction keeps every ray from running exactly along a pane.
    direction = Vector.at_angle((F64(i) + 0.37) * tau / F64(rays_in_a_fan))
    ray = Ray { from: Vector.of(source), direction, travel_left: reach }
    follow(ray, panes, edit bounces, visit)
  }
}

fn pane_of(mirror: Mirror) -> Pane {
  Pane { from: Vector.of(mirror.from), along: Vector.of(mirror.to.minus(mirror.from)) }
}

fn follow(ray: Ray, panes: [Pane], edit bounces: List<Bounce>, visit: fn([Bounce])) {
  for mirror, pane in panes {
    bounced = ray.bounce_off(pane) else continue
    bounces.push(Bounce { mirror, at: bounced.from })
    visit(bounces)
    if bounces.size < max_depth { follow(bounced, panes, edit bounces, visit) }
    bounces.truncate(bounces.size - 1)
  }
}

// The ray that leaves the pane, or none if this one misses it.
fn Ray.bounce_off(self, pane: Pane) -> Ray? {
  (gap_x, gap_y) = (pane.from.x - @from.x, pane.from.y - @from.y)
  slope = @direction.x * pane.along.y - @direction.y * pane.along.x
  share_of_pane = (gap_x * @direction.y - gap_y * @direction.x) / slope
  if not (0.0 <= share_of_pane <= 1.0) { return none }

  travel = (gap_x * pane.along.y - gap_y * pane.along.x) / slope
  if not (least_travel < travel <= @travel_left) { return none }

  Ray {
    from: @from + @direction * travel,
    direction: @direction.part_along(pane.along) * 2.0 - @direction,
    travel_left: @travel_left - travel,
  }
}
