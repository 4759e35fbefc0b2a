// Ways through the mirrors that are wide enough for the candle.
import random { Rng }
import ./mirror { Mirror, is_clear }
import ./point { Point, tile }

// Routes turn at the middles of tiles and of their edges, which are half a tile apart.
const spacing = tile / 2

// A walk in straight legs, from its first point to its last.
pub type Route { pub readonly points: List<Point> }
  claim @points.size >= 1

pub fn Route.new(start: Point) -> Route { Route { points: [start] } }
pub fn Route.end(self) -> Point { @points[@points.size - 1] }
pub fn Route.legs(self) -> Int { @points.size - 1 }

pub fn Route.ends_mid_tile(self) -> Bool {
  @end().x.floor_mod(tile) == tile / 2 and @end().y.floor_mod(tile) == tile / 2
}

// The route begins at `start`, and the candle touches no glass on any leg of it.
pub spec fn Route.is_open_from(self, start: Point, mirrors: [Mirror]) -> Bool {
  @points[0] == start
    and every i in 1..@points.size { is_clear(mirrors, @points[i - 1], @points[i]) }
}

// This route with one more leg, or none if glass is in the way.
pub fn Route.on_to(self, next: Point, mirrors: [Mirror]) -> Route? {
  claim (result is none) == not is_clear(mirrors, @end(), next)
  claim if result is some(longer) { longer.points == @points + [next] }

  if not is_clear(mirrors, @end(), next) { return none }
  var points = copy @points
  points.push(next)
  Route { points }
}

// This route with a last small step to one side. Mirrors line up with the tiles, so the
// reflections of a flame that stood dead center on one would land on top of each other.
pub fn Route.off_center(self, mirrors: [Mirror], edit rng: Rng) -> Route {
  claim if @is_open_from(@points[0], mirrors) { result.is_open_from(@points[0], mirrors) }

  var step = Point { x: rng.between(1_500, 2_300), y: rng.between(500, 1_000) }
  if rng.chance(0.5) { step.x = -step.x }
  if rng.chance(0.5) { step.y = -step.y }
  if rng.chance(0.5) { step = Point { x: step.y, y: step.x } }
  @on_to(@end().plus(step), mirrors) else self
}

// A route of the fewest legs to each turning point that's at most `most_legs` from `start`.
pub fn routes_from(start: Point, mirrors: [Mirror], most_legs: Int) -> List<Route> {
  claim result.size >= 1
  claim every route in result { route.is_open_from(start, mirrors) }

  var routes: List<Route> = [Route(start)], reached = Set.of([start]), done = 0
  while done < routes.size and routes[done].legs() < most_legs {
    route = copy routes[done]
    for next in turning_points_around(route.end()) {
      if reached.has(next) { continue }
      routes.push(route.on_to(next, mirrors) else continue)
      reached.add(next)
    }

    done += 1
  }

  routes
}

// Straight steps come before diagonal ones, so that a route doesn't zigzag where it needn't.
const neighbors = [(0, 0), (1, 0), (-1, 0), (0, 1), (0, -1), (1, 1), (1, -1), (-1, 1), (-1, -1)]

fn turning_points_around(point: Point) -> List<Point> {
  column = (point.x + spacing / 2).floor_div(spacing)
  row = (point.y + spacing / 2).floor_div(spacing)
  neighbors.map(((dx, dy)) => Point { x: (column + dx) * spacing, y: (row + dy) * spacing })
}
