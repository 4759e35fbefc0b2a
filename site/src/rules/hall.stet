// A floor plan: its mirrors, its doors and its lamps.
import random { Rng }
import ./glazier
import ./level { Level }
import ./mirror { Mirror }
import ./point { Point, tile }
import ./route { Route, routes_from }
import ./vector { distance }

// A lamp and the exit are each kept as the route that leads there, so neither can be put where
// there's no route.
pub type Hall {
  pub readonly level: Level,
  pub readonly mirrors: List<Mirror>,
  pub readonly entrance: Point,
  pub readonly lamp_routes: List<Route>,
  pub readonly exit_route: Route,
}
  // A path that's wide enough for the candle connects the entrance to every lamp, and to the exit.
  claim every route in @lamp_routes { route.is_open_from(@entrance, @mirrors) }
  claim @exit_route.is_open_from(@entrance, @mirrors)
  claim @lamp_routes.size == @level.lamps

pub fn Hall.lamp(self, index: Int) -> Point { @lamp_routes[index].end() }
pub fn Hall.lamps(self) -> List<Point> { @lamp_routes.map(route => route.end()) }
pub fn Hall.exit(self) -> Point { @exit_route.end() }

// Every lamp that's shown, and the exit, is at the end of a walk from the entrance on which each
// mirror lets the candle pass. It's spelled out here so that it rests on none of the helpers above.
pub proof fn all_can_be_reached(hall: Hall) {
  claim hall.lamps().size == hall.level.lamps
  claim every i, lamp in hall.lamps() {
    lamp == hall.lamp(i) and is_way_to(lamp, hall.lamp_routes[i].points, hall)
  }

  claim is_way_to(hall.exit(), hall.exit_route.points, hall)
}

spec fn is_way_to(place: Point, walk: [Point], hall: Hall) -> Bool {
  walk.first() == hall.entrance and walk.last() == place and every i in 1..walk.size {
    every mirror in hall.mirrors { mirror.lets_pass(walk[i - 1], walk[i]) }
  }
}

// The mirrors that stand inside the four walls.
pub fn Hall.panes(self) -> [Mirror] { @mirrors[4..] }

pub fn Hall.contains(self, point: Point) -> Bool { @level.distance_outside(point) < 0 }

// The same level and seed always give the same hall.
pub fn Hall.new(level: Level, seed: Int) -> Hall {
  claim result.level == level

  var rng = random.stream(seed, Int(level))
  entrance = middle_of_tile(0, rng.below(level.rows))
  last_tile = middle_of_tile(level.columns - 1, rng.below(level.rows))
  mirrors = glazier.put_up_mirrors(level, [entrance, last_tile], edit rng)
  routes = routes_from(entrance, mirrors, level.most_legs())

  doorway = last_tile.plus(Point { x: tile * 3 / 10, y: 0 })
  exit_route = routes.first_where(route => route.end() == last_tile)?.on_to(doorway, mirrors)
    else panic("the glazier sealed off the exit")

  var lamp_routes = List<Route>(), taken: List<Point> = [entrance, last_tile]
  for _ in 0..level.lamps {
    route = routes[loneliest(routes, taken, edit rng)]
    taken.push(route.end())
    lamp_routes.push(route.off_center(mirrors, edit rng))
  }

  Hall { level, mirrors, entrance, lamp_routes, exit_route }
}

fn middle_of_tile(column: Int, row: Int) -> Point {
  Point { x: column * tile + tile / 2, y: row * tile + tile / 2 }
}

// Picks a route that ends in the middle of a tile, and far from all that's `taken`. Chance has a
// say too, or the lamps would always be in the corners.
fn loneliest(routes: [Route], taken: [Point], edit rng: Rng) -> Int {
  var best = 0, best_score = 0.0
  for index, route in routes {
    if not route.ends_mid_tile() { continue }
    room = taken.map(other => distance(route.end(), other)).min() else 1.0
    score = min(room, 4.0) * (2.0 + rng.float())
    if score > best_score { (best, best_score) = (index, score) }
  }

  best
}
