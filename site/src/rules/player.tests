// A player for the tests, who knows where the real candle and the glass are.
import ./game { Game }
import ./point { Point }
import ./route { routes_from }
import ./vector { Vector, distance }

// The first lamp that's still dark, or else the exit.
pub fn next_goal(game: Game) -> Point {
  game.hall.lamp(game.is_lit.find(false) else return game.hall.exit())
}

// The places to steer through, from where the candle is to the goal.
pub fn way_to(goal: Point, game: Game) -> List<Point> {
  routes =
    routes_from(game.candle.position, game.hall.mirrors, 999).filter(route => route.ends_mid_tile())
  route = routes.min_by(route => distance(route.end(), goal)) else panic("the candle is walled in")
  route.points[1..] + [goal]
}

// Steers gently toward the first place on the way, and crosses it off on getting there.
pub fn steer_along(edit way: List<Point>, game: Game) -> Vector {
  if way.size > 1 and distance(way[0], game.candle.position) < 0.15 { _ = way.remove(0) }
  (Vector.of(way[0].minus(game.candle.position)) * 100.0).limited_to(0.85)
}
