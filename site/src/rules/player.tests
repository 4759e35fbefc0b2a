// A player for the tests, who knows where the real candle and the glass are.
import ./game { Event, Game }
import ./hall { Hall }
import ./level { Level }
import ./point { Point }
import ./route { routes_from }
import ./scene { Flame, Scene }
import ./vector { Vector, distance }

pub const frames_in_a_second = 40
pub const frame = 1.0 / F64(frames_in_a_second)

// A game, a scene, or a test's own type that has more to do in each frame.
pub trait Playable {
  game_so_far(self) -> read Game
  play_frame(edit self, steering: Vector) -> Event?
}

pub Game is Playable {
  fn game_so_far(self) -> read Game { self }
  fn play_frame(edit self, steering: Vector) -> Event? { @advance(steering, frame) }
}

pub Scene is Playable {
  fn game_so_far(self) -> read Game { @game }
  fn play_frame(edit self, steering: Vector) -> Event? { @advance(steering, frame) }
}

// The player can steer, but no flame shows yet.
pub fn just_woken(level: Level, seed: Int) -> Scene {
  var scene = Scene(Game(Hall(level, seed), seed))
  expect scene.advance(Vector {}, 2.0) == some(:woke(:entering))
  scene
}

// The flames have come into full view.
pub fn awake_in(level: Level, seed: Int) -> Scene {
  var scene = just_woken(level, seed)
  scene.rest(frames: frames_in_a_second)
  scene
}

pub fn Playable.steer(edit self, steering: Vector, frames: Int) {
  for _ in 0..frames { _ = @play_frame(steering) }
}

pub fn Playable.rest(edit self, frames: Int) { @steer(Vector {}, frames) }

pub fn Playable.wake(edit self) {
  while @game_so_far().phase is :blinded(_) { @rest(frames: 1) }
}

// Wakes, and steers to the goal. It stops as soon as the game takes over, or else after a minute
// and a half.
pub fn Playable.walk_to(
  edit self,
  goal: Point,
  effort: F64 = 1.0,
  most_frames: Int = 90 * frames_in_a_second,
  after_frame: fn(Self) = ignore,
) {
  @wake()
  var way = way_to(goal, @game_so_far())
  for _ in 0..most_frames {
    if @game_so_far().phase != :gliding { return }
    _ = @play_frame(steer_along(edit way, @game_so_far()) * effort)
    after_frame(self)
  }
}

pub fn ignore<T>(_played: T) {}

pub fn Playable.walk_on(edit self) { @walk_to(next_goal(@game_so_far())) }

// Wakes, and throws the candle from side to side until the knocks put it out.
pub fn Playable.snuff(edit self) {
  @wake()
  var way = 1.0
  while @game_so_far().phase is :gliding {
    if @play_frame(Vector { y: way }) is some(:knock(_)) { way = -way }
    if @game_so_far().candle.velocity.length() < 0.01 { way = -way }
  }
}

// The flames beyond the walls are faint, and nobody could take one for their own.
pub fn flames_inside(scene: Scene) -> List<Flame> {
  scene.flames().filter(flame => scene.game.hall.contains(flame.position))
}

// Which way a flame goes when the candle goes right, and when it goes down.
pub fn motion_of(flame: Flame) -> (Vector, Vector) {
  (flame.turn(Vector { x: 1.0 }), flame.turn(Vector { y: 1.0 }))
}

pub fn moves_like_candle(flame: Flame) -> Bool {
  motion_of(flame) == (Vector { x: 1.0 }, Vector { y: 1.0 })
}

// The first lamp that's still dark, or else the exit.
pub fn next_goal(game: Game) -> Point {
  game.hall.lamp(game.is_lit.find(false) else return game.hall.exit())
}

// The places to steer through, from where the candle is to the goal.
pub fn way_to(goal: Point, game: Game) -> List<Point> {
  routes =
    routes_from(game.candle.position, game.hall.mirrors, 999).filter(route => route.ends_mid_tile())
  route = routes.min_by(route => distance(route.end(), goal)) else panic("the candle is walled in")
  route.points[1..] + [goal]
}

// Steers gently toward the first place on the way, and crosses it off on getting there.
pub fn steer_along(edit way: List<Point>, game: Game) -> Vector {
  if way.size > 1 and distance(way[0], game.candle.position) < 0.15 { _ = way.remove(0) }
  (Vector.of(way[0].minus(game.candle.position)) * 100.0).limited_to(0.85)
}
