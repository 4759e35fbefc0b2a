// One walk through one hall. It knows nothing about reflections, which is why none can light a
// lamp.
import random { Rng }
import ./candle { Candle }
import ./hall { Hall }
import ./mirror { is_clear }
import ./point { Point, squared_distance, tile }
import ./route { Route, routes_from }
import ./trail { Step, Trail }
import ./vector { Vector, distance }

// How close the candle has to come to a lamp, or to the exit.
pub const reach = 3_000

pub const spare_matches = 2

// Why the player is about to lose sight of their flame, and how many seconds that takes.
pub table Blindness | seconds: F64 {
  entering          | 1.6
  dazzled           | 2.4
  snuffed           | 1.8
}

pub type Phase = gliding | blinded(Blindness) | escaped | lost

// `knock` has the velocity that the glass took away.
pub type Event = knock(Vector) | lamp_lit | snuffed | woke(Blindness) | escaped

// Something that happened, with the time on the clock and how many steps the trail had by then.
pub data Mark { event: Event, at: Point, seconds: F64, step: Int }

pub type Game {
  pub readonly hall: Hall,
  pub readonly candle: Candle,
  pub readonly trail: Trail,
  pub readonly is_lit: List<Bool>,
  pub readonly phase: Phase = :blinded(:entering),
  pub readonly seconds_in_phase: F64 = 0.0,
  // The clock only runs while the player can steer.
  pub readonly seconds: F64 = 0.0,
  pub readonly matches: Int = spare_matches,
  pub readonly marks: List<Mark> = [],
  rng: Rng,
}
  claim @is_lit.size == @hall.lamp_routes.size
  // The candle got to where it is from the entrance, without ever passing through glass.
  claim @trail.is_open_from(@hall.entrance, @hall.mirrors) and @trail.end() == @candle.position
  // Nobody gets out except at the exit, with every lamp lit.
  claim if @phase is :escaped {
    @is_lit.all(it => it) and can_reach(@candle, @hall.exit(), @hall)
  }
  // Only the real candle lights a lamp, and a lamp never goes out.
  claim every method {
    @hall == old @hall and every i in 0..@is_lit.size {
      if old @is_lit[i] {
        @is_lit[i]
      } else {
        not @is_lit[i] or can_reach(@candle, @hall.lamp(i), @hall)
      }
    }
  }

// The candle is burning, it's within 0.3 tiles of the place, and there's no glass between them.
pub fn can_reach(candle: Candle, place: Point, hall: Hall) -> Bool {
  claim result
    == (not (candle.strength <= 0.0)
      and 100 * squared_distance(candle.position, place) <= 9 * tile * tile
      and is_clear(hall.mirrors, candle.position, place))

  not candle.is_out()
    and candle.position.is_within(reach, place)
    and is_clear(hall.mirrors, candle.position, place)
}

// The seed decides where the candle strays when its bearer can't see.
pub fn Game.new(hall: Hall, seed: Int) -> Game {
  claim result.hall == hall and not result.is_lit.has(true)

  Game {
    hall,
    candle: Candle(hall.entrance),
    trail: Trail(hall.entrance),
    is_lit: List.filled(hall.lamp_routes.size, false),
    rng: random.new(seed),
  }
}

pub fn Game.lamps_lit(self) -> Int { @is_lit.count(it => it) }
pub fn Game.is_exit_open(self) -> Bool { @is_lit.all(it => it) }
pub fn Game.is_at_exit(self) -> Bool { can_reach(@candle, @hall.exit(), @hall) }
pub fn Game.is_over(self) -> Bool { @phase is :escaped | :lost }
pub fn Game.knocks(self) -> Int { @marks.count(mark => mark.event is :knock(_)) }
pub fn Game.wakings(self) -> Int { @marks.count(mark => mark.event is :woke(_)) }
pub fn Game.add_penalty(edit self, seconds: Int) { @seconds += F64(seconds) }

pub fn Game.dark_lamps(self) -> List<Point> {
  var lamps = List<Point>()
  for i, is_lit in @is_lit {
    if not is_lit { lamps.push(@hall.lamp(i)) }
  }

  lamps
}

// Plays a moment of the game, which should be no longer than a frame or two. A candle that
// strays goes to a place that `is_welcome`, if the hall has one.
pub fn Game.advance(
  edit self,
  steering: Vector,
  seconds: F64,
  is_welcome: fn(Point, Hall) -> Bool = anywhere,
) -> Event? {
  // A burning candle that's steered to a lamp does light it.
  claim if old @phase is :gliding {
    every i in 0..@is_lit.size {
      if can_reach(@candle, @hall.lamp(i), @hall) { @is_lit[i] }
    }
  }

  // And once they're all lit, one that's steered to the exit does get out.
  claim if old @phase is :gliding
      and not (old @is_lit).has(false)
      and can_reach(@candle, @hall.exit(), @hall) {
    @phase is :escaped
  }

  @seconds_in_phase += seconds
  event = try match @phase {
    :gliding => @glide(steering, seconds)
    :blinded(cause) if @seconds_in_phase >= cause.seconds => @stray(cause, is_welcome)
    else => none
  }

  if event is not :knock(_) { @mark(event) }
  event
}

fn Game.mark(edit self, event: Event) {
  @marks.push(Mark { event, at: @candle.position, seconds: @seconds, step: @trail.steps.size })
}

pub fn anywhere(_place: Point, _hall: Hall) -> Bool { true }

fn Game.glide(edit self, steering: Vector, seconds: F64) -> Event? {
  proved require @phase is :gliding
  claim every i in 0..@is_lit.size {
    if can_reach(@candle, @hall.lamp(i), @hall) { @is_lit[i] }
  }

  claim if not (old @is_lit).has(false) and can_reach(@candle, @hall.exit(), @hall) {
    @phase is :escaped
  }

  @seconds += seconds
  knock = @candle.glide(steering, seconds, @hall.mirrors)
  @trail.add(Step { at: @candle.position }, @hall.mirrors)

  // A knock is marked here, since it may not be the event that's returned.
  if knock is some(lost) { @mark(:knock(lost)) }
  if @candle.is_out() {
    @begin(if @matches > 0 { :blinded(:snuffed) } else { :lost })
    return Event.snuffed
  }

  if @light_lamps() {
    @begin(:blinded(:dazzled))
    return Event.lamp_lit
  }

  if @is_exit_open() and @is_at_exit() {
    @begin(:escaped)
    return Event.escaped
  }

  Event.knock(try knock)
}

// Returns true if that lit one.
fn Game.light_lamps(edit self) -> Bool {
  claim every i in 0..@is_lit.size {
    @is_lit[i] == (old @is_lit[i] or can_reach(@candle, @hall.lamp(i), @hall))
  }

  before = @lamps_lit()
  for i in 0..@is_lit.size {
    if can_reach(@candle, @hall.lamp(i), @hall) { @is_lit[i] = true }
  }

  @lamps_lit() > before
}

fn Game.begin(edit self, phase: Phase) {
  proved require if phase is :escaped {
    @is_exit_open() and can_reach(@candle, @hall.exit(), @hall)
  }

  @candle.halt()
  @phase = phase
  @seconds_in_phase = 0.0
}

// In the dark the bearer takes a few steps, and wakes with a whole flame, not knowing where.
fn Game.stray(edit self, cause: Blindness, is_welcome: fn(Point, Hall) -> Bool) -> Event? {
  proved require @phase is :blinded(_)
  claim @is_lit == old @is_lit

  route = blind_route(@candle.position, @hall, edit @rng, is_welcome)
  for i in 1..route.points.size {
    @trail.add(Step { at: route.points[i], is_blind: true }, @hall.mirrors)
  }

  @candle = Candle(route.end())
  if cause == :snuffed { @matches -= 1 }
  @begin(:gliding)
  Event.woke(cause)
}

// A stray takes up to this many legs, and as many again for as long as it finds nowhere to end.
const few_legs = 6

// A short route to a place that `is_welcome`, in a tile that's away from its start, the lamps and
// the exit. If the whole hall has none, it's the route that ends farthest from those.
fn blind_route(
  start: Point,
  hall: Hall,
  edit rng: Rng,
  is_welcome: fn(Point, Hall) -> Bool,
) -> Route {
  claim result.is_open_from(start, hall.mirrors)

  routes = routes_from(start, hall.mirrors, hall.level.most_legs())
  landmarks = hall.lamps() + [hall.exit(), start]
  roomy = routes.filter(route => route.ends_mid_tile() and room_at_end(route, landmarks) > 1.2)
  for legs in 0..hall.level.most_legs() by few_legs {
    var untried = roomy.filter(route => legs < route.legs() <= legs + few_legs)
    while not untried.is_empty() {
      invariant every route in untried { route.is_open_from(start, hall.mirrors) }

      route = untried.swap_remove(rng.below(untried.size)).off_center(hall.mirrors, edit rng)
      if is_welcome(route.end(), hall) { return route }
    }
  }

  roomiest =
    routes.max_by(route => room_at_end(route, landmarks)) else panic("there's always a route")
  roomiest.off_center(hall.mirrors, edit rng)
}

fn room_at_end(route: Route, landmarks: [Point]) -> F64 {
  landmarks.map(place => distance(route.end(), place)).min() else panic("there's always an exit")
}
