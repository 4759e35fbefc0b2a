import math { tau }
import test_tabs { css }
import ../rules/game { Game }
import ../rules/hall { Hall }
import ../rules/level { Level }
import ../rules/mirror { candle_radius }
import ../rules/player { Playable, flames_inside, just_woken, moves_like_candle }
import ../rules/point { Point }
import ../rules/scene { Flame, Scene }
import ../rules/vector { Vector, distance }
import ../visitor { Visitor }

test "each flame streams behind its own motion, as hard as the real one does" (
  level: Level,
  seed: u32,
  angle: u8,
) {
  var scene = just_woken(level, seed)
  before = scene.flames()
  _ = scene.advance(Vector.at_angle(F64(angle)), 0.05)
  for i, look in looks_of(scene.flames(), scene.game) {
    moved = look.place - Vector.of(before[i].position)
    expect (look.velocity - moved / 0.05).length() < 0.002
    expect look.velocity.length().is_near(scene.game.candle.velocity.length(), 0.0002)
  }
}

test "nothing shows on either side of a stray, and then the real flame comes up with the rest" {
  var scene = Scene(Game(Hall(each(Level.all), 2), 2))
  while not scene.game.is_over() {
    var before = List<Look>()
    while scene.game.phase != :gliding {
      before = looks_of(scene.flames(), scene.game)
      _ = scene.advance(Vector {}, 0.1)
    }

    expect (before + looks_of(scene.flames(), scene.game)).all(look => look.alpha == 0.0)
    for _ in 0..8 {
      _ = scene.advance(Vector {}, 0.1)
      looks = looks_of(scene.flames(), scene.game)
      expect looks.count(look => look.alpha == looks[0].alpha and look.alpha > 0.0) > 6
    }

    expect looks_of(scene.flames(), scene.game)[0].alpha == 1.0
    scene.walk_on()
  }
}

// The reflections that move just as the candle does are whole tiles away from it. So at a whole
// number of pixels to the tile, they have to match it pixel for pixel.
fn visitor_at_sixty_pixels(seed: Int, is_on_phone: Bool) -> Visitor {
  var visitor = Visitor(seed: seed, is_on_phone: is_on_phone)
  if is_on_phone { visitor.tab.resize(366, 800) } else { visitor.tab.resize(546, 620) }
  visitor.hold([])
  one_tile = visitor.pixel_of(Point { x: 10_000 }) - visitor.pixel_of(Point {})
  expect one_tile.length().is_near(60.0, 0.000001)
  visitor
}

// No other flame, lamp or wall is near enough to be drawn over it.
fn stands_alone(flame: Flame, scene: Scene) -> Bool {
  places = scene.flames().map(other => other.position) + scene.game.hall.lamps()
  places.count(place => distance(place, flame.position) < 0.7) == 1
    and scene.game.hall.level.distance_outside(flame.position) < -4_500
}

fn lone_followers(scene: Scene) -> List<Flame> {
  scene.flames().filter(flame => {
    not flame.is_mine()
      and flame.presence() == 1.0
      and moves_like_candle(flame)
      and stands_alone(flame, scene)
  })
}

// The blue in every pixel of the flame's body, and in a cross that reaches well past its saucer.
// The pools of light on the floor differ from place to place, but have little blue.
fn portrait(visitor: Visitor, place: Point) -> List<Int> {
  // The canvas is stretched by a fraction of a pixel, so this aims at the middles of its pixels.
  pixel = visitor.pixel_of(place)
  wick = Vector { x: pixel.x.floor() + 0.5, y: pixel.y.floor() + 0.5 }
  var blues = List<Int>()
  for x in -24..=24 {
    for y in -24..=24 {
      if x == 0 or y == 0 or (x.abs() <= 7 and -18 <= y <= 3) {
        blues.push(visitor.tab.color_at(css("canvas"), wick.x + F64(x), wick.y + F64(y)).b)
      }
    }
  }

  blues
}

fn worst_mismatch(visitor: Visitor) -> Int {
  real = visitor.twin.flames()[0]
  followers = lone_followers(visitor.twin)
  expect stands_alone(real, visitor.twin) and not followers.is_empty()
  mine = portrait(visitor, real.position)
  expect mine.count(blue => blue > 200) >= 8
  var worst = 0
  for follower in followers {
    for i, blue in portrait(visitor, follower.position) {
      worst = max(worst, (blue - mine[i]).abs())
    }
  }

  worst
}

// The pools of light and the glass's sheen can differ by this much. An edge that's out by a pixel
// differs by several times as much.
const floor_noise = 32

test "the real flame is painted just like a reflection, at rest, moving or weak" with test_tabs {
  set_time_limit(3m)
  var visitor = visitor_at_sixty_pixels(seed: 79, is_on_phone: each(false, true))
  expect worst_mismatch(visitor) <= floor_noise
  visitor.hold(["right"], frames: 4)
  expect visitor.gauge("Pace") > 30 and worst_mismatch(visitor) <= floor_noise
  visitor.hold(["right"], frames: 15)
  expect visitor.gauge("Flame") < 95 and worst_mismatch(visitor) <= floor_noise
}

// These are the flames that have to look alike: the real one first, and then its reflections.
fn in_full_view(scene: Scene) -> List<Flame> {
  flames_inside(scene).filter(flame => flame.presence() == 1.0)
}

// Where a point beside the candle appears beside this flame.
fn image_of(point: Point, flame: Flame) -> Point {
  var image = point
  for mirror in (flame.phantom else return point).reflection.mirrors {
    image = mirror.reflect(image)
  }

  image
}

// The candle is against the top wall, and this is on the wall, `along` to its right.
fn on_top_wall(scene: Scene, along: Int) -> Point {
  scene.game.candle.position.plus(Point { x: along, y: -candle_radius })
}

// Twins that meet at the glass flash in the same place, so this is often more than 1.
fn flashes_at(place: Point, scene: Scene) -> F64 {
  scene.flames().sum(flame => {
    (from, to) =
      (image_of(on_top_wall(scene, -2_600), flame), image_of(on_top_wall(scene, 2_600), flame))
    is_on_it = distance(from, place) + distance(place, to) < distance(from, to) + 0.001
    if is_on_it { visibility(flame, scene.game) } else { 0.0 }
  })
}

// A flash is under three pixels wide, so this takes the bluest of the pixels around the place.
fn blue_at(visitor: Visitor, place: Point) -> F64 {
  blues = [-60, 0, 60].map(step => visitor.color_at(place.plus(Point { x: step, y: step })).b)
  F64(blues.max() else panic("there are three"))
}

test "a knock flashes beside every reflection, turned as it is, and as brightly" with test_tabs {
  set_time_limit(3m)
  var visitor = Visitor(seed: 79)
  visitor.tab.resize(1280, 800)
  while visitor.twin.game.knocks() == 0 { visitor.hold(["up"]) }

  // By now the flash has faded enough that two on top of each other can be told from one.
  visitor.hold([], frames: 4)
  scene = copy visitor.twin
  flames = in_full_view(scene)
  expect scene.game.candle.position.y < candle_radius + 50 and flames.size >= 24
  expect flames.count(flame => flame.turn(Vector { y: 1.0 }).y.abs() < 0.5) >= 6

  // Two of these are near the ends of the flash, and two are beyond them.
  probes = [-2_200, 2_200, -3_400, 3_400].map(along => on_top_wall(scene, along))
  places = flames.flat_map(flame => probes.map(probe => image_of(probe, flame)))
  during = places.map(place => blue_at(visitor, place))
  visitor.hold([], frames: 4)
  after = places.map(place => blue_at(visitor, place))
  one_flash = (during[0] - after[0]) / flashes_at(places[0], scene)
  expect one_flash > 40.0

  // The sheen on a pane drifts by up to 7 meanwhile.
  for i, place in places {
    expect (during[i] - after[i]).is_near(one_flash * flashes_at(place, scene), 10.0)
  }
}

// How much light a pool adds at each distance from a whole flame, in tiles. This is the tests' own
// copy of the sprite's shape.
const pool_shape = [(0.0, 0.3), (0.198, 0.2), (0.462, 0.09), (0.858, 0.025), (1.32, 0.0)]

fn pool_at(place: Point, flame: Flame, game: Game) -> F64 {
  gap = distance(place, flame.position)
  i = pool_shape.find_where(((radius, _)) => radius > gap) else return 0.0
  ((near, bright), (far, dim)) = (pool_shape[i - 1], pool_shape[i])
  visibility(flame, game) * (bright + (dim - bright) * (gap - near) / (far - near))
}

// How far the place is from the middle of its tile's dark diamond, whose edge is at 5,000.
fn depth_in_tile(place: Point) -> Int {
  (place.x % 10_000 - 5_000).abs() + (place.y % 10_000 - 5_000).abs()
}

// How far the place is outside the nearest lamp's shadow, in tiles. It's negative inside one.
fn beyond_shadow(place: Point, hall: Hall) -> F64 {
  gaps = hall.lamps().map(lamp => distance(place, lamp.plus(Point { y: -1_500 })) - 0.5)
  gaps.min() else panic("there's no lamp")
}

// It's clear of the walls, the edges of diamonds and shadows, and each flame's body and saucer.
fn is_open_floor(place: Point, flames: [Flame], hall: Hall) -> Bool {
  hall.level.distance_outside(place) < -600
    and (depth_in_tile(place) - 5_000).abs() > 400
    and beyond_shadow(place, hall).abs() > 0.025
    and not flames.any(flame => {
      place.is_within(1_900, flame.position)
        or place.is_within(3_000, flame.position.plus(Point { y: -1_500 }))
    })
}

// The light of the pools alone. Silver, from the glass and the dark lamps, cancels out of this, and
// the floor's own color, its diamonds and a lamp's shadow are allowed for. A lantern's outline is
// too bright to tell.
fn warmth_at(visitor: Visitor, place: Point) -> F64? {
  color = visitor.color_at(place)
  if color.b == 255 { return none }
  share = if beyond_shadow(place, visitor.twin.game.hall) < 0.0 { 0.4 } else { 1.0 }
  warmth = (F64(color.r) - F64(color.b) * 176.0 / 245.0) / share + 4.2
  if depth_in_tile(place) < 5_000 { warmth / 0.7 } else { warmth }
}

// The light on the floor around one flame: what's seen, and what its own pool and all the pools
// together would give.
data Reading { seen: F64 = 0.0, own: F64 = 0.0, all: F64 = 0.0 }

fn reading_around(flame: Flame, visitor: Visitor) -> Reading {
  (game, flames) = (visitor.twin.game, visitor.twin.flames())
  var reading = Reading {}
  for radius in [0.21, 0.28, 0.35, 0.42] {
    for i in 0..16 {
      place = flame.position.plus((Vector.at_angle(F64(i) * tau / 16.0) * radius).to_point())
      if not is_open_floor(place, flames, game.hall) { continue }
      warmth = warmth_at(visitor, place) else continue
      reading.seen += warmth
      reading.own += pool_at(place, flame, game)
      reading.all += flames.sum(other => pool_at(place, other, game))
    }
  }

  reading
}

// The Labyrinth has so many flames that each pool is dimmed, and the Vestibule doesn't.
test "the real flame adds the same pool of light as each reflection" with test_tabs {
  set_time_limit(3m)
  var visitor = Visitor(level: each(Level.vestibule, Level.labyrinth), seed: 79)
  visitor.tab.resize(1280, 800)
  visitor.hold([])
  readings = in_full_view(visitor.twin).map(flame => reading_around(flame, visitor))
  scale = readings.sum(reading => reading.seen) / readings.sum(reading => reading.all)
  expect readings.size >= 24 and scale > 50.0

  // Pools run together, so a flame's own is what's left once its neighbors' are taken away.
  for reading in readings {
    left = reading.seen / scale - (reading.all - reading.own)
    expect (left / reading.own).is_near(1.0, 0.06)
  }
}
