import ./beam
import ./game { Event, Game, reach }
import ./hall { Hall }
import ./level { Level }
import ./mirror { Mirror }
import ./multitude { Multitude }
import ./player { Playable, awake_in, flames_inside, frames_in_a_second, just_woken }
import ./reflection { askew }
import ./vector { Vector }

// Steers to the next dark lamp. Returns how many frames had a false flame on top of a dark lamp.
fn light_a_lamp(edit scene: Scene) -> Int {
  var near_misses = 0
  lit_before = scene.game.is_lit
  scene.walk_to(player.next_goal(scene.game), after_frame: now => {
    if now.game.phase == :blinded(:dazzled) { return }
    expect now.game.is_lit == lit_before
    for lamp in now.game.dark_lamps() {
      is_covered =
        now.flames().any(flame => not flame.is_mine() and flame.position.is_within(reach, lamp))
      if is_covered { near_misses += 1 }
    }
  })

  expect scene.game.phase == :blinded(:dazzled)
  near_misses
}

test "reflections pass over dark lamps without lighting them" {
  var scene = Scene(Game(Hall(:gallery, 3), 3))
  expect light_a_lamp(edit scene) > 10
  expect scene.game.lamps_lit() == 1
}

test "each lamp that's lit adds a multitude of its own" {
  var scene = Scene(Game(Hall(:gallery, 3), 3))
  expect scene.flames().all(flame => flame.origin == :candle)
  for lamp in 0..3 {
    _ = light_a_lamp(edit scene)
    expect scene.flames().count(flame => flame.origin == :lamp(lamp)) == 1 + 28
    expect not scene.flames().any(flame => flame.origin == :lamp(lamp + 1))
  }
}

fn count_reflections(scene: Scene, origin: Origin) -> Int {
  scene.flames().count(flame => {
    flame.origin == origin and flame.phantom is not none and flame.presence() == 1.0
  })
}

test "in every size of hall, each lit lamp's whole multitude comes into full view, and stays" {
  (level, seed) = (each(Level.all), each(1..=4))
  var scene = Scene(Game(Hall(level, seed), seed))
  for lit in 0..=level.lamps {
    scene.rest(frames: 3 * frames_in_a_second)
    expect scene.game.lamps_lit() == lit
    for i, is_lit in scene.game.is_lit {
      whole = Multitude(scene.game.hall.lamp(i), scene.game.hall, 28).phantoms.size
      expect whole > 0 and count_reflections(scene, :lamp(i)) == if is_lit { whole } else { 0 }
    }

    scene.walk_on()
  }
}

test "a scene that's made of a game under way shows the lamps that are already lit" {
  var scene = Scene(Game(Hall(:gallery, 3), 3))
  _ = light_a_lamp(edit scene)
  expect Scene(scene.game).flames().count(flame => flame.origin == :lamp(0)) == 1 + 28
}

test "when the candle's bearer wakes, only the real flame is real, and none is dimmer" {
  var scene = Scene(Game(Hall(:gallery, 3), 3))
  scene.wake()
  expect scene.flames().count(flame => flame.is_mine()) == 1
  expect scene.flames().size >= 24 and scene.flames().all(flame => flame.presence() == 1.0)
}

fn rivals_of_candle(scene: Scene) -> Int {
  flames_inside(scene)
    .count(flame => flame.origin == :candle and not flame.is_mine() and flame.presence() == 1.0)
}

test "the candle's bearer wakes among dozens of reflections" {
  level = each(Level.all)
  for seed in 1..=100 { expect rivals_of_candle(just_woken(level, seed)) >= 24 }
}

// Left to chance, these would have 16 or fewer.
test "a stray passes over the bare parts of a hall" {
  (level, seed) = each(
    (Level.vestibule, 238),
    (:vestibule, 1_727),
    (:vestibule, 7_909),
    (:gallery, 251),
    (:gallery, 367),
  )
  expect rivals_of_candle(just_woken(level, seed)) >= 24
}

// Plays on until the bearer next comes out of the dark. It leaves the reflections out until then,
// since tracing them takes most of the time.
fn wake_again(edit scene: Scene, is_reckless: Bool) {
  var game = copy scene.game
  if is_reckless { game.snuff() } else { game.walk_on() }
  scene = Scene(game)
  expect scene.advance(Vector {}, 3.0) is some(:woke(_))
}

test "on entering, after a lamp and after a match, the bearer wakes among dozens on the floor" {
  (level, seed) = (each(Level.all), each(1..=15))
  var scene = just_woken(level, seed)
  expect rivals_of_candle(scene) >= 24
  for is_reckless in [true, false, false] {
    wake_again(edit scene, is_reckless)
    expect rivals_of_candle(scene) >= 24
  }

  expect scene.game.lamps_lit() == 2 and scene.game.matches == 1
}

test "a flame moves the way that `turn` says" {
  var scene = awake_in(:gallery, 3)
  before = scene.flames()
  scene.steer(Vector { x: 0.8, y: 0.3 }, frames: 1)
  after = scene.flames()
  step = Vector.of(after[0].position.minus(before[0].position))
  expect step.length() > 0.0
  for i, flame in before {
    expect after[i].position == flame.position.plus(flame.turn(step).to_point())
  }
}

test "one askew direction tells apart all eight ways that a reflection can move" {
  flames = just_woken(:labyrinth, 7).flames()
  expect Set.of(flames.map(flame => flame.turn(askew).to_point())).size == 8
  for flame in flames[1..] {
    expect flame.phantom?.reflection.moves_like_source() == player.moves_like_candle(flame)
  }
}

test "there's one guess for each waking, and only a wrong one costs time" {
  var scene = Scene(Game(Hall(:gallery, 3), 3))
  expect scene.guess(Vector.of(scene.game.candle.position)) is none
  scene.rest(frames: 2 * frames_in_a_second)
  started = scene.game.seconds
  expect scene.guess(Vector { x: -5.0 }) is none and scene.can_guess()
  expect scene.guess(Vector.of(scene.game.candle.position))?.is_mine() == true
  expect scene.guess(Vector.of(scene.flames()[1].position)) is none
  expect scene.game.seconds == started

  _ = light_a_lamp(edit scene)
  scene.rest(frames: 3 * frames_in_a_second)
  before = scene.game.seconds
  expect scene.guess(Vector.of(scene.game.hall.lamp(0)))?.origin == :lamp(0)
  expect scene.game.seconds == before + 20.0
}

test "pointing beyond the walls is no guess" {
  var scene = awake_in(:gallery, 3)
  outside = scene.flames()
      .first_where(flame => scene.game.hall.level.distance_outside(flame.position) > 3_500)
    else panic("there's no flame outside")
  expect scene.guess(Vector.of(outside.position)) is none and scene.can_guess()
}

// Plays a scene, and keeps count of the reflections on show that no ray of light makes.
type Watch {
  scene: Scene,
  // How many frames each of those has gone without a ray.
  without_ray: Map<(Origin, List<Mirror>), Int> = Map(),
  longest_without: Int = 0,
  // These count a reflection once for each frame.
  shown: Int = 0,
  shown_without: Int = 0,
}

fn Watch.new(level: Level, seed: Int) -> Watch { Watch { scene: awake_in(level, seed) } }

Watch is Playable {
  fn game_so_far(self) -> read Game { @scene.game }

  fn play_frame(edit self, steering: Vector) -> Event? {
    event = @scene.play_frame(steering)
    var without_ray = Map<(Origin, List<Mirror>), Int>()
    for flame in @scene.flames() {
      reflection = flame.phantom?.reflection else continue
      @shown += 1
      if beam.has_ray(reflection.source, reflection.mirrors) { continue }
      key = (flame.origin, reflection.mirrors)
      frames_without = 1 + (@without_ray.get(key) else 0)
      without_ray[key] = frames_without
      @longest_without = max(@longest_without, frames_without)
      @shown_without += 1
    }

    @without_ray = without_ray
    event
  }
}

// Short pushes leave the candle near to where its light was last traced, and gentle ones creep.
type Push { x: i8, y: i8, frames: u8 }
type Pushes = List<Push> where it.size <= 12

test "however the candle is steered, a reflection that no light makes is gone in a second" (
  level: Level,
  seed: u32,
  pushes: Pushes,
) {
  var watch = Watch(level, seed)
  for push in pushes {
    watch.steer(Vector { x: F64(push.x), y: F64(push.y) } / 100.0, frames: push.frames)
  }

  expect watch.longest_without <= frames_in_a_second
}

test "a reflection that loses its light to a slow candle fades, and doesn't blink out" {
  var watch = Watch(:vestibule, 0)
  watch.steer(Vector { x: -0.56, y: 0.23 }, frames: 72)
  expect 28 <= watch.longest_without <= frames_in_a_second
}

test "a candle that's come to rest has only reflections that light makes" {
  var watch = Watch(each(Level.all), each(1..=3))
  for turn in 0..6 {
    watch.steer(Vector.at_angle(F64(turn)), frames: 6)
    watch.rest(frames: 140)
    expect watch.without_ray.is_empty() and watch.longest_without <= frames_in_a_second
  }
}

test "on walks to a lamp, at a creep or a stroll, light makes nine in ten of the reflections" {
  (level, effort) = (each(Level.all), each(0.15, 1.0))
  var shown = 0, shown_without = 0
  for seed in 1..=4 {
    var watch = Watch(level, seed)
    watch.walk_to(player.next_goal(watch.scene.game), effort: effort, most_frames: 400)
    expect watch.longest_without <= frames_in_a_second
    shown += watch.shown
    shown_without += watch.shown_without
  }

  expect 0 < shown_without * 10 <= shown
}
