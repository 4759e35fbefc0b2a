import ./hall { Hall }
import ./level { Level }
import ./player { Playable, frame }
import ./point { Point }
import ./vector { Vector, distance }

test "a careful player can light every lamp and leave, in any hall" (level: Level, seed: u32) {
  var game = Game(Hall(level, seed), seed)
  for _ in 0..=level.lamps { game.walk_on() }
  expect game.phase == :escaped and game.matches == spare_matches
  expect game.marks.count(mark => mark.event == :lamp_lit) == level.lamps
}

test "the trail is where the candle went, and is only marked blind where it strayed" {
  (level, seed) = (each(Level.all), each(1..=3))
  var game = Game(Hall(level, seed), seed), visited = Set<Point>(), strays = 0
  while not game.is_over() {
    strays += 1
    game.walk_to(player.next_goal(game), after_frame: now => { visited.add(now.candle.position) })
  }

  steps = game.trail.steps
  expect steps[1..].all(step => step.is_blind or visited.has(step.at))
  for place in visited { expect steps.any(step => step.at.is_within(1_000, place)) }
  runs = List.filled_by(steps.size - 1, i => steps[i + 1].is_blind and not steps[i].is_blind)
  expect runs.count(it => it) == strays
}

test "the candle strays in the dark, away from where it was last seen" (level: Level, seed: u32) {
  var game = Game(Hall(level, seed), seed)
  game.wake()
  expect distance(game.candle.position, game.hall.entrance) > 0.9
  expect game.seconds == 0.0 and game.trail.length() == 0.0
}

// In these halls, no middle of a tile within a few steps is well away from everything.
test "a candle that strays in a cramped place doesn't end up at a lamp or the exit" {
  (seed, first_lamp) = (each(1_662, 3_075, 7_815, 7_930), each(0, 1))
  var game = Game(Hall(:vestibule, seed), seed)
  for lit, goal in [game.hall.lamp(first_lamp), game.hall.lamp(1 - first_lamp)] {
    game.wake()
    game.rest(frames: 1)
    expect game.lamps_lit() == lit
    for place in game.hall.lamps() + [game.hall.exit()] {
      expect distance(game.candle.position, place) > 0.9
    }

    game.walk_to(goal)
  }
}

test "from anywhere, and welcome or not, a stray ends away from its start, the lamps and the exit" (
  level: Level,
  seed: u32,
  x: u32,
  y: u32,
) {
  hall = Hall(level, seed)
  start = Point { x: Int(x) % (level.columns * tile), y: Int(y) % (level.rows * tile) }
  from = if is_clear(hall.mirrors, start, start) { start } else { hall.lamp(0) }
  is_welcome = each(true, false)
  var rng = random.new(seed)
  end = blind_route(from, hall, edit rng, (_, _) => is_welcome).end()
  for place in hall.lamps() + [hall.exit(), from] { expect distance(end, place) > 0.9 }
}

test "the exit stays shut while a lamp is dark" {
  var game = Game(Hall(:vestibule, 1), 1)
  game.walk_to(game.hall.lamp(0))
  game.walk_to(game.hall.exit())
  expect distance(game.candle.position, game.hall.exit()) < 0.1
  expect game.phase == :gliding and game.is_lit == [true, false]
}

test "two matches relight the candle, and the third time it stays out" {
  var game = Game(Hall(:vestibule, 1), 1)
  for left in [1, 0] {
    game.snuff()
    expect game.phase == :blinded(:snuffed)
    game.wake()
    expect game.matches == left and game.candle.strength == 1.0
  }

  game.snuff()
  expect game.phase == :lost
  expect game.advance(Vector { x: 1.0 }, 5.0) is none and game.phase == :lost
}

test "the knock that puts the flame out is counted, and marked where it happened" {
  var game = Game(Hall(:vestibule, 1), 1)
  game.snuff()
  [.., knock, snuffed] = game.marks else panic("nothing happened")
  expect snuffed.event == :snuffed and knock.event is :knock(_)
  expect knock.at == snuffed.at and knock.seconds == snuffed.seconds
}

test "every knock is marked, whatever else happens at that moment" (
  level: Level,
  seed: u32,
  angles: List<u8>,
) {
  var game = Game(Hall(level, seed), seed), knocked_at = List<Point>()
  for angle in angles {
    steering = Vector.at_angle(F64(angle))
    for _ in 0..80 {
      var candle = copy game.candle
      if game.phase == :gliding and candle.glide(steering, frame, game.hall.mirrors) is not none {
        knocked_at.push(candle.position)
      }

      _ = game.advance(steering, frame)
    }
  }

  expect game.marks.filter(mark => mark.event is :knock(_)).map(mark => mark.at) == knocked_at
  expect game.knocks() == knocked_at.size
}

test "however it's been steered, the candle can still get to a lamp" (
  seed: u16,
  pushes: List<(i8, i8)>,
) {
  var game = Game(Hall(:labyrinth, seed), seed)
  for (x, y) in pushes {
    game.wake()
    game.steer(Vector { x: F64(x), y: F64(y) }, frames: 30)
    game.rest(frames: 80)
  }

  before = game.lamps_lit()
  game.walk_on()
  expect game.lamps_lit() > before
}
