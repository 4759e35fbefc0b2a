import ./hall { Hall }
import ./level { Level }
import ./player
import ./point { Point }
import ./vector { Vector, distance }

const frame = 1.0 / 40.0

fn wake(edit game: Game) {
  while game.phase is :blinded(_) { _ = game.advance(Vector {}, frame) }
}

// Stops when the phase changes, or after a minute and a half.
fn walk_to(edit game: Game, goal: Point) {
  wake(edit game)
  var way = player.way_to(goal, game)
  for _ in 0..3_600 {
    if game.phase is not :gliding { return }
    _ = game.advance(player.steer_along(edit way, game), frame)
  }
}

// Throws the candle from side to side until the knocks put it out.
fn snuff(edit game: Game) {
  wake(edit game)
  var way = 1.0
  while game.phase is :gliding {
    if game.advance(Vector { y: way }, frame) is some(:knock(_)) { way = -way }
    if game.candle.velocity.length() < 0.01 { way = -way }
  }
}

test "a careful player can light every lamp and leave, in any hall" (level: Level, seed: u32) {
  var game = Game(Hall(level, seed), seed)
  for _ in 0..=level.lamps { walk_to(edit game, player.next_goal(game)) }
  expect game.phase == :escaped and game.matches == spare_matches
  expect game.marks.count(mark => mark.event == :lamp_lit) == level.lamps
}

test "the trail is where the candle went, and is only marked blind where it strayed" {
  (level, seed) = (each(Level.all), each(1..=3))
  var game = Game(Hall(level, seed), seed), visited = Set<Point>(), strays = 0
  while not game.is_over() {
    wake(edit game)
    strays += 1
    var way = player.way_to(player.next_goal(game), game)
    while game.phase == :gliding {
      _ = game.advance(player.steer_along(edit way, game), frame)
      visited.add(game.candle.position)
    }
  }

  steps = game.trail.steps
  expect steps[1..].all(step => step.is_blind or visited.has(step.at))
  for place in visited { expect steps.any(step => step.at.is_within(1_000, place)) }
  runs = List.filled_by(steps.size - 1, i => steps[i + 1].is_blind and not steps[i].is_blind)
  expect runs.count(it => it) == strays
}

test "the candle strays in the dark, away from where it was last seen" (level: Level, seed: u32) {
  var game = Game(Hall(level, seed), seed)
  wake(edit game)
  expect distance(game.candle.position, game.hall.entrance) > 0.9
  expect game.seconds == 0.0 and game.trail.length() == 0.0
}

// In these halls, no middle of a tile within a few steps is well away from everything.
test "a candle that strays in a cramped place doesn't end up at a lamp or the exit" {
  (seed, first_lamp) = (each(1_662, 3_075, 7_815, 7_930), each(0, 1))
  var game = Game(Hall(:vestibule, seed), seed)
  for lit, goal in [game.hall.lamp(first_lamp), game.hall.lamp(1 - first_lamp)] {
    wake(edit game)
    _ = game.advance(Vector {}, frame)
    expect game.lamps_lit() == lit
    for place in game.hall.lamps() + [game.hall.exit()] {
      expect distance(game.candle.position, place) > 0.9
    }

    walk_to(edit game, goal)
  }
}

test "from anywhere, and welcome or not, a stray ends away from its start, the lamps and the exit" (
  level: Level,
  seed: u32,
  x: u32,
  y: u32,
) {
  hall = Hall(level, seed)
  start = Point { x: Int(x) % (level.columns * tile), y: Int(y) % (level.rows * tile) }
  from = if is_clear(hall.mirrors, start, start) { start } else { hall.lamp(0) }
  is_welcome = each(true, false)
  var rng = random.new(seed)
  end = blind_route(from, hall, edit rng, (_, _) => is_welcome).end()
  for place in hall.lamps() + [hall.exit(), from] { expect distance(end, place) > 0.9 }
}

test "the exit stays shut while a lamp is dark" {
  var game = Game(Hall(:vestibule, 1), 1)
  walk_to(edit game, game.hall.lamp(0))
  walk_to(edit game, game.hall.exit())
  expect distance(game.candle.position, game.hall.exit()) < 0.1
  expect game.phase == :gliding and game.is_lit == [true, false]
}

test "two matches relight the candle, and the third time it stays out" {
  var game = Game(Hall(:vestibule, 1), 1)
  for left in [1, 0] {
    snuff(edit game)
    expect game.phase == :blinded(:snuffed)
    wake(edit game)
    expect game.matches == left and game.candle.strength == 1.0
  }

  snuff(edit game)
  expect game.phase == :lost
  expect game.advance(Vector { x: 1.0 }, 5.0) is none and game.phase == :lost
}

test "the knock that puts the flame out is counted, and marked where it happened" {
  var game = Game(Hall(:vestibule, 1), 1)
  snuff(edit game)
  [.., knock, snuffed] = game.marks else panic("nothing happened")
  expect snuffed.event == :snuffed and knock.event is :knock(_)
  expect knock.at == snuffed.at and knock.seconds == snuffed.seconds
}

test "every knock is marked, whatever else happens at that moment" (
  level: Level,
  seed: u32,
  angles: List<u8>,
) {
  var game = Game(Hall(level, seed), seed), knocked_at = List<Point>()
  for angle in angles {
    steering = Vector.at_angle(F64(angle))
    for _ in 0..80 {
      var candle = copy game.candle
      if game.phase == :gliding and candle.glide(steering, frame, game.hall.mirrors) is not none {
        knocked_at.push(candle.position)
      }

      _ = game.advance(steering, frame)
    }
  }

  expect game.marks.filter(mark => mark.event is :knock(_)).map(mark => mark.at) == knocked_at
  expect game.knocks() == knocked_at.size
}

test "however it's been steered, the candle can still get to a lamp" (
  seed: u16,
  pushes: List<(i8, i8)>,
) {
  var game = Game(Hall(:labyrinth, seed), seed)
  for (x, y) in pushes {
    wake(edit game)
    for _ in 0..30 { _ = game.advance(Vector { x: F64(x), y: F64(y) }, frame) }
    for _ in 0..80 { _ = game.advance(Vector {}, frame) }
  }

  before = game.lamps_lit()
  walk_to(edit game, player.next_goal(game))
  expect game.lamps_lit() > before
}
