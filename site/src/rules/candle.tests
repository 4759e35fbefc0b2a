import ./mirror { Mirror }
import ./point { Point }
import ./vector { Vector }

const east = Vector { x: 1.0 }
const frame = 1.0 / 60.0

fn at(x: Int, y: Int) -> Point { Point { x, y } }

const wall = Mirror { slant: :upright, from: at(10_000, -50_000), to: at(10_000, 50_000) }

// Returns how many times the candle knocked against the glass.
fn hold(edit candle: Candle, steering: Vector, frames: Int, mirrors: [Mirror]) -> Int {
  var knocks = 0
  for _ in 0..frames {
    if candle.glide(steering, frame, mirrors) is not none { knocks += 1 }
  }

  knocks
}

test "steering without a pause is safe for a second, and blows the flame out within four" {
  var candle = Candle(at(0, 0))
  _ = hold(edit candle, east, 60, [])
  expect candle.strength == 1.0
  _ = hold(edit candle, east, 60, [])
  expect candle.is_too_fast() and 0.0 < candle.strength < 1.0
  _ = hold(edit candle, east, 120, [])
  expect candle.is_out()
}

test "short pushes cross any distance with a whole flame" {
  var candle = Candle(at(0, 0))
  for _ in 0..20 {
    _ = hold(edit candle, east, 40, [])
    expect candle.strength == 1.0
    _ = hold(edit candle, Vector {}, 15, [])
  }

  expect candle.position.x > 120_000 and candle.position.y == 0
}

test "a weakened flame recovers at rest" {
  var candle = Candle(at(0, 0))
  _ = hold(edit candle, east, 150, [])
  expect candle.strength < 0.7
  _ = hold(edit candle, Vector {}, 500, [])
  expect candle.strength == 1.0
}

test "two keys at once are no faster than one" {
  var straight = Candle(at(0, 0)), slanted = Candle(at(0, 0))
  _ = hold(edit straight, east, 50, [])
  _ = hold(edit slanted, Vector { x: 1.0, y: 1.0 }, 50, [])
  expect slanted.velocity.length().is_near(straight.velocity.length(), 0.0001)
}

test "running into glass is one knock, however long the candle then leans on it" {
  var candle = Candle(at(0, 0))
  expect hold(edit candle, east, 90, [wall]) == 1
  expect 0.7 < candle.strength < 0.9
  expect hold(edit candle, east, 200, [wall]) == 0
  expect 8_350 < candle.position.x <= 8_400 and candle.position.y == 0
}

test "the candle slides along glass that it meets at a slant" {
  var candle = Candle(at(8_000, 0))
  _ = hold(edit candle, Vector { x: 1.0, y: 1.0 }, 120, [wall])
  expect candle.position.x <= 8_400 and candle.position.y > 10_000
}

test "the candle slips around the end of a pane that it only clips" {
  pane = Mirror { slant: :upright, from: at(10_000, 1_200), to: at(10_000, 11_200) }
  var candle = Candle(at(5_000, 0))
  _ = hold(edit candle, east, 120, [pane])
  expect candle.position.x > 12_000
}
