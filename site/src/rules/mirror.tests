import ./point { Point }

fn at(x: Int, y: Int) -> Point { Point { x, y } }

const level = Mirror { slant: :level, from: at(0, 10_000), to: at(10_000, 10_000) }
const upright = Mirror { slant: :upright, from: at(10_000, 0), to: at(10_000, 10_000) }
const falling = Mirror { slant: :falling, from: at(10_000, 0), to: at(20_000, 10_000) }
const rising = Mirror { slant: :rising, from: at(0, 10_000), to: at(10_000, 0) }

expect level.reflect(at(2_000, 3_000)) == at(2_000, 17_000)
expect upright.reflect(at(2_000, 3_000)) == at(18_000, 3_000)
expect falling.reflect(at(12_000, 7_000)) == at(17_000, 2_000)
expect rising.reflect(at(2_000, 3_000)) == at(7_000, 8_000)

test "reflecting twice in one mirror gives back the original" (x: i16, y: i16) {
  mirror = each(level, upright, falling, rising)
  expect mirror.reflect(mirror.reflect(at(x, y))) == at(x, y)
}

test "the candle can come up to the glass, and no closer" {
  expect upright.lets_pass(at(0, 5_000), at(8_400, 5_000))
  expect not upright.lets_pass(at(0, 5_000), at(8_401, 5_000))
}

test "a long step can't jump over the glass, but can go past its end" {
  expect not upright.lets_pass(at(5_000, 5_000), at(15_000, 5_000))
  expect upright.lets_pass(at(5_000, 11_600), at(15_000, 11_600))
}

test "there's room to pass between a diagonal pane and the corner of its tile" {
  expect is_clear([rising, level], at(0, 5_000), at(5_000, 0))
  expect not is_clear([rising, level], at(0, 5_000), at(10_000, 5_000))
}
