// The steps behind `passing_keeps_clear`.
part of mirror

proof fn strip_keeps_clear(
  strip: Slant,
  mirror: Mirror,
  start: Point,
  end: Point,
  s: Int,
  t: Int,
  whole: Int,
) {
  require 0 <= s <= whole and 0 <= t <= whole

  spec dx = blend(start.x, end.x, s, whole) - blend(mirror.from.x, mirror.to.x, t, whole)
  spec dy = blend(start.y, end.y, s, whole) - blend(mirror.from.y, mirror.to.y, t, whole)
  claim if mirror.is_parted_by(strip, start, end) {
    dx * dx + dy * dy >= (candle_radius * whole) * (candle_radius * whole)
  }

  if not mirror.is_parted_by(strip, start, end) { return }
  (a, b) = (strip.offset(start), strip.offset(end))
  (c, d) = (strip.offset(mirror.from), strip.offset(mirror.to))
  blends_stay_apart(a, b, c, d, strip.clearance(), s, t, whole)
  match strip {
    :level => square_grows(candle_radius * whole, dy)
    :upright => square_grows(candle_radius * whole, dx)
    :falling => diagonal_gap_is_enough(dx, -dy, whole)
    :rising => diagonal_gap_is_enough(dx, dy, whole)
  }
}

// If two ranges are `gap` apart, so is anything in one from anything in the other.
proof fn blends_stay_apart(a: Int, b: Int, c: Int, d: Int, gap: Int, s: Int, t: Int, whole: Int) {
  require 0 <= s <= whole and 0 <= t <= whole
  require min(a, b) - max(c, d) >= gap or min(c, d) - max(a, b) >= gap
  claim (blend(a, b, s, whole) - blend(c, d, t, whole)).abs() >= gap * whole
}

proof fn square_grows(small: Int, large: Int) {
  require 0 <= small <= large.abs()
  claim small * small <= large * large
}

proof fn diagonal_gap_is_enough(dx: Int, dy: Int, whole: Int) {
  require 0 <= whole and (dx + dy).abs() >= diagonal_radius * whole
  claim dx * dx + dy * dy >= (candle_radius * whole) * (candle_radius * whole)
}
