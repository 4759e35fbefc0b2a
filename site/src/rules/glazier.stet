// Puts up a hall's mirrors. No pane is allowed to close a loop with the others or with the walls,
// so no part of the floor is ever sealed off.
import random { Rng }
import ./level { Level }
import ./mirror { Mirror, Slant }
import ./point { Point, tile }

// A pane that doesn't fit is thrown away, and this many may be tried for each one that's wanted.
const tries_per_pane = 40

type Glazier {
  mirrors: List<Mirror>,
  // Every corner of a tile has a number, which it shares with those that glass joins it to.
  groups: Map<Point, Int>,
  // The middles of the tiles that can't take a diagonal pane.
  full_tiles: Set<Point>,
}

// The four walls and then the panes. No pane crosses a tile whose middle is in `kept_free`.
pub fn put_up_mirrors(level: Level, kept_free: [Point], edit rng: Rng) -> List<Mirror> {
  var glazier = Glazier {
    mirrors: walls(level),
    groups: corners(level),
    full_tiles: Set.of(kept_free),
  }

  wanted = glazier.mirrors.size + level.panes
  for _ in 0..level.panes * tries_per_pane {
    if glazier.mirrors.size == wanted { break }
    start = corner(rng.between(0, level.columns), rng.between(0, level.rows))
    slant = Slant.all[rng.below(4)]
    length = if slant is :level | :upright { rng.between(1, 2) } else { 1 }
    glazier.try_pane(start, slant, length)
  }

  glazier.mirrors
}

fn Glazier.try_pane(edit self, from: Point, slant: Slant, length: Int) {
  step = slant.step()
  touched = List.filled_by(length + 1, i => from.plus(Point { x: step.x * i, y: step.y * i }))

  // A corner that's outside the hall has no group, and two in one group would close a loop.
  joined = Set.of(touched.filter_map(point => @groups.get(point)))
  if joined.size < touched.size { return }

  if slant is :falling | :rising {
    middle = from.plus(Point { x: step.x / 2, y: step.y / 2 })
    if @full_tiles.has(middle) { return }
    @full_tiles.add(middle)
  }

  merged = @groups.get(from) else panic("the pane starts outside the hall")
  for _, edit group in @groups {
    if joined.has(group) { group = merged }
  }

  @mirrors.push(Mirror { slant, from, to: touched[length] })
}

fn corner(column: Int, row: Int) -> Point { Point { x: column * tile, y: row * tile } }

fn walls(level: Level) -> List<Mirror> {
  (right, bottom) = (level.columns, level.rows)
  [
    Mirror { slant: :level, from: corner(0, 0), to: corner(right, 0) },
    Mirror { slant: :level, from: corner(0, bottom), to: corner(right, bottom) },
    Mirror { slant: :upright, from: corner(0, 0), to: corner(0, bottom) },
    Mirror { slant: :upright, from: corner(right, 0), to: corner(right, bottom) },
  ]
}

// The corners on the walls start out in one group, and each of the others in its own.
fn corners(level: Level) -> Map<Point, Int> {
  var groups = Map<Point, Int>()
  for column in 0..=level.columns {
    for row in 0..=level.rows {
      is_inside = 0 < column < level.columns and 0 < row < level.rows
      groups[corner(column, row)] = if is_inside { groups.size } else { 0 }
    }
  }

  groups
}
