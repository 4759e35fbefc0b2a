// The lines that the player chalks where they think there's glass. They're drawn knowing only the
// size of the hall, so they can't give its mirrors away.
import ./game { Game }
import ./level { Level }
import ./mirror { Slant }
import ./point { Point, tile }
import ./vector { Vector }

// One side or one diagonal of a tile.
pub data Stretch { from: Point, slant: Slant }

pub fn Stretch.to(self) -> Point { @from.plus(@slant.step()) }

// Whether the straight line from `start` to `end` runs along all of it.
fn Stretch.lies_along(self, start: Point, end: Point) -> Bool {
  claim result == (is_on_line(@from, start, end) and is_on_line(@to(), start, end))

  proof line_through_both(self, start, end)
  @slant.offset(start) == @slant.offset(@from)
    and @slant.offset(end) == @slant.offset(@from)
    and is_between(@from, start, end)
    and is_between(@to(), start, end)
}

fn is_between(point: Point, a: Point, b: Point) -> Bool {
  min(a.x, b.x) <= point.x <= max(a.x, b.x) and min(a.y, b.y) <= point.y <= max(a.y, b.y)
}

spec fn is_on_line(point: Point, a: Point, b: Point) -> Bool {
  (b.x - a.x) * (point.y - a.y) == (b.y - a.y) * (point.x - a.x)
    and (a.x <= point.x <= b.x or b.x <= point.x <= a.x)
    and (a.y <= point.y <= b.y or b.y <= point.y <= a.y)
}

// A line that runs through both ends of a stretch has the stretch's slant.
proof fn line_through_both(stretch: Stretch, a: Point, b: Point) {
  spec (from, slant) = (stretch.from, stretch.slant)
  claim if is_on_line(from, a, b) and is_on_line(stretch.to(), a, b) {
    slant.offset(a) == slant.offset(from) and slant.offset(b) == slant.offset(from)
  }

  if is_on_line(from, a, b) and is_on_line(stretch.to(), a, b) {
    match slant {
      :level => prove a.y == b.y
      :upright => prove a.x == b.x
      :falling => prove b.x - a.x == b.y - a.y
      :rising => prove b.x - a.x == a.y - b.y
    }
  }
}

// It joins two corners of the hall's tiles, and isn't part of a wall.
spec fn Stretch.is_on_floor_of(self, level: Level) -> Bool {
  @from.x % tile == 0
    and @from.y % tile == 0
    and 0 < @from.x + @to().x < 2 * level.columns * tile
    and 0 < @from.y + @to().y < 2 * level.rows * tile
}

fn stretches_of(level: Level) -> List<Stretch> {
  claim every stretch in result { stretch.is_on_floor_of(level) }

  var stretches = List<Stretch>()
  for column in 0..level.columns {
    for row in 0..level.rows {
      corner = Point { x: column * tile, y: row * tile }
      if row > 0 { stretches.push(Stretch { from: corner, slant: :level }) }
      if column > 0 { stretches.push(Stretch { from: corner, slant: :upright }) }
      stretches.push(Stretch { from: corner, slant: :falling })
      stretches.push(Stretch { from: corner.plus(Point { y: tile }), slant: :rising })
    }
  }

  stretches
}

pub fn nearest_corner(place: Vector, level: Level) -> Point {
  Point {
    x: place.x.round().to_int_clamped(0, level.columns) * tile,
    y: place.y.round().to_int_clamped(0, level.rows) * tile,
  }
}

// The straight run of stretches between two corners, which is empty if there's none.
pub fn run_between(start: Point, end: Point, level: Level) -> List<Stretch> {
  claim every stretch in result {
    stretch.is_on_floor_of(level)
      and is_on_line(stretch.from, start, end)
      and is_on_line(stretch.to(), start, end)
  }

  stretches_of(level).filter(stretch => stretch.lies_along(start, end))
}

pub type Lines { pub readonly chalked: Set<Stretch> }

pub fn Lines.new() -> Lines { Lines { chalked: Set() } }

pub fn Lines.has_all(self, run: [Stretch]) -> Bool { run.all(stretch => @chalked.has(stretch)) }

// Chalks the whole run, or rubs it out if it was all chalked already.
pub fn Lines.toggle(edit self, run: [Stretch]) {
  spec was_whole = every stretch in run { (old @chalked).has(stretch) }
  claim every stretch in run { @chalked.has(stretch) == not was_whole }
  claim every other: Stretch {
    run.has(other) or @chalked.has(other) == (old @chalked).has(other)
  }

  if @has_all(run) {
    for stretch in run { @chalked.swap_remove(stretch) }
  } else {
    for stretch in run { @chalked.add(stretch) }
  }
}

pub data Verdict { stretch: Stretch, is_right: Bool }

// This is the only place where chalk meets the mirrors, and it says nothing until the game is over.
pub fn Lines.verdicts(self, game: Game) -> List<Verdict> {
  claim result.size == if game.phase is :escaped | :lost { @chalked.size } else { 0 }
  claim every verdict in result { @chalked.has(verdict.stretch) }
  claim every verdict in result {
    verdict.is_right == any pane in game.hall.panes() {
      is_on_line(verdict.stretch.from, pane.from, pane.to)
        and is_on_line(verdict.stretch.to(), pane.from, pane.to)
    }
  }

  var verdicts = List<Verdict>()
  if not game.is_over() { return verdicts }
  for stretch in @chalked {
    is_right = game.hall.panes().any(pane => stretch.lies_along(pane.from, pane.to))
    verdicts.push(Verdict { stretch, is_right })
  }

  verdicts
}
