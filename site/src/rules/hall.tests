import ./level { Level }
import ./point { Point }
import ./route { routes_from }
import ./vector { distance }

test "every hall can be built, with all its panes, and its lamps well apart" {
  level = each(Level.vestibule, Level.gallery, Level.ballroom, Level.labyrinth)
  for seed in 1..=25 {
    hall = Hall(level, seed)
    expect hall.mirrors.size == 4 + level.panes
    places = hall.lamps() + [hall.entrance, hall.exit()]
    for i, place in places {
      expect hall.contains(place)
      expect places[..i].all(other => distance(place, other) > 1.5)
    }
  }
}

// Each tile's length of glass joins one inner corner to the rest. Once they're all joined, any more
// would close a loop.
fn is_full(hall: Hall) -> Bool {
  spans = hall.panes().map(pane => pane.to.minus(pane.from))
  spans.sum(span => max(span.x.abs(), span.y.abs()) / 10_000)
    == (hall.level.columns - 1) * (hall.level.rows - 1)
}

test "a hall goes without a pane that could only seal off part of its floor" {
  hall = Hall(:labyrinth, 2_091_254_123)
  expect hall.panes().size == 49 and is_full(hall)
}

// The ending draws `panes` and a plain rectangle, so between them they have to be all the glass.
test "the mirrors are four walls that close the hall, and the panes inside them" (
  level: Level,
  seed: u32,
) {
  hall = Hall(level, seed)
  (right, bottom) = (level.columns * 10_000, level.rows * 10_000)
  walls = hall.mirrors.filter(mirror => not hall.panes().has(mirror))
  expect Set.of(walls.map(wall => (wall.from.x, wall.from.y, wall.to.x, wall.to.y))) == Set.of([
    (0, 0, right, 0),
    (0, bottom, right, bottom),
    (0, 0, 0, bottom),
    (right, 0, right, bottom),
  ])
  expect hall.panes().size == level.panes or (hall.panes().size < level.panes and is_full(hall))
  for pane in hall.panes() {
    expect pane.from != pane.to
    expect level.distance_outside(pane.from) <= 0 and level.distance_outside(pane.to) <= 0
  }
}

test "no part of the floor is sealed off" (level: Level, seed: u32) {
  hall = Hall(level, seed)
  reached = Set.of(routes_from(hall.entrance, hall.mirrors, 999).map(route => route.end()))

  // Even a tile that a pane cuts in two is reached by the middles of its edges.
  for column in 0..level.columns {
    for row in 0..level.rows {
      middle = middle_of_tile(column, row)
      edges = [(5_000, 0), (-5_000, 0), (0, 5_000), (0, -5_000)]
      expect edges.any(((x, y)) => reached.has(middle.plus(Point { x, y })))
    }
  }
}

test "a seed always gives the same hall, and another seed gives another" {
  expect Hall(:gallery, 7) == Hall(:gallery, 7)
  expect Hall(:gallery, 7).mirrors != Hall(:gallery, 8).mirrors
}
