import ./level { Level }
import ./point { Point }
import ./route { routes_from }
import ./vector { distance }

test "every hall can be built, with all its panes, and its lamps well apart" {
  level = each(Level.vestibule, Level.gallery, Level.ballroom, Level.labyrinth)
  for seed in 1..=25 {
    hall = Hall(level, seed)
    expect hall.mirrors.size == 4 + level.panes
    places = hall.lamps() + [hall.entrance, hall.exit()]
    for i, place in places {
      expect hall.contains(place)
      expect places[..i].all(other => distance(place, other) > 1.5)
    }
  }
}

test "no part of the floor is sealed off" (level: Level, seed: u32) {
  hall = Hall(level, seed)
  reached = Set.of(routes_from(hall.entrance, hall.mirrors, 999).map(route => route.end()))

  // Even a tile that a pane cuts in two is reached by the middles of its edges.
  for column in 0..level.columns {
    for row in 0..level.rows {
      middle = middle_of_tile(column, row)
      edges = [(5_000, 0), (-5_000, 0), (0, 5_000), (0, -5_000)]
      expect edges.any(((x, y)) => reached.has(middle.plus(Point { x, y })))
    }
  }
}

test "a seed always gives the same hall, and another seed gives another" {
  expect Hall(:gallery, 7) == Hall(:gallery, 7)
  expect Hall(:gallery, 7).mirrors != Hall(:gallery, 8).mirrors
}
