import ./hall { Hall }
import ./level { Level }
import ./player { Playable }
import ./point { Point }
import ./vector { Vector }

fn corner(column: Int, row: Int) -> Point { Point { x: column * 10_000, y: row * 10_000 } }

expect stretches_of(:labyrinth).size == 317 and Set.of(stretches_of(:labyrinth)).size == 317

test "each end of a drag goes to the nearest corner in the hall" {
  expect nearest_corner(Vector { x: 1.1, y: 0.9 }, :vestibule) == corner(1, 1)
  expect nearest_corner(Vector { x: 3.51, y: 1.49 }, :vestibule) == corner(4, 1)
  expect nearest_corner(Vector { x: -3.0, y: 5.7 }, :vestibule) == corner(0, 5)
  expect nearest_corner(Vector { x: 40.0, y: -0.6 }, :vestibule) == corner(8, 0)
}

// The tests' own run, which walks from corner to corner. It gives the middle of each stretch, in
// half tiles, with its slope, so that it's the same whichever way it's walked.
fn walked(from: (Int, Int), to: (Int, Int), level: Level) -> List<(Int, Int, Int)> {
  (across, down) = (to.0 - from.0, to.1 - from.1)
  if across != 0 and down != 0 and across.abs() != down.abs() { return [] }
  if across == 0 and (from.0 == 0 or from.0 == level.columns) { return [] }
  if down == 0 and (from.1 == 0 or from.1 == level.rows) { return [] }
  (dx, dy) = (across.clamp(-1, 1), down.clamp(-1, 1))
  List.filled_by(
    max(across.abs(), down.abs()),
    i => (2 * (from.0 + i * dx) + dx, 2 * (from.1 + i * dy) + dy, dx * dy),
  )
}

fn as_walked(stretch: Stretch) -> (Int, Int, Int) {
  (sum, step) = (stretch.from.plus(stretch.to()), stretch.to().minus(stretch.from))
  (sum.x / 10_000, sum.y / 10_000, (step.x / 10_000) * (step.y / 10_000))
}

test "between any two corners of any hall, the run is the one that a walk finds" {
  level = each(Level.all)
  var corners = List<(Int, Int)>()
  for column in 0..=level.columns {
    for row in 0..=level.rows { corners.push((column, row)) }
  }

  for from in corners {
    for to in corners {
      run = run_between(corner(from.0, from.1), corner(to.0, to.1), level)
      expect run.map(as_walked).sorted() == walked(from, to, level).sorted()
    }
  }
}

test "a run that's partly chalked is finished, and one that's all chalked is rubbed out" {
  var lines = Lines()
  lines.toggle(run_between(corner(1, 1), corner(4, 1), :vestibule))
  lines.toggle(run_between(corner(3, 1), corner(5, 1), :vestibule))
  expect lines.chalked.size == 4
  lines.toggle([])
  lines.toggle(run_between(corner(5, 1), corner(3, 1), :vestibule))
  expect lines.chalked.size == 2
  expect lines.has_all(run_between(corner(1, 1), corner(3, 1), :vestibule))
}

test "with every stretch chalked, the right ones are the panes, and none is judged before the end" {
  (level, seed) = (each(Level.all), each(1..=3))
  var game = Game(Hall(level, seed), seed), lines = Lines()
  lines.toggle(stretches_of(level))
  while not game.is_over() {
    expect lines.verdicts(game).is_empty()
    game.walk_on()
  }

  glazed = game.hall.panes().flat_map(pane => {
    (from, to) = (pane.from, pane.to)
    walked((from.x / 10_000, from.y / 10_000), (to.x / 10_000, to.y / 10_000), level)
  })

  verdicts = lines.verdicts(game)
  expect verdicts.size == lines.chalked.size
  expect verdicts.filter(it => it.is_right).map(it => as_walked(it.stretch)).sorted()
    == glazed.sorted()
}
