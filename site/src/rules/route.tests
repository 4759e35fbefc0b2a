import ./mirror { Mirror }
import ./point { Point }

fn at(x: Int, y: Int) -> Point { Point { x, y } }

// A room of two tiles by two, with a pane that comes down its middle as far as `pane_end`.
fn room(pane_end: Int) -> List<Mirror> {
  [
    Mirror { slant: :level, from: at(0, 0), to: at(20_000, 0) },
    Mirror { slant: :level, from: at(0, 20_000), to: at(20_000, 20_000) },
    Mirror { slant: :upright, from: at(0, 0), to: at(0, 20_000) },
    Mirror { slant: :upright, from: at(20_000, 0), to: at(20_000, 20_000) },
    Mirror { slant: :upright, from: at(10_000, 0), to: at(10_000, pane_end) },
  ]
}

fn way_across(mirrors: [Mirror]) -> Route? {
  routes_from(at(5_000, 5_000), mirrors, 99).first_where(route => route.end() == at(15_000, 5_000))
}

test "a route goes around the end of a pane" {
  route = way_across(room(10_000)) else panic("there's no route")
  expect route.points == [
    at(5_000, 5_000), at(5_000, 10_000), at(10_000, 15_000), at(15_000, 10_000), at(15_000, 5_000),
  ]
}

test "there's no route through a gap that's narrower than the candle" {
  expect way_across(room(17_000)) is none
}

test "routes can start anywhere, and stop at the limit on their legs" {
  ends = routes_from(at(4_000, 3_000), room(10_000), 1).map(route => route.end())
  expect ends == [at(4_000, 3_000), at(5_000, 5_000), at(5_000, 10_000)]
}
