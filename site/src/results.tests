import test_tabs { css }
import ./chalker { chalk_lines, is_green, is_pink, lines_seen }
import ./rules/point { Point }
import ./rules/vector { Vector, distance }
import ./visitor { Visitor, at }

with test_tabs

fn middles_of_panes(visitor: Visitor) -> List<Point> {
  visitor.twin.game.hall.panes()
    .map(pane => Point { x: (pane.from.x + pane.to.x) / 2, y: (pane.from.y + pane.to.y) / 2 })
}

fn between(from: Point, to: Point, share: F64) -> Point {
  from.plus((Vector.of(to.minus(from)) * share).to_point())
}

fn is_near_line(place: Point, from: Point, to: Point) -> Bool {
  (line, gap) = (Vector.of(to.minus(from)), Vector.of(place.minus(from)))
  (gap - line * (gap.dot(line) / line.dot(line)).clamp(0.0, 1.0)).length() < 0.25
}

// Every mirror is drawn from end to end, the panes in silver and the walls in gold.
fn expect_all_glass(visitor: Visitor) {
  hall = visitor.twin.game.hall
  for mirror in hall.mirrors {
    is_wall = not hall.contains(between(mirror.from, mirror.to, 0.5))
    for share in [0.05, 0.5, 0.95] {
      colors = visitor.colors_across(mirror, share, pixels: 1)
      expect colors.any(color => if is_wall { color.r > 50 } else { color.b > 150 })
    }
  }
}

// Each leg that was steered is a gold line, and each that was strayed has violet dots and gaps.
fn expect_whole_path(visitor: Visitor) {
  steps = visitor.twin.game.trail.steps
  var dotted_legs = 0
  for i in 1..steps.size {
    (from, to) = (steps[i - 1].at, steps[i].at)
    if not steps[i].is_blind {
      color = visitor.color_at(between(from, to, 0.5))
      expect color.r > 150 and color.g > 120
    } else if distance(from, to) > 0.3 {
      colors = List.filled_by(20, k => visitor.color_at(between(from, to, F64(k) / 20.0)))
      expect colors.any(color => color.b > 150)
      if colors.any(color => color.b < 100) { dotted_legs += 1 }
    }
  }

  expect dotted_legs >= 3 and steps.count(step => not step.is_blind) >= 30
}

// Wherever else a pane could have stood, and wherever a false flame was, the floor is bare.
fn expect_nothing_else(visitor: Visitor) {
  game = visitor.twin.game
  var places = visitor.twin.flames().map(flame => flame.position)
  for x in 1..game.hall.level.columns * 2 {
    for y in 1..game.hall.level.rows * 2 { places.push(Point { x: x * 5_000, y: y * 5_000 }) }
  }

  steps = game.trail.steps
  lines = game.hall.mirrors.map(mirror => (mirror.from, mirror.to))
    + List.filled_by(steps.size - 1, i => (steps[i].at, steps[i + 1].at))
  lights = game.hall.lamps() + [game.hall.exit(), game.candle.position]
  bare = places.filter(place => {
    game.hall.contains(place)
      and not lines.any(((from, to)) => is_near_line(place, from, to))
      and not lights.any(light => place.is_within(10_000, light))
  })

  expect bare.size >= 40
  for place in bare {
    color = visitor.color_at(place)
    expect max(color.r, color.b) < 60
  }
}

fn expect_true_ending(visitor: Visitor) {
  expect_all_glass(visitor)
  expect_whole_path(visitor)
  expect_nothing_else(visitor)
}

test "the exit shows the true floor plan, the path and the figures, and leads to the next hall" {
  set_time_limit(5m)
  var visitor = Visitor()
  tab = visitor.tab
  expect middles_of_panes(visitor).count(place => visitor.color_at(place).b < 90) >= 12
  visitor.tap_flame(visitor.twin.game.candle.position)
  visitor.hold([], frames: 3)
  visitor.hold(["up"], frames: 5)
  visitor.finish()
  expect tab.texts(css("h2")) == ["You found the way out"]

  visitor.hold([], frames: 50)
  expect middles_of_panes(visitor).all(place => visitor.color_at(place).b > 150)
  expect_true_ending(visitor)
  steps = visitor.twin.game.trail.steps
  for i in 0..steps.size by 10 {
    if i > 0 and not steps[i].is_blind { expect visitor.color_at(steps[i].at).r > 150 }
  }

  knock =
    visitor.twin.game.marks.first_where(mark => mark.event is :knock(_)) else panic("no knock")
  expect visitor.color_at(knock.at.plus(Point { x: -500, y: -500 })).r > 150

  time = "0:{visitor.ticks_awake / 40}"
  expect tab.texts(css(".figures dd")) == [time, visitor.tiles_walked.to_fixed(0), "1", "1 of 1"]
  tab.press("enter")
  expect tab.texts(css("h1")) == ["The Gallery"] and visitor.tally() == ["0 of 3", "2", "0:00"]

  // The time is remembered, and the next hall is the one to start in.
  tab.visit("/")
  expect tab.texts(css(".doorway small"))[..2] == ["2 lamps · best {time}", "3 lamps"]
  tab.click("Light the candle")
  expect tab.texts(css("h1")) == ["The Gallery"]
}

test "a phone shows the true plan and path, on a sharp screen too, and when it's laid on its side" {
  set_time_limit(5m)
  var visitor = Visitor(seed: 4, is_on_phone: true)
  visitor.finish()
  visitor.hold([], frames: 50)
  expect visitor.tab.texts(css("h2")) == ["You found the way out"]
  expect visitor.pixel_of(visitor.twin.game.hall.exit()).y
    < visitor.pixel_of(visitor.twin.game.hall.entrance).y - 300.0
  expect_true_ending(visitor)
  for (width, height) in [(390, 700), (844, 390)] {
    visitor.tab.resize(width, height, pixel_ratio: 3.0)
    visitor.hold([])
    expect_true_ending(visitor)
  }
}

test "losing in the largest hall shows its true plan and path too, on a phone" {
  set_time_limit(5m)
  var visitor = Visitor(level: :labyrinth, is_on_phone: true)
  visitor.lose()
  visitor.hold([], frames: 50)
  visitor.tab.resize(390, 700, pixel_ratio: 2.0)
  visitor.hold([])
  expect visitor.tab.texts(css("h2")) == ["Your last flame is out"]
  expect_true_ending(visitor)
}

test "losing the last flame ends the game, and the same hall can be tried again" {
  set_time_limit(5m)
  var visitor = Visitor()
  visitor.lose()
  expect visitor.tab.texts(css("h2")) == ["Your last flame is out"]
  expect visitor.tally()[1] == "0" and visitor.tab.is_visible("Try a new hall")

  visitor.tab.press("p")
  expect visitor.tab.is_visible("Your last flame is out")
  expect visitor.tab.stored(:local, "which-flame.records") is none

  visitor.tab.click("Copy a link to this hall")
  expect (visitor.tab.copied() else "").ends_with("/?hall=vestibule&seed=1")

  visitor.play_again()
  expect visitor.tally()[..2] == ["0 of 2", "2"]
  expect visitor.sees_flame_at(visitor.twin.game.candle.position)
}

// A right stretch has green on both sides of its pane, and a wrong one is pink with gaps.
fn verdict_seen(visitor: Visitor, start: Point, end: Point) -> Str {
  along = Vector.of(end.minus(start)) / distance(start, end)
  places = List.filled_by(20, i => between(start, end, (F64(i) + 0.5) / 20.0))
  greens = [-0.08, 0.08].map(side => {
    aside = (Vector { x: -along.y, y: along.x } * side).to_point()
    places.count(place => is_green(visitor.color_at(place.plus(aside))))
  })

  pinks = places.count(place => is_pink(visitor.color_at(place)))
  if greens.all(count => count >= 10) and pinks == 0 { return "right" }
  if greens.all(count => count <= 3) and 6 <= pinks <= 15 { return "wrong" }
  "neither"
}

test "the ending tells right chalk from wrong, and the next game has a clean floor" {
  set_time_limit(8m)
  var visitor = Visitor()
  tab = visitor.tab
  chalk_lines(visitor, [
    (at(1.0, 1.0), at(4.0, 1.0)), (at(2.0, 2.0), at(3.0, 3.0)), (at(2.0, 3.0), at(3.0, 2.0)),
  ])
  visitor.finish()
  visitor.hold([], frames: 50)
  time = "0:{visitor.ticks_awake / 40}"
  expect tab.texts(css(".figures dt")).last() == "Chalked"
  expect tab.texts(css(".figures dd")).last() == "3 of 5"
  expect tab.texts(css(".legend li"))[5..] == ["right chalk", "wrong chalk"]

  tab.resize(1280, 800)
  visitor.hold([])
  expect verdict_seen(visitor, at(1.0, 1.0), at(2.0, 1.0)) == "right"
  expect verdict_seen(visitor, at(2.0, 1.0), at(3.0, 1.0)) == "wrong"
  expect verdict_seen(visitor, at(3.0, 1.0), at(4.0, 1.0)) == "right"
  expect verdict_seen(visitor, at(2.0, 2.0), at(3.0, 3.0)) == "right"
  expect verdict_seen(visitor, at(2.0, 3.0), at(3.0, 2.0)) == "wrong"
  expect verdict_seen(visitor, at(4.0, 1.0), at(5.0, 1.0)) == "neither"
  expect_all_glass(visitor)
  expect_whole_path(visitor)

  tab.resize(740, 480)
  visitor.play_again()
  expect lines_seen(edit visitor).is_empty()
  visitor.finish()
  expect not tab.screen().lower_ascii().contains("chalk")
  tab.click("Choose a hall")
  expect tab.texts(css(".doorway small"))[0] == "2 lamps · best {time}"
}
