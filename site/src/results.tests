import test_tabs { css }
import ./rules/point { Point }
import ./visitor { Visitor }

with test_tabs

fn middles_of_panes(visitor: Visitor) -> List<Point> {
  visitor.twin.game.hall.panes()
    .map(pane => Point { x: (pane.from.x + pane.to.x) / 2, y: (pane.from.y + pane.to.y) / 2 })
}

test "the exit shows the true floor plan, the path and the figures, and leads to the next hall" {
  set_time_limit(5m)
  var visitor = Visitor()
  tab = visitor.tab
  expect middles_of_panes(visitor).count(place => visitor.color_at(place).b < 90) >= 12
  visitor.click_flame(visitor.twin.game.candle.position)
  visitor.hold(["up"], frames: 5)
  visitor.finish()
  expect tab.texts(css("h2")) == ["You found the way out"]

  visitor.hold([], frames: 50)
  expect middles_of_panes(visitor).all(place => visitor.color_at(place).b > 150)
  steps = visitor.twin.game.trail.steps
  for i in 0..steps.size by 10 {
    if i > 0 and not steps[i].is_blind { expect visitor.color_at(steps[i].at).r > 150 }
  }

  knock =
    visitor.twin.game.marks.first_where(mark => mark.event is :knock(_)) else panic("no knock")
  expect visitor.color_at(knock.at.plus(Point { x: -500, y: -500 })).r > 150

  time = "0:{visitor.ticks_awake / 40}"
  expect tab.texts(css(".figures dd")) == [time, visitor.tiles_walked.to_fixed(0), "1", "1 of 1"]
  tab.press("enter")
  expect tab.texts(css("h1")) == ["The Gallery"] and visitor.tally() == ["0 of 3", "2", "0:00"]

  // The time is remembered, and the next hall is the one to start in.
  tab.visit("/")
  expect tab.texts(css(".doorway small"))[..2] == ["2 lamps · best {time}", "3 lamps"]
  tab.click("Light the candle")
  expect tab.texts(css("h1")) == ["The Gallery"]
}

test "losing the last flame ends the game, and the same hall can be tried again" {
  set_time_limit(5m)
  var visitor = Visitor()
  while not visitor.twin.game.is_over() {
    visitor.wait_to_wake()
    visitor.snuff()
  }

  expect visitor.tab.texts(css("h2")) == ["Your last flame is out"]
  expect visitor.tally()[1] == "0" and visitor.tab.is_visible("Try a new hall")

  visitor.tab.press("p")
  expect visitor.tab.is_visible("Your last flame is out")
  expect visitor.tab.stored(:local, "which-flame.records") is none

  visitor.tab.click("Copy a link to this hall")
  expect (visitor.tab.copied() else "").ends_with("/?hall=vestibule&seed=1")

  visitor.tab.click("Same hall again")
  visitor.start_twin(:vestibule, 1)
  expect visitor.tally()[..2] == ["0 of 2", "2"]
  expect visitor.sees_flame_at(visitor.twin.game.candle.position)
}
