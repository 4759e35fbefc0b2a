import test_tabs { css, open_tab, role, wait }
import ./rules/point { Point }
import ./visitor { Visitor }

with test_tabs

test "each flame in the hall is drawn where the rules put it, on a wide screen or a phone" {
  visitor = Visitor(is_on_phone: each(false, true))
  expect visitor.flames_inside().size >= 24 and visitor.sees_every_flame()
  for lamp in visitor.twin.game.hall.lamps() { expect not visitor.sees_flame_at(lamp) }
}

test "the dark lamps and the exit are drawn in silver where they are, and the entrance in gold" {
  visitor = Visitor()
  hall = visitor.twin.game.hall
  for lamp in hall.lamps() {
    wick = visitor.color_at(lamp.plus(Point { y: 700 }))
    expect wick.b > 120 and wick.b > wick.r
  }

  // A door's lines add up to white where they meet in its middle, so this looks to one side.
  exit = visitor.color_at(Point { x: 80_000, y: hall.exit().y + 2_000 })
  entrance = visitor.color_at(Point { x: 0, y: hall.entrance.y + 2_000 })
  expect exit.b > 160 and entrance.r > 160 and entrance.b < entrance.r - 40
}

test "the game waits while the help is open, and a key that was held is let go" {
  set_time_limit(2m)
  visitor = Visitor()
  tab = visitor.tab
  tab.key_down("down")
  tab.press("?")
  expect tab.is_visible(role(:dialog, "How to play"))
  wait(3s)
  tab.press("escape")
  expect tab.count(role(:dialog)) == 0 and visitor.tally()[2] == "0:01"
  wait(1s)
  expect visitor.tally()[2] == "0:02" and visitor.gauge("Pace") == 0
}

test "P pauses a game and goes on with it, and does nothing before there is one" {
  tab = open_tab("/")
  tab.press("p")
  expect tab.is_visible("Light the candle")
  tab.click("Light the candle")
  tab.key_down("p")
  tab.key_repeat("p")
  tab.key_up("p")
  expect tab.is_visible("Back to your candle")
  tab.press("p")
  expect tab.texts(css("h1")) == ["The Vestibule"]
}

test "turning the sound off is remembered" {
  tab = open_tab("/")
  tab.click("Turn the sound off")
  tab.reload()
  expect tab.is_visible("Turn the sound on")
  tab.press("m")
  expect tab.is_visible("Turn the sound off")
}

test "nothing that's pressed at random breaks the page" {
  set_time_limit(5m)
  Visitor().tab.run_random_steps(40)
}
