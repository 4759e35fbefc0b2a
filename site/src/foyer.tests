import test_tabs { css, open_blank_tab, open_tab }
import ./visitor { Visitor }

with test_tabs

test "a newcomer starts in the first hall, and can choose any other" {
  tab = open_tab("/")
  expect tab.texts(css(".doorway small")) == ["2 lamps", "3 lamps", "4 lamps", "5 lamps"]
  tab.press("enter")
  expect tab.texts(css("h1")) == ["The Vestibule"]
  tab.click("Pause")
  tab.click("Enter The Labyrinth")
  tab.click("Give it up")
  expect tab.texts(css("h1")) == ["The Labyrinth"]
  expect tab.texts(css(".tally dd")) == ["0 of 5", "2", "0:00"]
}

test "the first button enters the first hall that has no best time, or else the last" {
  (times, title) = each(
    (`"vestibule":65,"ballroom":70`, "The Gallery"),
    (`"vestibule":65,"gallery":80,"ballroom":70,"labyrinth":99`, "The Labyrinth"),
  )
  tab = open_blank_tab()
  tab.store(:local, "which-flame.records", `{"best_seconds":{` + times + "}}")
  tab.visit("/")
  tab.click("Light the candle")
  expect tab.texts(css("h1")) == [title]
}

test "a link that makes no sense is ignored, and any whole number is a seed" {
  tab = open_tab("/?hall=attic&seed=3")
  expect tab.is_visible("Light the candle")
  tab.visit("/?hall=gallery&seed=-9223372036854775808")
  tab.click("Enter the hall you were sent")
  expect tab.texts(css("h1")) == ["The Gallery"]
}

test "a paused game stands still, and goes on from where it was" {
  set_time_limit(2m)
  var visitor = Visitor()
  tally = visitor.tally()
  visitor.tab.click("Pause")
  visitor.tab.key_down("down")
  test_tabs.wait(3s)
  visitor.tab.key_up("down")
  visitor.tab.click("Back to your candle")
  expect visitor.tally() == tally
  visitor.hold([], frames: 2)
  expect visitor.sees_flame_at(visitor.twin.game.candle.position)
}

test "records that can't be read are done without" {
  tab = open_blank_tab()
  tab.visit("/")
  tab.store(:local, "which-flame.records", `{"best_seconds":{"vestibule":65,"ballroom":7}}`)
  expect tab.texts(css(".doorway small"))
    == ["2 lamps · best 1:05", "3 lamps", "4 lamps · best 0:07", "5 lamps"]
  tab.store(:local, "which-flame.records", `{"best_seconds":{"vestibule":-4}}`)
  tab.reload()
  expect tab.texts(css(".doorway small"))[0] == "2 lamps"
}
