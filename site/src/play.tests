import test_tabs { css, open_tab, role, wait }
import ./rules/level { Level }
import ./rules/vector { Vector }
import ./visitor { Visitor }

with test_tabs

const question = "Give up your game in the Gallery?"

fn visitor_with_one_lamp_lit() -> Visitor {
  var visitor = Visitor(level: :gallery, seed: 42)
  visitor.walk_to(visitor.twin.game.hall.lamp(0))
  visitor.wait_to_wake()
  expect visitor.tally()[0] == "1 of 3"
  visitor
}

test "a game stands still behind the question, and is kept just as it was, or given up" {
  set_time_limit(5m)
  var visitor = visitor_with_one_lamp_lit()
  (tab, tally) = (visitor.tab, visitor.tally())
  tab.click("Pause")
  tab.click("Enter The Ballroom")
  expect tab.is_visible(role(:dialog, question)) and tab.is_focused("Keep it")
  tab.press("p")
  tab.press("g")
  tab.key_down("down")
  wait(5s)
  tab.key_up("down")
  expect tab.is_visible(role(:dialog, question)) and visitor.tally().is_empty()
  tab.press("escape")
  expect tab.count(role(:dialog)) == 0

  tab.click("Enter The Gallery")
  tab.click("Keep it")
  tab.click("Back to your candle")
  expect visitor.tally() == tally and visitor.narration().starts_with("Find your flame")
  visitor.hold([])
  expect visitor.flames_inside().size > 36 and visitor.sees_every_flame()

  tab.click("Pause")
  tab.click("Enter The Ballroom")
  tab.click("Give it up")
  expect tab.texts(css("h1")) == ["The Ballroom"] and visitor.tally() == ["0 of 4", "2", "0:00"]
  tab.key_down("down")
  tab.key_down("right")
  wait(2s)
  expect visitor.gauge("Pace") > 0
}

test "the first screen asks nothing, and then every hall's button asks, naming the game's hall" {
  set_time_limit(2m)
  (level, name) = each((Level.vestibule, "Vestibule"), (Level.labyrinth, "Labyrinth"))
  tab = open_tab("/")
  tab.click("Enter {level.title}")
  expect tab.count(role(:dialog)) == 0 and tab.texts(css("h1")) == [level.title]
  tab.press("p")
  for chosen in Level.all {
    tab.click("Enter {chosen.title}")
    expect tab.is_visible(role(:dialog, "Give up your game in the {name}?"))
    tab.press("enter")
  }

  tab.click("Back to your candle")
  expect tab.texts(css("h1")) == [level.title]
}

test "after an ending, choosing a hall asks nothing" {
  set_time_limit(5m)
  var visitor = Visitor()
  visitor.lose()
  visitor.tab.click("Choose a hall")
  visitor.tab.click("Enter The Ballroom")
  expect visitor.tab.count(role(:dialog)) == 0 and visitor.tally() == ["0 of 4", "2", "0:00"]
}

test "the question keeps the ring, and a key that's let go behind it stops steering" {
  set_time_limit(2m)
  visitor = Visitor()
  tab = visitor.tab
  tab.press("g")
  tab.key_down("down")
  tab.click("Pause")
  tab.click("Enter The Ballroom")
  tab.key_up("down")
  tab.press("escape")
  tab.click("Back to your candle")
  expect visitor.narration().starts_with("Steer the ring")
  tab.press("escape")
  wait(500ms)
  expect visitor.gauge("Pace") == 0
}

test "a double click isn't an answer, even where the question comes up under the pointer" {
  set_time_limit(2m)
  tab = Visitor(level: :gallery, seed: 42).tab
  tab.click("Pause")
  tab.resize(568, 280)
  tab.scroll_by(css(".foyer"), 0.0, 500.0)
  wait(1s)
  doorway = tab.bounding_box("Enter The Gallery")
  tab.point_at("Enter The Gallery", 120.0, 58.0)
  tab.double_click("Enter The Gallery")
  expect tab.is_visible(role(:dialog, question))
  answer = tab.bounding_box("Give it up")
  expect 0.0 < doorway.x + 120.0 - answer.x < answer.width
  expect 0.0 < doorway.y + 58.0 - answer.y < answer.height
}

test "C and the button take the chalk out and put it away, and it trades places with the ring" {
  set_time_limit(2m)
  visitor = Visitor()
  tab = visitor.tab
  expect not visitor.has_chalk_out()
  tab.press("c")
  expect visitor.has_chalk_out() and visitor.narration().starts_with("Drag to chalk a line.")
  tab.click("Chalk")
  expect not visitor.has_chalk_out() and visitor.narration().starts_with("Which flame is yours?")
  tab.press("g")
  tab.click("Chalk")
  expect visitor.has_chalk_out()
  tab.press("c")
  expect not visitor.has_chalk_out() and visitor.narration().starts_with("Which flame is yours?")
  tab.press("c")
  tab.press("g")
  expect not visitor.has_chalk_out() and visitor.narration().starts_with("Steer the ring")
  tab.press("c")
  tab.press("escape")
  expect not visitor.has_chalk_out() and visitor.narration().starts_with("Which flame is yours?")
}

test "with the chalk out the candle coasts to rest, whatever is held, and the clock runs" {
  set_time_limit(2m)
  var visitor = Visitor(is_on_phone: true)
  (tab, canvas) = (visitor.tab, css("canvas"))
  tab.finger_down(canvas, 100.0, 400.0)
  tab.finger_move(canvas, 128.0, 400.0)
  visitor.pass_time(Vector { y: 0.5 }, 8)
  tab.press("c")
  visitor.move_aim("right", frames: 25)
  expect visitor.gauge("Pace") == 0 and visitor.tally()[2] == "0:04"
  expect visitor.sees_flame_at(visitor.twin.game.candle.position)

  // The finger that was steering has to be put down again.
  tab.press("c")
  visitor.hold([], frames: 3)
  expect visitor.gauge("Pace") == 0 and tab.count(css(".knob")) == 0
}

test "the chalk comes out after the guess is spent, and stays out when G is refused" {
  set_time_limit(2m)
  var visitor = Visitor()
  visitor.tap_flame(visitor.twin.game.candle.position)
  visitor.tab.press("c")
  expect visitor.narration().starts_with("Drag to chalk a line.")
  visitor.tab.press("g")
  expect visitor.narration().starts_with("You get one guess")
  visitor.hold([], frames: 41)
  expect visitor.has_chalk_out() and visitor.narration().starts_with("Drag to chalk a line.")
}

test "a paused game's chalk stays as it was, and a new game's is away until there's light" {
  set_time_limit(2m)
  var visitor = Visitor()
  tab = visitor.tab
  for key in ["p", "c", "p"] { tab.press(key) }
  expect not visitor.has_chalk_out()
  for key in ["c", "p", "c", "escape", "p", "?", "escape"] { tab.press(key) }
  expect visitor.has_chalk_out()

  tab.click("Pause")
  tab.click("Enter The Gallery")
  tab.click("Give it up")
  expect not visitor.has_chalk_out()
  tab.press("c")
  expect not visitor.has_chalk_out() and tab.attribute("Chalk", "aria-disabled") == "true"
}

test "no key reaches the game behind the help, where the chalk's button looks as it did" {
  visitor = Visitor()
  tab = visitor.tab
  for key in ["?", "c", "g"] { tab.press(key) }
  expect tab.attribute(css("button.chalk"), "aria-disabled") == "false"
  tab.press("escape")
  expect not visitor.has_chalk_out() and visitor.narration().starts_with("Which flame is yours?")
}

test "coasting into a lamp puts the chalk away" {
  set_time_limit(2m)
  var visitor = Visitor(seed: 34)
  visitor.walk_to(visitor.twin.game.hall.lamp(0), within: 4_900)
  visitor.tab.press("c")
  expect visitor.has_chalk_out()
  visitor.hold([], frames: 10)
  expect visitor.tally()[0] == "1 of 2" and not visitor.has_chalk_out()
}
