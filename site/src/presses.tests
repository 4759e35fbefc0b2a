// Which presses on the hall make a guess, a tag or a line, and which only steer.
import test_tabs { css, role, wait }
import ./chalker { point_of, tags_seen }
import ./rules/vector { Vector }
import ./visitor { Visitor }

with test_tabs

// A pixel of the window.
fn corner_of(visitor: Visitor, target: Str) -> Vector {
  box = visitor.tab.bounding_box(target)
  Vector { x: box.x, y: box.y }
}

fn middle_of(visitor: Visitor, target: Str) -> Vector {
  box = visitor.tab.bounding_box(target)
  Vector { x: box.x + box.width / 2.0, y: box.y + box.height / 2.0 }
}

// Clicks or taps a pixel of the window, where `target` has to be.
fn click_at(visitor: Visitor, spot: Vector, target: Str) {
  (tab, pixel) = (visitor.tab, spot - corner_of(visitor, target))
  if visitor.is_on_phone {
    tab.finger_down(target, pixel.x, pixel.y)
    tab.finger_up()
  } else {
    tab.point_at(target, pixel.x, pixel.y)
    tab.pointer_down()
    tab.pointer_up()
  }
}

// The first click is on `target`, and the second lands on the hall that it uncovers.
fn double_click_at(visitor: Visitor, spot: Vector, target: Str) {
  click_at(visitor, spot, target)
  wait(150ms)
  click_at(visitor, spot, css("canvas"))
}

const back = "Back to your candle"

fn paused_in_gallery(keys: [Str]) -> Visitor {
  visitor = Visitor(level: :gallery, seed: 42)
  visitor.tab.resize(1280, 800)
  for key in keys { visitor.tab.press(key) }
  visitor.tab.click("Pause")
  visitor
}

test "a double click on going back is no guess, though a click there a second later is" {
  set_time_limit(2m)
  visitor = paused_in_gallery([])
  spot = middle_of(visitor, back)
  double_click_at(visitor, spot, back)
  expect visitor.tally()[2] == "0:01"
  wait(1s)
  click_at(visitor, spot, css("canvas"))
  expect visitor.narration().starts_with("No, that’s your reflection in 3 mirrors.")
}

test "a double click on going back leaves the chalk out, and tags nothing" {
  set_time_limit(3m)
  var visitor = paused_in_gallery(["c"])
  double_click_at(visitor, middle_of(visitor, back), back)
  expect visitor.has_chalk_out() and tags_seen(edit visitor).is_empty()
}

fn expect_guess_unspent(visitor: Visitor) {
  expect visitor.tab.count(role(:dialog)) == 0 and visitor.tally()[2] == "0:01"
  visitor.tab.press("g")
  expect visitor.narration().starts_with("Steer the ring")
}

test "a double tap on the help's Close is no guess" {
  set_time_limit(2m)
  visitor = Visitor(level: :labyrinth, is_on_phone: true)
  visitor.tab.resize(820, 1180)
  visitor.tab.tap("How to play")
  wait(1s)
  double_click_at(visitor, middle_of(visitor, "Close"), "Close")
  expect_guess_unspent(visitor)
}

test "a double click beside the help is no guess" {
  set_time_limit(2m)
  visitor = Visitor()
  visitor.tab.resize(1280, 800)
  spot = corner_of(visitor, css("canvas")) + visitor.pixel_of(point_of((0.42, 1.31)))
  visitor.tab.click("How to play")
  wait(1s)
  double_click_at(visitor, spot, role(:dialog))
  expect_guess_unspent(visitor)
}

test "a drag that begins just after going back steers" {
  set_time_limit(2m)
  var visitor = Visitor()
  (tab, start) = (visitor.tab, visitor.twin.game.candle.position)
  for button in ["Pause", back] { tab.click(button) }
  wait(150ms)
  tab.point_at(css("canvas"), 300.0, 100.0)
  tab.pointer_down()
  tab.point_at(css("canvas"), 300.0, 128.0)
  visitor.pass_time(Vector { y: 0.5 }, 12)
  tab.pointer_up()
  visitor.hold([], frames: 15)
  expect visitor.sees_flame_at(visitor.twin.game.candle.position)
  expect not visitor.sees_flame_at(start)
}
