// Which presses on the hall make a guess, a tag or a line, and which only steer.
import test_tabs { css, role, wait }
import ./chalker { lines_seen, sees_chalk, sees_tip, tag_seen, tags_seen }
import ./rules/vector { Vector }
import ./visitor { Visitor, at }

with test_tabs

// A pixel of the window.
fn corner_of(visitor: Visitor, target: Str) -> Vector {
  box = visitor.tab.bounding_box(target)
  Vector { x: box.x, y: box.y }
}

fn middle_of(visitor: Visitor, target: Str) -> Vector {
  box = visitor.tab.bounding_box(target)
  Vector { x: box.x + box.width / 2.0, y: box.y + box.height / 2.0 }
}

// Taps a pixel of the window, where `target` has to be.
fn tap_spot(visitor: Visitor, spot: Vector, target: Str) {
  visitor.tap_on(target, spot - corner_of(visitor, target))
}

// The first tap is on `target`, and the second lands on the hall that it uncovers.
fn double_tap_spot(visitor: Visitor, spot: Vector, target: Str) {
  tap_spot(visitor, spot, target)
  wait(150ms)
  tap_spot(visitor, spot, css("canvas"))
}

const back = "Back to your candle"

fn paused_in_gallery(keys: [Str]) -> Visitor {
  visitor = Visitor(level: :gallery, seed: 42)
  visitor.tab.resize(1280, 800)
  for key in keys { visitor.tab.press(key) }
  visitor.tab.click("Pause")
  visitor
}

test "a double click on going back is no guess, though a click there a second later is" {
  set_time_limit(2m)
  visitor = paused_in_gallery([])
  spot = middle_of(visitor, back)
  double_tap_spot(visitor, spot, back)
  expect visitor.tally()[2] == "0:01"
  wait(1s)
  tap_spot(visitor, spot, css("canvas"))
  expect visitor.narration().starts_with("No, that’s your reflection in 3 mirrors.")
}

test "a double click on going back leaves the chalk out, and tags nothing" {
  set_time_limit(3m)
  var visitor = paused_in_gallery(["c"])
  double_tap_spot(visitor, middle_of(visitor, back), back)
  expect visitor.has_chalk_out() and tags_seen(edit visitor).is_empty()
}

fn expect_guess_unspent(visitor: Visitor) {
  expect visitor.tab.count(role(:dialog)) == 0 and visitor.tally()[2] == "0:01"
  visitor.tab.press("g")
  expect visitor.narration().starts_with("Steer the ring")
}

test "a double tap on the help's Close is no guess" {
  set_time_limit(2m)
  visitor = Visitor(level: :labyrinth, is_on_phone: true)
  visitor.tab.resize(820, 1180)
  visitor.tab.tap("How to play")
  wait(1s)
  double_tap_spot(visitor, middle_of(visitor, "Close"), "Close")
  expect_guess_unspent(visitor)
}

test "a double click beside the help is no guess" {
  set_time_limit(2m)
  visitor = Visitor()
  visitor.tab.resize(1280, 800)
  spot = corner_of(visitor, css("canvas")) + visitor.pixel_of(at(0.42, 1.31))
  visitor.tab.click("How to play")
  wait(1s)
  double_tap_spot(visitor, spot, role(:dialog))
  expect_guess_unspent(visitor)
}

test "a drag that begins just after going back steers" {
  set_time_limit(2m)
  var visitor = Visitor()
  (tab, start) = (visitor.tab, visitor.twin.game.candle.position)
  for button in ["Pause", back] { tab.click(button) }
  wait(150ms)
  tab.point_at(css("canvas"), 300.0, 100.0)
  tab.pointer_down()
  tab.point_at(css("canvas"), 300.0, 128.0)
  visitor.pass_time(Vector { y: 0.5 }, 12)
  tab.pointer_up()
  visitor.hold([], frames: 15)
  expect visitor.sees_flame_at(visitor.twin.game.candle.position)
  expect not visitor.sees_flame_at(start)
}

// A reflection stands here as the player wakes in Vestibule 1.
const flame = at(3.58, 1.31)

test "a drag that starts and ends on a flame isn't a guess" {
  visitor = Visitor()
  visitor.press_at(flame)
  visitor.move_to_pixel(visitor.pixel_of(flame) + Vector { x: 20.0 })
  visitor.move_to(flame)
  visitor.let_go()
  expect visitor.narration().starts_with("Which flame is yours?") and visitor.tally()[2] == "0:01"
}

test "a press that's only released after pausing isn't a guess" {
  visitor = Visitor()
  visitor.press_at(flame)
  visitor.tab.press("p")
  visitor.let_go()
  visitor.tab.press("p")
  expect visitor.narration().starts_with("Which flame is yours?") and visitor.tally()[2] == "0:01"
}

fn press_flame_and_slip(visitor: Visitor, pixels: F64) {
  visitor.press_at(flame)
  visitor.move_to_pixel(visitor.pixel_of(flame) + Vector { x: pixels })
  visitor.let_go()
}

test "a press that slips by 7 pixels is still a guess, and one that slips by 9 isn't" {
  set_time_limit(2m)
  visitor = Visitor()
  visitor.tab.resize(1280, 800)
  press_flame_and_slip(visitor, 9.0)
  expect visitor.narration().starts_with("Which flame is yours?") and visitor.tally()[2] == "0:01"
  press_flame_and_slip(visitor, 7.0)
  expect visitor.narration().starts_with("No, that’s your reflection in 2 mirrors.")
}

test "with the chalk out, a slip of 7 pixels still tags, and one of 9 makes no tag or line" {
  set_time_limit(2m)
  var visitor = Visitor()
  visitor.tab.resize(1280, 800)
  visitor.tab.press("c")
  press_flame_and_slip(visitor, 9.0)
  expect tags_seen(edit visitor).is_empty() and lines_seen(edit visitor).is_empty()
  press_flame_and_slip(visitor, 7.0)
  expect tags_seen(edit visitor) == ["maybe 3.58 1.31"]
}

test "a stroke keeps its start on the floor if the phone is turned meanwhile" {
  set_time_limit(2m)
  var visitor = Visitor(is_on_phone: true)
  visitor.tab.press("c")
  visitor.press_at(at(4.0, 2.0))
  visitor.tab.resize(700, 390)
  visitor.move_to(at(5.0, 2.0))
  visitor.let_go()
  expect lines_seen(edit visitor) == ["4,2-5,2"]
}

test "a click that comes too soon after going back tags nothing, but does hide the tip" {
  set_time_limit(2m)
  var visitor = Visitor()
  visitor.tab.press("c")
  for button in ["Pause", back] { visitor.tab.click(button) }

  // Looking takes a tenth of a second.
  expect sees_tip(edit visitor, at(4.0, 2.5))
  visitor.tap_flame(flame)
  expect not sees_tip(edit visitor, at(4.0, 2.5)) and tags_seen(edit visitor).is_empty()
}

// Once the guess is spent, the page refuses each press that it takes for another. So one game can
// try any number of presses.
fn with_guess_spent(is_on_phone: Bool) -> Visitor {
  var visitor = Visitor(is_on_phone: is_on_phone)
  visitor.tap_flame(visitor.twin.game.candle.position)
  visitor
}

fn was_taken_for_guess(visitor: Visitor) -> Bool {
  words = visitor.narration()

  // Taking the chalk out clears the answer or the refusal.
  for _ in 0..2 { visitor.tab.press("c") }
  words.starts_with("No, that’s") or words.starts_with("You get one guess")
}

table WayBack       | away_key: Str | is_click: Bool {
  click_back        | "p"           | true
  click_close       | "?"           | true
  click_beside_help | "?"           | true
  press_p           | "p"           | false
  enter_on_back     | "p"           | false
  escape            | "?"           | false
  space_on_close    | "?"           | false
}

fn leave_and_return(visitor: Visitor, way: WayBack) {
  tab = visitor.tab
  tab.press(way.away_key)
  match way {
    :click_back => tap_spot(visitor, middle_of(visitor, back), back)
    :click_close => if visitor.is_on_phone { tab.tap("Close") } else { tab.click("Close") }
    :click_beside_help => tap_spot(visitor, Vector { x: 3.0, y: 200.0 }, role(:dialog))
    :press_p => tab.press("p")
    :enter_on_back => tab.press_in(back, "enter")
    :escape => {
      // This click is no way back, though it comes just before one.
      tab.click(css("dialog h2"))
      tab.press("escape")
    }
    :space_on_close => tab.press_in("Close", "space")
  }
}

type Deed = guess | tag | line

// The press is held until the half second is over, since it's the start that counts.
fn press_achieves(edit visitor: Visitor, deed: Deed, way: WayBack, delay: Duration) -> Bool {
  from = at(4.0, 2.0)
  to = at(5.0, 2.0)
  (old_tag, had_line) = (tag_seen(visitor, flame), sees_chalk(visitor, from, to))
  if visitor.has_chalk_out() == (deed == :guess) { visitor.tab.press("c") }
  leave_and_return(visitor, way)
  wait(delay)
  visitor.press_at(if deed == :line { from } else { flame })
  wait(600ms - delay)
  if deed == :line { visitor.move_to(to) }
  visitor.let_go()
  visitor.hold([])
  match deed {
    :guess => was_taken_for_guess(visitor)
    :tag => tag_seen(visitor, flame) != old_tag
    :line => sees_chalk(visitor, from, to) != had_line
  }
}

test "a press counts unless it begins within half a second of a click that went back" {
  set_time_limit(8m)
  var visitor = with_guess_spent(is_on_phone: each(false, true))
  var wrong = List<Text>()
  for way in WayBack.all {
    for delay in if way.is_click { [20ms, 480ms, 520ms][..] } else { [20ms][..] } {
      for deed in Deed.all {
        if press_achieves(edit visitor, deed, way, delay) == (way.is_click and delay < 500ms) {
          wrong.push("{deed.name} {delay} after {way.name}")
        }
      }
    }
  }

  expect wrong.is_empty()
}

// It ends three seconds after the press began, with the player awake.
fn pressing_since_the_dark(is_on_phone: Bool) -> Visitor {
  // A whole second has gone by, so the press can't be taken for part of a double click.
  var visitor = Visitor(is_on_phone: is_on_phone, frames: 10)
  expect visitor.narration().starts_with("You shield the candle")
  visitor.press_at(flame)
  visitor.hold([], frames: 30)
  visitor
}

test "a press that began in the dark is no guess, though a tap there afterward is" {
  set_time_limit(2m)
  visitor = pressing_since_the_dark(is_on_phone: each(true, false))
  visitor.let_go()
  expect visitor.tally()[2] == "0:02" and visitor.narration().starts_with("Which flame is yours?")
  visitor.tap(flame)
  expect visitor.narration().starts_with("No, that’s your reflection in 2 mirrors.")
}

test "a press that began in the dark steers after waking" {
  set_time_limit(2m)
  visitor = pressing_since_the_dark(is_on_phone: each(true, false))
  expect visitor.gauge("Pace") == 0
  visitor.move_to(at(3.58, 2.5))
  wait(300ms)
  expect visitor.gauge("Pace") > 20
}

// Each way that the page has of keeping the player from seeing the hall or from steering. A reset
// of the graphics is in test/graphics_reset.py.
table Interruption | leaves_hall_to_press: Bool {
  lamp             | true
  snuffing         | true
  chalk            | true
  pause            | false
  help             | false
  hidden_tab       | false
}

fn interrupt(edit visitor: Visitor, interruption: Interruption) {
  match interruption {
    :pause => visitor.tab.press("p")
    :help => visitor.tab.press("?")
    :chalk => visitor.tab.press("c")
    :hidden_tab => visitor.tab.hide()
    :lamp => visitor.walk_to(visitor.twin.game.dark_lamps()[0])
    :snuffing => visitor.snuff()
  }
}

fn go_on_after(edit visitor: Visitor, interruption: Interruption) {
  match interruption {
    :pause => visitor.tab.press("p")
    :help | :chalk => visitor.tab.press("escape")
    :hidden_tab => visitor.tab.show()
    :lamp | :snuffing => visitor.wait_to_wake()
  }
}

// One game has just the lamps and the matches for this.
test "a press is only a guess if the player could see the hall and steer all through it" {
  set_time_limit(8m)
  var visitor = Visitor(is_on_phone: each(false, true))

  // The first interruption lights it, and then its flame stays put, wherever the candle strays.
  lamp = visitor.twin.game.hall.lamp(0)
  var wrong = List<Text>()
  for interruption in Interruption.all {
    for begins_during in [false, true] {
      if begins_during and not interruption.leaves_hall_to_press { continue }
      if not begins_during { visitor.press_at(lamp) }
      interrupt(edit visitor, interruption)
      if begins_during { visitor.press_at(lamp) }
      go_on_after(edit visitor, interruption)
      visitor.hold([], frames: 10)
      visitor.let_go()
      if was_taken_for_guess(visitor) {
        wrong.push("{if begins_during { "during" } else { "before" }} {interruption.name}")
      }

      visitor.press_at(lamp)
      visitor.hold([], frames: 10)
      visitor.let_go()
      if not was_taken_for_guess(visitor) { wrong.push("after {interruption.name}") }
    }
  }

  expect wrong.is_empty() and visitor.tally()[..2] == ["2 of 2", "0"]
}
