import test_tabs { css, open_tab, role }
import ./chalker { colors_along, lines_seen, sees_chalk, sees_tip, tag_seen, tags_seen }
import ./rules/point { Point }
import ./visitor { Visitor, at }

with test_tabs

fn with_chalk_out(level: Level = :vestibule, seed: Int = 1, is_on_phone: Bool = false) -> Visitor {
  visitor = Visitor(level: level, seed: seed, is_on_phone: is_on_phone)
  visitor.tab.press("c")
  visitor
}

test "drags chalk straight runs and rub them out, by mouse or touch, and move no flame" {
  set_time_limit(5m)
  var visitor = with_chalk_out(is_on_phone: each(false, true))
  visitor.drag(at(1.1, 0.9), at(3.8, 1.2))
  expect lines_seen(edit visitor) == ["1,1-2,1", "2,1-3,1", "3,1-4,1"]
  visitor.hold([], frames: 10)
  expect visitor.sees_every_flame() and visitor.tally()[2] == "0:02"

  visitor.drag(at(3.0, 1.0), at(5.0, 1.0))
  expect lines_seen(edit visitor) == ["1,1-2,1", "2,1-3,1", "3,1-4,1", "4,1-5,1"]
  visitor.drag(at(3.0, 1.0), at(5.0, 1.0))
  visitor.drag(at(1.0, 1.0), at(3.0, 2.0))
  wall = colors_along(visitor, at(0.0, 0.0), at(1.0, 0.0))
  visitor.drag(at(0.0, 0.0), at(3.0, 0.0))
  visitor.hold([])
  expect colors_along(visitor, at(0.0, 0.0), at(1.0, 0.0)) == wall
  if visitor.is_on_phone { visitor.tab.resize(700, 390) }
  expect lines_seen(edit visitor) == ["1,1-2,1", "2,1-3,1"]
}

// At 60 pixels to the tile, each stretch falls on the pixels in the same way.
test "chalk is the same on glass as on bare floor" {
  set_time_limit(2m)
  var visitor = with_chalk_out()
  visitor.tab.resize(546, 620)
  visitor.drag(at(1.0, 1.0), at(4.0, 1.0))

  // The sheen on the glass comes and goes in about ten seconds.
  for _ in 0..4 {
    visitor.hold([], frames: 25)
    (on_glass, on_floor) = (
      colors_along(visitor, at(1.0, 1.0), at(2.0, 1.0)),
      colors_along(visitor, at(2.0, 1.0), at(3.0, 1.0)),
    )

    // A lamp's glow falls on the first half of the bare one.
    for i in 3..6 { expect on_glass[i].b > 75 and on_glass[i].b == on_floor[i].b }
  }
}

fn brightness(visitor: Visitor, column: F64) -> Int {
  colors_along(visitor, at(column, 2.0), at(column + 1.0, 2.0)).sum(color => color.b) / 6
}

test "a drag shows what letting go would do" {
  set_time_limit(2m)
  var visitor = with_chalk_out()
  visitor.drag(at(2.0, 2.0), at(3.0, 2.0))
  visitor.press_at(at(2.0, 2.0))
  visitor.move_to(at(3.1, 2.2))
  visitor.hold([])
  expect brightness(visitor, 2.0) < 80

  visitor.move_to(at(3.9, 2.2))
  visitor.hold([])
  expect brightness(visitor, 2.0) > 180 and brightness(visitor, 3.0) > 180

  visitor.move_to(at(3.9, 2.6))
  visitor.hold([])
  expect 100 < brightness(visitor, 2.0) < 170 and brightness(visitor, 3.0) < 80
  visitor.let_go()
  expect lines_seen(edit visitor) == ["2,2-3,2"]
}

test "a half-drawn line is dropped by a pause, the help, or putting the chalk away" {
  set_time_limit(3m)
  var visitor = with_chalk_out()
  visitor.drag(at(2.0, 2.0), at(3.0, 2.0))
  for keys in [["p", "p"], ["?", "escape"], ["c", "c"], ["escape", "c"], ["g", "c"]] {
    visitor.press_at(at(4.0, 2.0))
    visitor.move_to(at(5.0, 2.0))
    for key in keys { visitor.tab.press(key) }
    visitor.move_to(at(6.0, 2.0))
    visitor.let_go()
    expect visitor.has_chalk_out()
  }

  expect lines_seen(edit visitor) == ["2,2-3,2"]
}

test "a second finger draws nothing, a canceled touch is dropped, and a drag may end off the floor" {
  set_time_limit(2m)
  var visitor = with_chalk_out(is_on_phone: true)
  (tab, canvas) = (visitor.tab, css("canvas"))
  visitor.press_at(at(4.0, 2.0))
  visitor.move_to(at(5.0, 2.0))
  tab.cancel_touch()

  visitor.press_at(at(1.0, 2.0))
  tab.finger_down(canvas, 200.0, 100.0, finger: 2)
  visitor.move_to(at(-0.52, 2.0))
  tab.finger_move(canvas, 200.0, 300.0, finger: 2)
  tab.finger_up(finger: 2)
  visitor.let_go()
  expect lines_seen(edit visitor) == ["0,2-1,2"]
}

test "tags go with their flames, and the candle crosses a line as if it weren't there" {
  set_time_limit(5m)
  var visitor = with_chalk_out(is_on_phone: each(false, true))
  visitor.drag(at(2.0, 1.0), at(2.0, 2.0))
  for place in [at(3.58, 1.31), at(6.42, 0.69), at(6.42, 1.31), at(6.42, 1.31)] {
    visitor.tap_flame(place)
  }

  expect tags_seen(edit visitor) == ["maybe 3.58 1.31", "maybe 6.42 0.69", "not mine 6.42 1.31"]

  visitor.tab.press("c")
  visitor.hold(["right"], frames: 5)
  visitor.hold([], frames: 30)
  expect visitor.sees_flame_at(at(2.07, 1.31)) and visitor.gauge("Flame") == 100
  expect tags_seen(edit visitor) == ["maybe 4.07 1.31", "not mine 5.93 1.31"]

  // This is far enough back for the flame that faded out to show again.
  visitor.hold(["left"], frames: 7)
  visitor.hold([], frames: 30)
  expect visitor.sees_flame_at(at(6.61, 0.69))
  expect tags_seen(edit visitor) == ["maybe 3.39 1.31", "not mine 6.61 1.31"]
  visitor.tap_flame(visitor.twin.game.candle.position)
  expect visitor.narration().starts_with("Yes, that one is yours!")
}

test "a tap that would be a right guess tags the nearer reflection, and changes no answer" {
  set_time_limit(3m)
  var visitor = with_chalk_out(level: :gallery, seed: 11)
  visitor.tab.resize(1280, 800)
  visitor.tap(at(1.37, 1.41))
  expect tags_seen(edit visitor) == ["maybe 1.34 1.44"]
  visitor.tab.press("c")
  visitor.tap(at(1.37, 1.41))
  expect visitor.narration().starts_with("Yes, that one is yours!")
  visitor.tab.press("c")
  visitor.tap(at(1.37, 1.41))

  // The ring for a right guess would be in the way.
  visitor.hold([], frames: 60)
  expect tags_seen(edit visitor) == ["not mine 1.34 1.44"]
  visitor.tap(at(1.37, 1.41))
  expect tags_seen(edit visitor).is_empty()
}

test "the dark takes the tags on my flame and its reflections, and leaves the lines" {
  set_time_limit(5m)
  var visitor = with_chalk_out()
  visitor.drag(at(4.0, 2.0), at(5.0, 2.0))
  for place in [at(1.58, 1.31), at(3.58, 1.31)] { visitor.tap_flame(place) }
  expect tags_seen(edit visitor) == ["maybe 1.58 1.31", "maybe 3.58 1.31"]
  visitor.tab.press("c")
  is_dazzled = each(true, false)
  if is_dazzled { visitor.walk_to(visitor.twin.game.hall.lamp(0)) } else { visitor.snuff() }

  // A dazzled candle's flames haven't faded yet, but those of one that went out have.
  visitor.tab.press("c")
  expect tags_seen(edit visitor).is_empty() != is_dazzled and not visitor.has_chalk_out()
  expect visitor.twin.game.phase is :blinded(_) and visitor.twin.game.seconds_in_phase < 0.5
  expect sees_chalk(visitor, at(4.0, 2.0), at(5.0, 2.0))
  visitor.wait_to_wake()
  expect tags_seen(edit visitor).is_empty() and lines_seen(edit visitor) == ["4,2-5,2"]
}

test "a game that's kept keeps its chalk and marks, and one that's given up doesn't" {
  set_time_limit(5m)
  var visitor = with_chalk_out(level: :gallery, seed: 42)
  tab = visitor.tab
  visitor.drag(at(4.0, 2.0), at(5.0, 2.0))
  visitor.tap_flame(visitor.twin.game.candle.position)
  tagged = tags_seen(edit visitor)
  expect tagged.size == 1
  visitor.press_at(at(4.0, 3.0))
  visitor.move_to(at(6.0, 3.0))
  tab.press("p")
  visitor.let_go()
  for button in ["Enter The Ballroom", "Keep it", "Back to your candle"] { tab.click(button) }
  expect visitor.has_chalk_out()
  expect tags_seen(edit visitor) == tagged and lines_seen(edit visitor) == ["4,2-5,2"]

  for button in ["Pause", "Enter The Gallery", "Give it up"] { tab.click(button) }
  expect lines_seen(edit visitor).is_empty()
}

test "a tag is painted on my flame just as on a reflection" {
  set_time_limit(3m)
  var visitor = with_chalk_out()
  visitor.tab.resize(546, 620)
  (mine, other) = (at(1.58, 1.31), at(3.58, 1.31))
  for name in ["maybe", "not mine"] {
    for place in [at(1.58, 1.31), at(3.58, 1.31)] { visitor.tap_flame(place) }
    visitor.hold([])
    expect tag_seen(visitor, mine) == name and tag_seen(visitor, other) == name
    spots = if name == "maybe" {
      [(0.22, 0.14), (0.15, 0.14)]
    } else {
      [(0.18, -0.26), (0.18, 0.1)]
    }

    for (x, y) in spots {
      expect visitor.color_beside(mine, x, y) == visitor.color_beside(other, x, y)
    }
  }
}

// The tip moves a quarter of a tile in each frame.
test "the keys alone chalk a line and tag a flame, and Space leaves the button alone" {
  set_time_limit(5m)
  var visitor = Visitor(is_on_phone: each(false, true))
  tab = visitor.tab
  tab.press("g")
  tab.click("Chalk")
  visitor.hold([])
  expect tab.is_focused("Chalk") and visitor.color_at(at(4.0, 2.5)).b > 230
  expect visitor.color_beside(at(4.0, 2.5), -0.36, -0.1).b < 100
  visitor.move_aim("up", frames: 2)
  tab.key_down("space")
  visitor.move_aim("right", frames: 4)
  tab.key_repeat("space")
  visitor.move_aim("right", frames: 4)
  tab.key_up("space")
  expect lines_seen(edit visitor) == ["4,2-5,2", "5,2-6,2"] and visitor.has_chalk_out()

  visitor.move_aim("left", frames: 2)
  visitor.move_aim("up", frames: 3)
  tab.press("space")
  expect visitor.has_chalk_out()
  tab.press("g")
  expect not visitor.has_chalk_out() and visitor.narration().starts_with("Steer the ring")
  expect tags_seen(edit visitor) == ["maybe 5.58 1.31"]
  expect lines_seen(edit visitor) == ["4,2-5,2", "5,2-6,2"]
}

test "a drag hides the tip where it is, until it's steered or the chalk is taken out afresh" {
  set_time_limit(3m)
  var visitor = with_chalk_out(is_on_phone: each(false, true))
  expect sees_tip(edit visitor, at(4.0, 2.5))
  visitor.drag(at(1.0, 1.0), at(2.0, 1.0))
  expect not sees_tip(edit visitor, at(4.0, 2.5))
    and sees_chalk(visitor, at(1.0, 1.0), at(2.0, 1.0))
  visitor.move_aim("right", frames: 4)
  expect sees_tip(edit visitor, at(5.0, 2.5))
  visitor.drag(at(1.0, 1.0), at(2.0, 1.0))
  expect not sees_tip(edit visitor, at(5.0, 2.5))
  for _ in 0..2 { visitor.tab.press("c") }
  expect sees_tip(edit visitor, at(4.0, 2.5))
}

test "the tip hides as the press begins, and only a fresh steering key or Space shows it again" {
  set_time_limit(3m)
  var visitor = with_chalk_out()
  tab = visitor.tab
  visitor.move_aim("right", frames: 4)
  for key in ["space", "left", "w"] {
    visitor.press_at(at(1.0, 3.0))
    expect not sees_tip(edit visitor, at(5.0, 2.5))
    visitor.let_go()
    for other in ["m", "ctrl+left", "p", "left", "p", "?", "left", "escape"] { tab.press(other) }
    expect not sees_tip(edit visitor, at(5.0, 2.5)) and visitor.has_chalk_out()

    // It's let go before the next frame, so the tip doesn't move.
    tab.press(key)
    expect sees_tip(edit visitor, at(5.0, 2.5))
  }

  for key in ["left", "right"] { tab.key_down(key) }
  visitor.tap(at(1.0, 3.0))
  tab.key_repeat("right")
  expect not sees_tip(edit visitor, at(5.0, 2.5))
}

test "a Space that's held as the chalk goes away draws nothing and presses nothing" {
  set_time_limit(3m)
  var visitor = Visitor()
  tab = visitor.tab
  tab.focus("Chalk")
  tab.press("space")
  expect visitor.has_chalk_out()
  tab.key_down("space")
  visitor.move_aim("right", frames: 8)
  tab.press("escape")
  tab.key_repeat("space")
  tab.key_up("space")
  expect not visitor.has_chalk_out()

  tab.press("c")
  tab.key_down("space")
  visitor.move_aim("right", frames: 8)
  tab.press("p")
  tab.key_repeat("space")
  tab.key_up("space")
  expect tab.is_focused("Back to your candle")

  // While the game waits, Space is for the buttons again.
  tab.press("space")
  tab.press("?")
  tab.focus("Close")
  tab.press("space")
  expect tab.count(role(:dialog)) == 0
  expect visitor.has_chalk_out() and lines_seen(edit visitor).is_empty()
}

test "the help explains chalk and how long a tag lasts, and lists its key" {
  tab = open_tab("/")
  tab.press("?")
  expect tab.is_visible("Keep notes in chalk")
    and tab.is_visible("Take the chalk out, or put it away")
  expect tab.has_text(
    role(:dialog),
    "tags on flames that never move, which come back after the dark",
  )
  expect tab.has_text(
    role(:dialog),
    "moving flame lasts until that flame fades out or the dark comes",
  )
}

// Rows and columns go in one drag each, and so does each whole diagonal.
fn chalk_everything(visitor: Visitor) {
  for y in 1..7 { visitor.drag(at(0.0, F64(y)), at(12.0, F64(y))) }
  for x in 1..12 { visitor.drag(at(F64(x), 0.0), at(F64(x), 7.0)) }
  for x in -6..12 {
    (left, right) = (F64(max(x, 0)), F64(min(x + 7, 12)))
    visitor.drag(at(left, left - F64(x)), at(right, right - F64(x)))
    visitor.drag(at(left, 7.0 - left + F64(x)), at(right, 7.0 - right + F64(x)))
  }
}

test "a phone's Labyrinth can still be read with every stretch chalked and every flame tagged" {
  set_time_limit(8m)
  var visitor = with_chalk_out(level: :labyrinth, seed: 7, is_on_phone: true)
  (tab, hall) = (visitor.tab, visitor.twin.game.hall)
  visitor.make_practice()
  tab.resize(390, 700, pixel_ratio: 2.0)
  chalk_everything(visitor)
  flames = visitor.flames_inside()
  for i, flame in flames {
    for _ in 0..=i % 2 { visitor.tap_flame(flame.position) }
  }

  visitor.hold([])
  expect visitor.sees_every_flame()
  for i, flame in flames {
    // Where flames crowd together, one's tag lies over another's.
    if flames.count(other => other.position.is_within(5_000, flame.position)) > 1 { continue }
    if hall.lamps().any(lamp => lamp.is_within(6_000, flame.position)) { continue }
    expect tag_seen(visitor, flame.position) == if i % 2 == 0 { "maybe" } else { "not mine" }
  }

  // A lantern's foot and the doors are brighter than any chalk.
  for lamp in hall.lamps() { expect visitor.color_beside(lamp, 0.1, 0.18).b > 200 }
  expect visitor.color_at(Point { x: 120_000, y: hall.exit().y + 2_000 }).b > 170
  expect visitor.color_at(Point { x: 0, y: hall.entrance.y + 2_000 }).r > 170

  button = tab.bounding_box("Chalk")
  expect visitor.sees_practice() and button.y + button.height <= 700.0
  others = tab.bounding_boxes(css("canvas, main > header, .gauge, .dashboard p"))
  expect not others.any(box => box.overlaps(button))

  tab.click("Chalk")
  tab.resize(390, 700)
  visitor.lose()
  visitor.hold([], frames: 50)
  tab.resize(390, 700, pixel_ratio: 2.0)
  visitor.hold([])
  glazed = hall.panes().sum(pane => max(pane.to.x - pane.from.x, pane.to.y - pane.from.y) / 10_000)
  expect tab.texts(css("h2")) == ["Your last flame is out"]
  expect tab.texts(css(".figures dd")).last() == "{glazed} of 317"
  for pane in hall.panes() {
    expect visitor.colors_across(pane, 0.3, pixels: 1).any(color => color.b > 220)
  }
}

test "a tag fades as its flame does" {
  set_time_limit(3m)
  var visitor = with_chalk_out()
  visitor.tab.resize(1280, 800)
  visitor.tap_flame(at(6.42, 0.69))
  visitor.tab.press("c")
  tagged = visitor.flame_at(at(6.42, 0.69))

  var faded_frames = 0
  for i in 0..20 {
    visitor.hold(if i < 5 { ["right"] } else { [] })
    flame = visitor.twin.flames().first_where(other => other.id() == tagged.id()) else break

    // The floor's own green is under 90, and the tag's is 225.
    green = F64(visitor.color_beside(flame.position, 0.22, 0.14).g)
    expect 225.0 * flame.presence() - 2.0 <= green <= 90.0 + 135.0 * flame.presence()
    if flame.presence() < 0.5 { faded_frames += 1 }
  }

  expect faded_frames >= 3
}
