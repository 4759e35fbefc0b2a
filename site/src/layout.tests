// Where the hall and the words go on each screen, and which way the hall lies, in play and at the
// end.
import test_tabs { css }
import ./chalker { chalk_lines }
import ./rules/point { Point }
import ./rules/vector { Vector }
import ./visitor { Visitor, at }

with test_tabs

const devices: List<(Int, Int)> = [
  (320, 500), (390, 700), (568, 280), (667, 331), (683, 320), (844, 340), (768, 1024), (1280, 720),
]

// The sizes after the devices run through each of the page's layouts, and past the height at which
// the hall turns.
fn screens() -> List<(Int, Int)> {
  var sizes = copy devices
  for width in [320, 375, 430, 568, 720, 721, 844] {
    for height in [width - 270, width + 90, width + 130, width + 180, width + 220, width + 300] {
      if height >= (if width < 568 { 480 } else { 280 }) { sizes.push((width, height)) }
    }
  }

  sizes
}

// The length of the hall's short side on the screen.
fn hall_pixels(visitor: Visitor) -> F64 {
  level = visitor.twin.game.hall.level
  (visitor.pixel_of(Point { y: level.rows * 10_000 }) - visitor.pixel_of(Point {})).length()
}

fn expect_to_fit_every_screen(visitor: Visitor, parts: [Str]) {
  for (width, height) in screens() {
    visitor.tab.resize(width, height)

    // In a window that's only just too big for a closer layout, the fullest ending leaves less.
    if devices.has((width, height)) {
      expect hall_pixels(visitor) >= 0.45 * F64(min(width, height))
    }

    expect not visitor.tab.overflows_horizontally(css("html"))
    for part in parts {
      box = visitor.tab.bounding_box(css(part))
      expect 0.0 <= box.x and box.x + box.width <= F64(width)
      expect 0.0 <= box.y and box.y + box.height <= F64(height)
    }
  }
}

test "on any screen the hall is large and the rest is in sight, in play and at the end" {
  set_time_limit(5m)
  var visitor = Visitor()
  expect_to_fit_every_screen(visitor, [".tools", ".tally", ".dashboard p", "[aria-label=Pace]"])
  visitor.tab.resize(740, 480)
  visitor.tap_flame(visitor.twin.game.candle.position)
  visitor.finish()
  expect_to_fit_every_screen(visitor, [".tools", "h2", ".legend", ".figures", ".results .row"])
}

test "on any screen practice is named in play and at the end, with the rest still in sight" {
  set_time_limit(5m)
  var visitor = Visitor()
  visitor.make_practice()
  expect visitor.sees_practice()
  expect_to_fit_every_screen(visitor, ["header p", ".tools", ".tally", ".dashboard p"])
  visitor.tab.resize(740, 480)
  visitor.tap_flame(visitor.twin.game.candle.position)
  visitor.finish()
  expect_to_fit_every_screen(visitor, [".practice", "h2", ".legend", ".figures", ".results .row"])
}

test "on any screen the chalk's button and advice are in sight, and so is the fullest ending" {
  set_time_limit(5m)
  var visitor = Visitor()
  tab = visitor.tab
  visitor.make_practice()
  visitor.tap_flame(visitor.twin.game.candle.position)
  tab.press("c")
  visitor.drag(at(0.0, 1.0), at(8.0, 1.0))
  visitor.drag(at(0.0, 2.0), at(8.0, 2.0))
  expect_to_fit_every_screen(visitor, ["button.chalk", ".dashboard p", "[aria-label=Pace]"])
  for (width, height) in screens() {
    tab.resize(width, height)
    (button, advice) = (tab.bounding_box("Chalk"), tab.bounding_box(css(".dashboard p")))
    others = tab.bounding_boxes(css("canvas, main > header, .gauge"))
    expect not button.overlaps(advice)
    expect not others.any(box => box.overlaps(button) or box.overlaps(advice))
  }

  tab.resize(740, 480)
  tab.press("c")
  visitor.finish()
  parts = [".practice", "h2", ".legend", ".figures > :last-child", ".results .row"]
  expect tab.count(css(".figures dd")) == 5
  expect_to_fit_every_screen(visitor, parts)
}

fn canvas_pixels(visitor: Visitor, side: Str) -> F64 {
  visitor.tab.attribute(css("canvas"), side)?.to_float() else panic("nothing has been drawn")
}

// Whether all four walls and both doors show, with the hall as large as fits the canvas that way
// up. It's worked out without a Camera, so as not to share its mistakes.
fn sees_whole_hall(visitor: Visitor, is_exit_on_top: Bool) -> Bool {
  (box, hall) = (visitor.tab.bounding_box(css("canvas")), visitor.twin.game.hall)
  (long, short) = (F64(hall.level.columns), F64(hall.level.rows))

  // In a page test the ending's figures can wrap differently as they're measured than they did in
  // the frame. So this takes the picture's shape from the canvas's own pixels.
  height = box.width * canvas_pixels(visitor, "height") / canvas_pixels(visitor, "width")
  (along, across) = if is_exit_on_top { (height, box.width) } else { (box.width, height) }
  scale = min(along / (long + 1.1), across / (short + 1.1))

  // Each has a place, and how green it has to be. The doors are brighter than the walls.
  var marks: List<(F64, F64, Int)> = [
    (0.0, Vector.of(hall.entrance).y + 0.2, 110),
    (long, Vector.of(hall.exit()).y + 0.2, 130),
  ]
  for share in [0.02, 0.35, 0.65, 0.98] {
    marks += [(long * share, 0.0, 30), (long * share, short, 30)]
    marks += [(0.0, short * share, 30), (long, short * share, 30)]
  }

  marks.all(((x, y, green)) => {
    (forward, aside) = ((x - long / 2.0) * scale, (y - short / 2.0) * scale)
    (right, down) = if is_exit_on_top { (aside, -forward) } else { (forward, aside) }
    [0.0, -0.5, 0.5].any(slip => {
      visitor.tab.color_at(
        css("canvas"),
        box.width / 2.0 + right + slip,
        height / 2.0 + down + slip,
      ).g > green
    })
  })
}

fn side_of_exit(visitor: Visitor) -> Text {
  match (
    sees_whole_hall(visitor, is_exit_on_top: true),
    sees_whole_hall(visitor, is_exit_on_top: false),
  ) {
    (true, false) => "top"
    (false, true) => "right"
    else => "unclear"
  }
}

fn side_of_exit_at(edit visitor: Visitor, width: Int, height: Int) -> Text {
  visitor.tab.resize(width, height, pixel_ratio: if width < 700 { 2.0 } else { 1.0 })
  visitor.hold([])
  side_of_exit(visitor)
}

fn chalk_a_line(visitor: Visitor) { chalk_lines(visitor, [(at(1.0, 1.0), at(4.0, 1.0))]) }

test "the plan has its exit at the top on a short phone, and on the right on a wide screen" {
  set_time_limit(5m)
  (width, height) = each((375, 667), (360, 640), (390, 664), (1280, 800))
  side = if width == 1280 { "right" } else { "top" }
  var visitor = Visitor(is_on_phone: width < 1280)
  if width == 360 { chalk_a_line(visitor) }
  if width == 390 { visitor.make_practice() }
  visitor.tab.resize(width, height)
  visitor.hold([])
  expect side_of_exit(visitor) == side
  visitor.finish()
  visitor.hold([])
  expect visitor.tab.texts(css("h2")) == ["You found the way out"] and side_of_exit(visitor) == side
  visitor.hold([], frames: 50)
  expect side_of_exit(visitor) == side
}

test "on any screen the plan lies as the hall did in play there, whole and clear of the rest" {
  set_time_limit(8m)
  is_lost = each(false, true)
  var visitor = Visitor(level: if is_lost { :labyrinth } else { :vestibule }, is_on_phone: is_lost)
  if is_lost {
    visitor.tap_flame(visitor.twin.game.candle.position)
    chalk_a_line(visitor)
    visitor.make_practice()
  }

  var in_play = List<Text>()
  for (width, height) in screens() { in_play.push(side_of_exit_at(edit visitor, width, height)) }
  expect in_play.has("top") and in_play.has("right") and not in_play.has("unclear")
  if is_lost {
    visitor.tab.resize(390, 700)
    visitor.lose()
  } else {
    visitor.tab.resize(740, 480)
    visitor.finish()
  }

  visitor.hold([], frames: 20)
  var wrong = List<Text>()
  for i, (width, height) in screens() {
    side = side_of_exit_at(edit visitor, width, height)
    if side != in_play[i] { wrong.push("{width}x{height}: {side}, not {in_play[i]}") }
    plan = visitor.tab.bounding_box(css("canvas"))
    expect not visitor.tab.bounding_boxes(css("header, .results")).any(box => box.overlaps(plan))
    expect plan.x + plan.width <= F64(width) and plan.y + plan.height <= F64(height)
  }

  expect wrong.is_empty()
}
