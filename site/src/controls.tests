import test_tabs { css, wait }
import ./rules/vector { Vector }
import ./visitor { Visitor }

with test_tabs

test "an arrow key moves the real flame that way" {
  var visitor = Visitor()
  start = visitor.twin.game.candle.position
  visitor.hold(["down"], frames: 4)
  visitor.hold([], frames: 15)
  end = visitor.twin.game.candle.position
  expect end.x == start.x and end.y > start.y + 2_500
  expect visitor.sees_flame_at(end) and not visitor.sees_flame_at(start)
}

test "opposite keys cancel out, and W A S D steer too" {
  var visitor = Visitor()
  visitor.hold(["left", "right"], frames: 5)
  expect visitor.gauge("Pace") == 0
  visitor.hold([])
  visitor.tab.key_down("s")
  visitor.pass_time(Vector { y: 1.0 }, 5)
  visitor.tab.key_up("s")
  visitor.hold([], frames: 10)
  expect visitor.sees_flame_at(visitor.twin.game.candle.position)
}

test "a key that's held when the window loses the focus is let go" {
  visitor = Visitor()
  visitor.tab.key_down("down")
  wait(300ms)
  expect visitor.gauge("Pace") > 20
  visitor.tab.hide()
  visitor.tab.show()
  wait(2s)
  expect visitor.gauge("Pace") == 0
}

test "on a phone, a drag steers the way that it goes on the screen, and a second finger doesn't" {
  var visitor = Visitor(is_on_phone: true)
  (tab, canvas) = (visitor.tab, css("canvas"))
  expect not tab.overflows_horizontally(css("html"))
  start = visitor.pixel_of(visitor.twin.game.candle.position)

  tab.finger_down(canvas, 100.0, 400.0)
  tab.finger_move(canvas, 128.0, 400.0)
  tab.finger_down(canvas, 300.0, 300.0, finger: 2)
  tab.finger_move(canvas, 300.0, 200.0, finger: 2)
  tab.finger_up(finger: 2)
  visitor.pass_time(Vector { y: 0.5 }, 12)
  tab.finger_up()
  visitor.hold([], frames: 15)

  end = visitor.pixel_of(visitor.twin.game.candle.position)
  expect end.x > start.x + 20.0 and end.y == start.y
  expect visitor.sees_flame_at(visitor.twin.game.candle.position)
}

test "a long drag tows the joystick along, so that turning back takes effect at once" {
  set_time_limit(2m)
  visitor = Visitor()
  visitor.tab.resize(1280, 800)
  visitor.press_on(css("canvas"), Vector { x: 400.0, y: 300.0 })
  for x in [700.0, 644.0] { visitor.move_to_pixel(Vector { x, y: 300.0 }) }
  wait(1s)
  expect visitor.gauge("Pace") == 0
  visitor.move_to_pixel(Vector { x: 588.0, y: 300.0 })
  wait(300ms)
  expect visitor.gauge("Pace") > 20
}

test "a drag that the browser cancels stops steering" {
  visitor = Visitor(is_on_phone: true)
  visitor.tab.finger_down(css("canvas"), 100.0, 400.0)
  visitor.tab.finger_move(css("canvas"), 200.0, 400.0)
  wait(300ms)
  expect visitor.gauge("Pace") > 20 and visitor.tab.count(css(".knob")) == 1
  visitor.tab.cancel_touch()
  wait(2s)
  expect visitor.gauge("Pace") == 0 and visitor.tab.count(css(".knob")) == 0
}

test "a key that's held when Command is pressed is let go" {
  visitor = Visitor()
  visitor.tab.key_down("down")
  wait(300ms)
  visitor.tab.press("meta+k")
  wait(2s)
  expect visitor.gauge("Pace") == 0 and visitor.gauge("Flame") == 100
}
