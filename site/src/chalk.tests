import test_tabs { css }
import ./chalker { colors_along, drag, let_go, lines_seen, move_to, press_at }
import ./visitor { Visitor }

with test_tabs

fn with_chalk_out(level: Level = :vestibule, seed: Int = 1, is_on_phone: Bool = false) -> Visitor {
  visitor = Visitor(level: level, seed: seed, is_on_phone: is_on_phone)
  visitor.tab.press("c")
  visitor
}

test "drags chalk straight runs and rub them out, by mouse or touch, and move no flame" {
  set_time_limit(5m)
  var visitor = with_chalk_out(is_on_phone: each(false, true))
  drag(visitor, (1.1, 0.9), (3.8, 1.2))
  expect lines_seen(edit visitor) == ["1,1-2,1", "2,1-3,1", "3,1-4,1"]
  visitor.hold([], frames: 10)
  hall = visitor.twin.game.hall
  flames = visitor.twin.flames().filter(flame => hall.contains(flame.position))
  expect flames.all(flame => visitor.sees_flame_at(flame.position)) and visitor.tally()[2] == "0:02"

  drag(visitor, (3.0, 1.0), (5.0, 1.0))
  expect lines_seen(edit visitor) == ["1,1-2,1", "2,1-3,1", "3,1-4,1", "4,1-5,1"]
  drag(visitor, (3.0, 1.0), (5.0, 1.0))
  drag(visitor, (1.0, 1.0), (3.0, 2.0))
  wall = colors_along(visitor, (0.0, 0.0), (1.0, 0.0))
  drag(visitor, (0.0, 0.0), (3.0, 0.0))
  visitor.hold([])
  expect colors_along(visitor, (0.0, 0.0), (1.0, 0.0)) == wall
  if visitor.is_on_phone { visitor.tab.resize(700, 390) }
  expect lines_seen(edit visitor) == ["1,1-2,1", "2,1-3,1"]
}

// At 60 pixels to the tile, each stretch falls on the pixels in the same way.
test "chalk is the same on glass as on bare floor" {
  set_time_limit(2m)
  var visitor = with_chalk_out()
  visitor.tab.resize(546, 620)
  drag(visitor, (1.0, 1.0), (4.0, 1.0))

  // The sheen on the glass comes and goes in about ten seconds.
  for _ in 0..4 {
    visitor.hold([], frames: 25)
    (on_glass, on_floor) =
      (colors_along(visitor, (1.0, 1.0), (2.0, 1.0)), colors_along(visitor, (2.0, 1.0), (3.0, 1.0)))

    // A lamp's glow falls on the first half of the bare one.
    for i in 3..6 { expect on_glass[i].b > 75 and on_glass[i].b == on_floor[i].b }
  }
}

fn brightness(visitor: Visitor, column: F64) -> Int {
  colors_along(visitor, (column, 2.0), (column + 1.0, 2.0)).sum(color => color.b) / 6
}

test "a drag shows what letting go would do" {
  set_time_limit(2m)
  var visitor = with_chalk_out()
  drag(visitor, (2.0, 2.0), (3.0, 2.0))
  press_at(visitor, (2.0, 2.0))
  move_to(visitor, (3.1, 2.2))
  visitor.hold([])
  expect brightness(visitor, 2.0) < 80

  move_to(visitor, (3.9, 2.2))
  visitor.hold([])
  expect brightness(visitor, 2.0) > 180 and brightness(visitor, 3.0) > 180

  move_to(visitor, (3.9, 2.6))
  visitor.hold([])
  expect 100 < brightness(visitor, 2.0) < 170 and brightness(visitor, 3.0) < 80
  let_go(visitor)
  expect lines_seen(edit visitor) == ["2,2-3,2"]
}

test "a half-drawn line is dropped by a pause, the help, or putting the chalk away" {
  set_time_limit(3m)
  var visitor = with_chalk_out()
  drag(visitor, (2.0, 2.0), (3.0, 2.0))
  for keys in [["p", "p"], ["?", "escape"], ["c", "c"], ["escape", "c"], ["g", "c"]] {
    press_at(visitor, (4.0, 2.0))
    move_to(visitor, (5.0, 2.0))
    for key in keys { visitor.tab.press(key) }
    move_to(visitor, (6.0, 2.0))
    let_go(visitor)
    expect visitor.has_chalk_out()
  }

  expect lines_seen(edit visitor) == ["2,2-3,2"]
}

test "a second finger draws nothing, a canceled touch is dropped, and a drag may end off the floor" {
  set_time_limit(2m)
  var visitor = with_chalk_out(is_on_phone: true)
  (tab, canvas) = (visitor.tab, css("canvas"))
  press_at(visitor, (4.0, 2.0))
  move_to(visitor, (5.0, 2.0))
  tab.cancel_touch()

  press_at(visitor, (1.0, 2.0))
  tab.finger_down(canvas, 200.0, 100.0, finger: 2)
  move_to(visitor, (-0.52, 2.0))
  tab.finger_move(canvas, 200.0, 300.0, finger: 2)
  tab.finger_up(finger: 2)
  let_go(visitor)
  expect lines_seen(edit visitor) == ["0,2-1,2"]
}
