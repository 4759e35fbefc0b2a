// How a guess is made, by a tap or the ring, and how it's answered.
import test_tabs
import ./rules/point { Point }
import ./rules/scene { Flame }
import ./rules/vector { Vector }
import ./visitor { Visitor, at }

with test_tabs

fn reflection_in(visitor: Visitor, mirrors: Int) -> Flame {
  visitor.flames_inside().first_where(flame => flame.phantom?.reflection.mirrors.size == mirrors)
    else panic("there's no such reflection")
}

test "clicking the real flame rings it for a while, and a second guess is refused" {
  set_time_limit(2m)
  var visitor = Visitor()
  candle = visitor.twin.game.candle.position
  on_ring = candle.plus(Point { x: 3_400 })
  expect visitor.color_at(on_ring).r < 180
  visitor.tap_flame(candle)
  visitor.hold([], frames: 8)
  expect visitor.narration().starts_with("Yes, that one is yours!")
  expect visitor.color_at(on_ring).r > 220

  visitor.tap_flame(reflection_in(visitor, 1).position)
  expect visitor.narration() == "You get one guess each time that you come out of the dark."
  visitor.hold([], frames: 55)
  expect visitor.color_at(on_ring).r < 180 and visitor.tally()[2] == "0:07"
}

test "clicking a reflection costs twenty seconds, and shows the mirrors that made it" {
  set_time_limit(2m)
  var visitor = Visitor(is_on_phone: each(false, true))
  flame = reflection_in(visitor, 3)
  visitor.tap_flame(flame.position)
  _ = visitor.twin.guess(Vector.of(flame.position))
  visitor.hold([], frames: 15)
  expect visitor.narration()
    == "No, that’s your reflection in 3 mirrors. The mistake costs 20 seconds."
  expect visitor.tally()[2] == "0:22"
  bounces = visitor.twin.guesses[0].bounces()
  expect bounces.size == 3
  for bounce in bounces { expect visitor.color_at(bounce.to_point()).b > 150 }
}

test "a wrong guess at a lamp, or at a lamp's reflection, is told so" {
  set_time_limit(4m)
  var visitor = Visitor()
  visitor.walk_to_lamp(at(2.34, 0.40))
  visitor.wait_to_wake()
  visitor.tap_flame(at(2.34, 0.40))
  expect visitor.narration() == "No, that’s a lamp. The mistake costs 20 seconds."
  visitor.walk_to_lamp(at(3.31, 3.58))
  visitor.wait_to_wake()
  expect visitor.narration()
    == "Every lamp is lit. Find your flame, and carry it to the bright door."
  visitor.tap_flame(at(4.34, 0.40))
  expect visitor.narration()
    == "No, that’s a lamp’s reflection in 2 mirrors. The mistake costs 20 seconds."
}

// G brings up a ring in the middle of the hall, which moves a quarter of a tile in each frame.
fn guess_by_keys(edit visitor: Visitor, place: Point) {
  level = visitor.twin.game.hall.level
  gap = place.minus(Point { x: level.columns * 5_000, y: level.rows * 5_000 })
  visitor.tab.press("g")
  visitor.move_aim(if gap.x < 0 { "left" } else { "right" }, (gap.x.abs() + 1_250) / 2_500)
  visitor.move_aim(if gap.y < 0 { "up" } else { "down" }, (gap.y.abs() + 1_250) / 2_500)
  visitor.tab.press("g")
}

test "a guess can be made with the keys alone" {
  set_time_limit(2m)
  var visitor = Visitor()
  guess_by_keys(edit visitor, visitor.twin.game.candle.position)
  expect visitor.narration().starts_with("Yes, that one is yours!")
}

test "the keys get the same answer as a click, and leave the candle where it was" {
  set_time_limit(3m)
  (is_on_phone, mirrors) = (each(false, true), each(1, 3))
  var by_keys = Visitor(is_on_phone: is_on_phone)
  place = reflection_in(by_keys, mirrors).position
  guess_by_keys(edit by_keys, place)
  (answer, time) = (by_keys.narration(), by_keys.tally()[2])
  expect answer.starts_with("No, that’s your reflection")
  expect time == "0:{20 + by_keys.ticks_awake / 40}"
  by_keys.hold([])
  expect by_keys.sees_flame_at(by_keys.twin.game.candle.position)
  by_keys.tab.close()

  var by_mouse = Visitor(is_on_phone: is_on_phone)
  by_mouse.tap_flame(place)
  expect by_mouse.narration() == answer
}

test "a click guesses while the ring is out, and gives the keys back to the candle" {
  set_time_limit(2m)
  var visitor = Visitor()
  start = visitor.twin.game.candle.position
  visitor.tab.press("g")
  visitor.hold([])
  expect visitor.color_beside(at(4.0, 2.5), 0.36, -0.1).b > 200 and visitor.tally()[2] == "0:01"
  visitor.tap_flame(at(3.58, 1.31))
  expect visitor.narration().starts_with("No, that’s your reflection in 2 mirrors.")
  expect visitor.tally()[2] == "0:21"
  visitor.hold([])
  expect visitor.color_beside(at(4.0, 2.5), 0.36, -0.1).b < 150
  visitor.hold(["down"], frames: 4)
  visitor.hold([], frames: 15)
  expect visitor.sees_flame_at(visitor.twin.game.candle.position)
  expect not visitor.sees_flame_at(start)
}

test "the ring stays in the hall, and Escape or a new hall gives the keys back to the candle" {
  set_time_limit(3m)
  var visitor = Visitor()
  (tab, on_ring) = (visitor.tab, Point { x: 43_600, y: 49_000 })
  expect visitor.color_at(on_ring).b < 150
  tab.press("g")
  visitor.move_aim("down", frames: 15)
  expect visitor.color_at(on_ring).b > 200 and visitor.gauge("Pace") == 0

  // There's no flame in it, so this costs nothing.
  tab.press("g")
  expect visitor.narration().starts_with("Steer the ring") and visitor.tally()[2] == "0:02"

  tab.press("escape")
  visitor.hold(["down"], frames: 3)
  expect visitor.color_at(on_ring).b < 150 and visitor.gauge("Pace") > 20

  visitor.hold([])
  tab.press("g")
  tab.click("Pause")
  tab.click("Enter The Gallery")
  tab.click("Give it up")
  visitor.hold([], frames: 20)
  expect visitor.narration().starts_with("Which flame is yours?")
}
