import test_tabs
import ./rules/player { moves_like_candle }
import ./rules/point { Point }
import ./rules/vector { distance }
import ./visitor { Visitor }

with test_tabs

test "lighting a lamp is counted, hides every flame for a moment, and adds the lamp's reflections" {
  set_time_limit(2m)
  var visitor = Visitor()
  expect visitor.tally() == ["0 of 2", "2", "0:01"]
  expect visitor.narration().starts_with("Which flame is yours?")
  lamp = visitor.twin.game.hall.lamp(0)
  visitor.walk_to(lamp)
  expect visitor.tally()[0] == "1 of 2"
  expect visitor.narration() == "The lamp catches! Dazzled, you stray a few steps…"

  // No flame can be seen at the moment when the candle strays.
  while visitor.twin.game.seconds_in_phase < 2.2 { visitor.hold([]) }
  expect not visitor.twin.flames().any(flame => visitor.sees_flame_at(flame.position))

  visitor.wait_to_wake()
  expect visitor.narration()
    == "Find your flame, and carry it to the next lamp. The lamps’ flames never move."
  added = visitor.flames_inside().filter(flame => flame.origin == :lamp(0))
  expect added.size > 12 and added.all(flame => visitor.sees_flame_at(flame.position))

  // All that light doesn't show up the glass.
  contrasts = visitor.contrasts_of_glass()
  expect contrasts.size >= 8 and contrasts.all(contrast => contrast < 40)
}

test "a knock is explained for a few seconds, and weakens the flame until it recovers" {
  set_time_limit(2m)
  var visitor = Visitor()
  while visitor.twin.game.knocks() == 0 { visitor.hold(["up"]) }
  expect visitor.narration()
    == "Glass! Your flame met its own reflection. Watch for twins closing in."
  expect 50 < visitor.gauge("Flame") < 90
  visitor.hold([], frames: 45)
  expect visitor.narration().starts_with("Carry your flame to a dark lamp.")
  expect visitor.gauge("Flame") == 100 and visitor.gauge("Pace") == 0
}

test "going too fast brings a warning, and a snuffed flame costs a match" {
  set_time_limit(2m)
  var visitor = Visitor()
  while not visitor.twin.game.candle.is_too_fast() { visitor.hold(["down"]) }
  expect visitor.narration() == "Too fast! Ease off, or the flame will die."
  expect visitor.gauge("Pace") > 57
  visitor.hold(["down"], frames: 20)
  expect visitor.narration() == "The flame is out. You stumble about, feeling for a match…"
  expect visitor.gauge("Flame") == 0
  visitor.wait_to_wake()
  expect visitor.tally()[1] == "1" and visitor.gauge("Flame") == 100
}

test "the exit says why it's shut" {
  set_time_limit(2m)
  var visitor = Visitor()
  visitor.walk_to(visitor.twin.game.hall.exit())
  visitor.hold([], frames: 45)
  expect visitor.narration() == "The door stays shut until every lamp is lit."
}

test "following the wrong flame into a lamp leaves it dark, and the narrator says why" {
  set_time_limit(2m)
  var visitor = Visitor(seed: 34)
  (start, lamp) = (visitor.twin.game.candle.position, visitor.twin.game.hall.lamp(0))
  followers = visitor.twin.flames().filter(moves_like_candle)
  decoy = followers.min_by(flame => distance(flame.position, lamp)) else panic("nothing follows")
  expect not decoy.is_mine()

  // In this hall, the nearest flame that follows the candle is one tile to the lamp's right.
  expect decoy.position.is_within(200, lamp.plus(Point { x: 10_000 }))
  while visitor.twin.game.candle.position.x > start.x - 7_000 { visitor.hold(["left"]) }
  visitor.hold([], frames: 10)
  expect visitor.sees_flame_at(decoy.position.plus(visitor.twin.game.candle.position.minus(start)))
  expect visitor.narration()
    == "A flame passed through a lamp and left it dark. That one isn’t yours."
  expect visitor.tally()[0] == "0 of 2"
}
