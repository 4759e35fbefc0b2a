import test_tabs
import ./visitor { Visitor }

with test_tabs

test "each flame in the hall is drawn where the rules put it, and looks like the real one" {
  visitor = Visitor()
  game = visitor.twin.game
  flames = visitor.twin.flames().filter(flame => game.hall.contains(flame.position))
  expect flames.size >= 24
  for flame in flames { expect visitor.sees_flame_at(flame.position) }
  for lamp in game.hall.lamps() { expect not visitor.sees_flame_at(lamp) }
}

test "an arrow key moves the real flame that way" {
  var visitor = Visitor()
  start = visitor.twin.game.candle.position
  visitor.hold(["down"], frames: 4)
  visitor.hold([], frames: 15)
  end = visitor.twin.game.candle.position
  expect end.x == start.x and end.y > start.y + 2_500
  expect visitor.sees_flame_at(end) and not visitor.sees_flame_at(start)
}
