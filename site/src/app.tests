import test_tabs
import ./visitor { Visitor }

with test_tabs

test "each flame in the hall is drawn where the rules put it, and looks like the real one" {
  visitor = Visitor()
  game = visitor.twin.game
  flames = visitor.twin.flames().filter(flame => game.hall.contains(flame.position))
  expect flames.size >= 24
  for flame in flames { expect visitor.sees_flame_at(flame.position) }
  for lamp in game.hall.lamps() { expect not visitor.sees_flame_at(lamp) }
}
