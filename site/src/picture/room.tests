import test_tabs
import ../rules/level { Level }
import ../visitor { Visitor }

with test_tabs

test "the glass is nearly invisible in every size of hall, on a wide screen or a phone" {
  set_time_limit(3m)
  level = each(Level.all)
  contrasts = Visitor(level: level, seed: 5, is_on_phone: each(false, true)).contrasts_of_glass()
  expect contrasts.size >= level.panes and contrasts.all(contrast => contrast < 40)
}
