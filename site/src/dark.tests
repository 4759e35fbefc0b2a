// What becomes of the tags when the player loses sight of their flame.
import test_tabs { wait }
import ./chalker { tag_flames, tags_seen }
import ./rules/sight { visibility }
import ./visitor { Visitor, at }

with test_tabs

const three_tags: List<Text> = ["maybe 0.40 2.34", "not mine 2.34 0.40", "not mine 4.34 0.40"]

// It ends as the second lamp catches.
fn tag_three_between_lamps() -> Visitor {
  var visitor = Visitor()
  visitor.walk_to_lamp(at(2.34, 0.40))
  visitor.wait_to_wake()
  tag_flames(visitor, [
    at(2.34, 0.40), at(2.34, 0.40), at(4.34, 0.40), at(4.34, 0.40), at(0.40, 2.34),
  ])
  expect tags_seen(edit visitor) == three_tags
  visitor.walk_to_lamp(at(3.31, 3.58))
  visitor
}

test "tags come back after a lamp, a tap goes on from there, and cleared ones stay cleared" {
  set_time_limit(8m)
  var visitor = tag_three_between_lamps()
  while visitor.twin.game.seconds_in_phase < 2.1 { visitor.hold([]) }
  expect tags_seen(edit visitor).is_empty() and visitor.twin.game.phase is :blinded(_)
  expect not visitor.flames_inside().any(flame => visitor.sees_flame_at(flame.position))
  visitor.wait_to_wake()
  expect tags_seen(edit visitor) == three_tags and not visitor.has_chalk_out()

  tag_flames(visitor, [at(2.34, 0.40), at(4.34, 0.40), at(0.40, 2.34)])
  expect tags_seen(edit visitor) == ["not mine 0.40 2.34"]
  visitor.snuff()
  visitor.wait_to_wake()
  expect visitor.twin.game.matches == 1 and tags_seen(edit visitor) == ["not mine 0.40 2.34"]
}

test "a tag fades with its flame as the dark comes, and comes back with it" {
  set_time_limit(4m)
  var visitor = Visitor()
  visitor.walk_to_lamp(at(2.34, 0.40))
  visitor.wait_to_wake()
  tag_flames(visitor, [at(4.34, 0.40)])
  visitor.snuff()
  visitor.tab.resize(1280, 800)
  flame = visitor.flame_at(at(4.34, 0.40))

  var shares = List<F64>()
  for _ in 0..26 {
    visitor.hold([])
    share = visibility(flame, visitor.twin.game)
    shares.push(share)

    // The floor's own green is under 30 in the dark and 90 in the light, and the tag's is 225.
    green = F64(visitor.color_beside(flame.position, 0.22, 0.14).g)
    floor = 30.0 + 60.0 * share
    expect 225.0 * share - 2.0 <= green <= floor + (225.0 - floor) * share
  }

  expect shares[0] == 1.0 and shares.has(0.0) and shares[25] == 1.0
  expect shares.count(share => 0.1 < share < 0.9) >= 6
}

test "tags that lasted through the dark aren't in the ending, or in the next game" {
  set_time_limit(8m)
  var visitor = tag_three_between_lamps()
  visitor.wait_to_wake()
  expect tags_seen(edit visitor) == three_tags
  visitor.finish()
  expect visitor.twin.game.phase == :escaped and tags_seen(edit visitor).is_empty()
  visitor.play_again()
  visitor.walk_to_lamp(at(2.34, 0.40))
  visitor.wait_to_wake()
  expect visitor.sees_flame_at(at(4.34, 0.40)) and tags_seen(edit visitor).is_empty()
}

test "a pause, Keep it and the help, all in the dark, leave a tag as it was" {
  set_time_limit(8m)
  var visitor = Visitor(level: :gallery, seed: 42)
  tab = visitor.tab
  visitor.walk_to_lamp(at(5.44, 5.29))
  visitor.wait_to_wake()
  tag_flames(visitor, [at(5.44, 2.71), at(5.44, 2.71)])
  visitor.snuff()
  visitor.hold([], frames: 14)
  expect tags_seen(edit visitor).is_empty() and visitor.twin.game.phase == :blinded(:snuffed)
  tab.press("p")
  wait(1s)
  for button in ["Enter The Ballroom", "Keep it", "Back to your candle"] { tab.click(button) }
  tab.press("?")
  wait(1s)
  tab.click("Close")
  expect visitor.narration().starts_with("The flame is out.")
  visitor.wait_to_wake()
  expect tags_seen(edit visitor) == ["not mine 5.44 2.71"]
  visitor.walk_to_lamp(at(2.43, 1.67))
  visitor.wait_to_wake()
  expect visitor.tally()[0] == "2 of 3" and tags_seen(edit visitor) == ["not mine 5.44 2.71"]
}

test "in a phone's Labyrinth, one tag is still the only one after each of four more lamps" {
  set_time_limit(15m)
  var visitor = Visitor(level: :labyrinth, seed: 7, is_on_phone: true)
  visitor.walk_to_lamp(at(4.34, 3.43))
  visitor.wait_to_wake()
  tag_flames(visitor, [at(5.66, 6.57), at(5.66, 6.57)])
  for i, lamp in visitor.twin.game.dark_lamps() {
    visitor.walk_to(lamp)
    visitor.wait_to_wake()
    expect visitor.tally()[0] == "{i + 2} of 5"

    // After the last lamp, a reflection of the candle stands within a pixel of the tagged flame, so
    // the one cross is read twice. rules/tags.tests tells those two apart.
    overlaid: List<Text> = if i == 3 { ["not mine 5.66 6.59"] } else { [] }
    expect tags_seen(edit visitor) == ["not mine 5.66 6.57"] + overlaid
  }
}
