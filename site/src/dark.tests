// What becomes of the tags when the player loses sight of their flame.
import test_tabs { css, wait }
import ./chalker { tag_flames, tags_seen }
import ./rules/sight { visibility }
import ./visitor { Visitor, at }

with test_tabs

// In Vestibule 1, these are the first lamp and two of its reflections.
const lamp = at(2.34, 0.40)
const beside = at(4.34, 0.40)
const below = at(0.40, 2.34)

fn expect_tags_back_after_lamp(edit visitor: Visitor) {
  three_tags: List<Text> = ["maybe 0.40 2.34", "not mine 2.34 0.40", "not mine 4.34 0.40"]
  tag_flames(visitor, [lamp, lamp, beside, beside, below])
  expect tags_seen(edit visitor) == three_tags
  visitor.walk_to_lamp(at(3.31, 3.58))
  while visitor.twin.game.seconds_in_phase < 2.1 { visitor.hold([]) }
  expect tags_seen(edit visitor).is_empty() and visitor.twin.game.phase is :blinded(_)
  expect not visitor.flames_inside().any(flame => visitor.sees_flame_at(flame.position))
  visitor.wait_to_wake()
  expect tags_seen(edit visitor) == three_tags and not visitor.has_chalk_out()
}

// A tap goes on from the tag that came back.
fn expect_cleared_tags_to_stay_cleared(edit visitor: Visitor) {
  tag_flames(visitor, [lamp, beside, below])
  expect tags_seen(edit visitor) == ["not mine 0.40 2.34"]
  visitor.snuff()
  visitor.wait_to_wake()
  expect visitor.twin.game.matches == 1 and tags_seen(edit visitor) == ["not mine 0.40 2.34"]
}

fn expect_tag_to_fade_and_return_with_flame(edit visitor: Visitor) {
  tag_flames(visitor, [lamp, lamp, beside])
  visitor.snuff()
  visitor.tab.resize(1280, 800)
  flame = visitor.flame_at(beside)
  var shares = List<F64>()
  for _ in 0..26 {
    visitor.hold([])
    share = visibility(flame, visitor.twin.game)
    shares.push(share)

    // The floor's own green is under 30 in the dark and 90 in the light, and the tag's is 225.
    green = F64(visitor.color_beside(flame.position, 0.22, 0.14).g)
    floor = 30.0 + 60.0 * share
    expect 225.0 * share - 2.0 <= green <= floor + (225.0 - floor) * share
  }

  expect shares[0] == 1.0 and shares.has(0.0) and shares[25] == 1.0
  expect shares.count(share => 0.1 < share < 0.9) >= 6
  visitor.tab.resize(740, 480)
}

fn expect_no_tags_in_ending_or_next_game(edit visitor: Visitor) {
  expect tags_seen(edit visitor) == ["maybe 4.34 0.40", "not mine 0.40 2.34", "not mine 2.34 0.40"]
  visitor.finish()
  expect visitor.twin.game.phase == :escaped and tags_seen(edit visitor).is_empty()
  visitor.play_again()
  visitor.walk_to_lamp(lamp)
  visitor.wait_to_wake()
  expect visitor.sees_flame_at(beside) and tags_seen(edit visitor).is_empty()
}

// Walking is slow, so each step goes on from where the last one left the game.
test "tags on a lamp's flames fade and come back as they were with each dark, until the ending" {
  set_time_limit(10m)
  var visitor = Visitor()
  visitor.walk_to_lamp(lamp)
  visitor.wait_to_wake()
  expect_tags_back_after_lamp(edit visitor)
  expect_cleared_tags_to_stay_cleared(edit visitor)
  expect_tag_to_fade_and_return_with_flame(edit visitor)
  expect_no_tags_in_ending_or_next_game(edit visitor)
}

test "a pause, Keep it and the help, all in the dark, leave a tag as it was" {
  set_time_limit(8m)
  var visitor = Visitor(level: :gallery, seed: 42)
  tab = visitor.tab
  visitor.walk_to_lamp(at(5.44, 5.29))
  visitor.wait_to_wake()
  tag_flames(visitor, [at(5.44, 2.71), at(5.44, 2.71)])
  visitor.snuff()
  visitor.hold([], frames: 14)
  expect tags_seen(edit visitor).is_empty() and visitor.twin.game.phase == :blinded(:snuffed)
  tab.press("p")
  wait(1s)
  for button in ["Enter The Ballroom", "Keep it", "Back to your candle"] { tab.click(button) }
  tab.press("?")
  wait(1s)
  tab.click("Close")
  expect visitor.narration().starts_with("The flame is out.")
  visitor.wait_to_wake()
  expect tags_seen(edit visitor) == ["not mine 5.44 2.71"]
  visitor.walk_to_lamp(at(2.43, 1.67))
  visitor.wait_to_wake()
  expect visitor.tally()[0] == "2 of 3" and tags_seen(edit visitor) == ["not mine 5.44 2.71"]
}

test "in a phone's Labyrinth, one tag outlasts four more lamps, and the exit leads to another" {
  set_time_limit(15m)
  var visitor = Visitor(level: :labyrinth, seed: 7, is_on_phone: true)
  visitor.walk_to_lamp(at(4.34, 3.43))
  visitor.wait_to_wake()
  tag_flames(visitor, [at(5.66, 6.57), at(5.66, 6.57)])
  for i, next in visitor.twin.game.dark_lamps() {
    visitor.walk_to(next)
    visitor.wait_to_wake()
    expect visitor.tally()[0] == "{i + 2} of 5"

    // After the last lamp, a reflection of the candle stands within a pixel of the tagged flame, so
    // the one cross is read twice. rules/tags.tests tells those two apart.
    overlaid: List<Text> = if i == 3 { ["not mine 5.66 6.59"] } else { [] }
    expect tags_seen(edit visitor) == ["not mine 5.66 6.57"] + overlaid
  }

  // No other test walks the whole of a Labyrinth, so its ending is tried here.
  visitor.finish()
  expect visitor.tab.texts(css(".results button"))[0] == "Another labyrinth"
  visitor.tab.click("Another labyrinth")
  expect visitor.tab.texts(css("h1")) == ["The Labyrinth"] and not visitor.sees_practice()
  expect visitor.tally() == ["0 of 5", "2", "0:00"]
}
