import test_tabs { css, open_blank_tab, role }
import ./invitation { Invitation }
import ./visitor { Visitor, seen_key, seen_only }

const records_key = "which-flame.records"
const disclaimer = "That was practice, so the time doesn’t count."

fn captions(visitor: Visitor) -> List<Text> { visitor.tab.texts(css(".doorway small")) }

fn never_says_practice(visitor: Visitor) -> Bool {
  not visitor.tab.screen().lower_ascii().contains("practice")
}

test "a hall is forgotten only once 200 others have been shown since it last was" {
  var kept = Seen {}
  for seed in 0..200 { expect not kept.note(Invitation { level: :gallery, seed }) }
  expect kept.note(Invitation { level: :gallery, seed: 0 }) and kept.halls.size == 200
  expect not kept.note(Invitation { level: :ballroom, seed: 0 })
  for seed in 0..200 {
    expect kept.halls.has(Invitation { level: :gallery, seed }) == (seed != 1)
  }
}

test "a second game in a hall is practice, and leaves the best time alone" with test_tabs {
  set_time_limit(8m)
  var visitor = Visitor()
  tab = visitor.tab
  visitor.hold([], frames: 300)
  expect never_says_practice(visitor)
  visitor.finish()
  expect tab.texts(css(".figures dd"))[0] == "0:48" and never_says_practice(visitor)

  visitor.play_again()
  expect visitor.sees_practice()
  visitor.finish()
  expect tab.texts(css(".figures dd"))[0] == "0:17" and tab.is_visible(disclaimer)
  tab.click("Choose a hall")
  expect captions(visitor)[0] == "2 lamps · best 0:48"

  // It's still practice after a reload, but another size or seed isn't.
  visitor.follow_link(:vestibule, 1)
  expect visitor.sees_practice()
  visitor.follow_link(:gallery, 1)
  expect never_says_practice(visitor)
  visitor.follow_link(:vestibule, 2)
  visitor.hold([], frames: 72)
  visitor.finish()
  expect tab.texts(css(".figures dd"))[0] == "0:40" and never_says_practice(visitor)
  tab.click("Choose a hall")
  expect captions(visitor)[0] == "2 lamps · best 0:40"
}

test "a loss shows the plan too, so an escape after it sets no best time" with test_tabs {
  set_time_limit(5m)
  var visitor = Visitor()
  visitor.lose()
  expect never_says_practice(visitor)
    and visitor.tab.stored(:local, seen_key) == seen_only(:vestibule, 1)
  visitor.play_again()
  expect visitor.sees_practice()
  visitor.finish()
  expect visitor.tab.is_visible("You found the way out") and visitor.tab.is_visible(disclaimer)
  visitor.tab.click("Choose a hall")
  expect captions(visitor)[0] == "2 lamps"
  visitor.tab.click("Enter The Gallery")
  expect never_says_practice(visitor)
}

test "an older version's best time stays, and giving up makes no hall practice" with test_tabs {
  set_time_limit(2m)
  var visitor = Visitor()
  visitor.tab.store(:local, records_key, `{"best_seconds":{"gallery":65}}`)
  visitor.follow_link(:gallery, 42)
  visitor.tab.click("Pause")
  expect captions(visitor)[1] == "3 lamps · best 1:05"
  visitor.tab.click("Enter The Ballroom")
  visitor.tab.click("Give it up")
  visitor.follow_link(:gallery, 42)
  expect never_says_practice(visitor) and visitor.tab.stored(:local, seen_key) is none
}

test "a browser that keeps nothing still remembers each plan while the page is open"
    with test_tabs {
  set_time_limit(5m)
  var visitor = Visitor()
  visitor.tab.set_storage_full(true)
  visitor.lose()
  expect never_says_practice(visitor) and visitor.tab.stored(:local, seen_key) is none

  // What another tab saves takes the slot's place, and mustn't take this page's memory with it.
  visitor.tab.set_storage_full(false)
  visitor.tab.store(:local, seen_key, `{"halls":[]}`)
  visitor.tab.set_storage_full(true)
  visitor.play_again()
  expect visitor.sees_practice()
  visitor.lose()
  expect visitor.tab.is_visible("Your last flame is out") and visitor.tab.is_visible(disclaimer)
}

test "a game becomes practice when another tab shows its plan" with test_tabs {
  set_time_limit(5m)
  waiting = Visitor()
  waiting.tab.hide()
  var leaving = Visitor()
  expect never_says_practice(waiting)
  leaving.finish()
  expect never_says_practice(leaving)
  waiting.tab.show()
  expect waiting.sees_practice()
}

test "a tab that never heard of a plan's showing sets no best time either" with test_tabs {
  set_time_limit(5m)
  var visitor = Visitor()
  visitor.make_practice(is_heard: false)
  visitor.finish()
  expect visitor.tab.is_visible(disclaimer) and visitor.tab.stored(:local, records_key) is none
}

test "the first and last of 200 saved halls are practice, with the largest seeds" with test_tabs {
  set_time_limit(2m)
  halls = List.filled_by(200, i => Invitation { level: :labyrinth, seed: Int.max_value() - 2 * i })
  tab = open_blank_tab()
  tab.store(:local, seen_key, json.encode(Seen { halls }))
  for (below, is_practice) in [(0, true), (1, false), (398, true), (400, false)] {
    tab.visit("/?hall=labyrinth&seed={Int.max_value() - below}")
    tab.click("Enter the hall you were sent")
    expect tab.is_visible("Practice") == is_practice
  }
}

test "a list of halls that can't be read is done without, and costs no best time" with test_tabs {
  tab = open_blank_tab()
  tab.store(:local, seen_key, `{"halls":[{"level":"attic"}]}`)
  tab.store(:local, records_key, `{"best_seconds":{"vestibule":65}}`)
  tab.visit("/?hall=vestibule&seed=1")
  expect tab.texts(css(".doorway small"))[0] == "2 lamps · best 1:05"
  tab.click("Enter the hall you were sent")
  expect tab.texts(css("hgroup")) == ["The Vestibule"]
}
