// What the browser keeps: the best time for each kind of hall, and the halls whose plans it showed.
import json { Json }
import storage
import ./invitation { Invitation }
import ./rules/level { Level }

// The key is a level's name.
data Records { best_seconds: Map<Text, u32> = Map() }
Records is Json

fn Records.note(edit self, level: Level, seconds: u32) {
  @best_seconds[level.name] = min(seconds, @best_seconds.get(level.name) else seconds)
}

test "a record is only replaced by a better time in the same kind of hall" {
  var kept = Records {}
  for seconds in [50, 40, 60] { kept.note(:gallery, u32(seconds)) }
  kept.note(:ballroom, 30)
  expect kept.best_seconds.get("gallery") == 40 and kept.best_seconds.get("ballroom") == 30
}

live records = storage.slot("which-flame.records", Records {})

pub fn best_seconds(level: Level) -> F64? { F64(try @records.value.best_seconds.get(level.name)) }

pub fn note_escape(level: Level, seconds: F64) {
  whole = u32(seconds.floor().to_int_clamped(0, u32.max_value()))
  @records.change(it => it.note(level, whole))
}

// The first hall that hasn't been finished, or else the last.
pub live next_level = Level.all.first_where(level => best_seconds(level) is none) else :labyrinth

const most_seen = 200

// The halls whose plans have been shown, with the latest last.
data Seen { halls: List<Invitation> = [] }
Seen is Json

// Returns true if it was there already.
fn Seen.note(edit self, hall: Invitation) -> Bool {
  claim result == (old @halls).has(hall)

  // It becomes the latest, and the 199 latest of the others are kept in their order.
  spec others = (old @halls).filter(other => other != hall)
  claim @halls == others[max(0, others.size - 199)..] + [hall]

  was_there = @halls.has(hall)
  @halls.retain(other => other != hall)
  @halls.push(hall)
  if @halls.size > most_seen { @halls.remove_range(0, @halls.size - most_seen) }
  was_there
}

// A save that fails isn't worth a notice, since `seen_on_this_page` stands in for it.
live seen = storage.slot("which-flame.seen", Seen {}, shows_notice: false)
var seen_on_this_page = Set<Invitation>()

pub fn has_seen_plan(hall: Invitation) -> Bool {
  @seen_on_this_page.has(hall) or @seen.value.halls.has(hall)
}

// Returns true if the plan had been shown before, even by a tab that this one hasn't heard from.
pub fn note_plan(hall: Invitation) -> Bool {
  was_seen = @seen.change(it => it.note(hall)) or @seen_on_this_page.has(hall)
  @seen_on_this_page.add(hall)
  was_seen
}
