// The best time for each kind of hall, which is kept in the browser.
import json { Json }
import storage
import ./rules/level { Level }

// The key is a level's name.
data Records { best_seconds: Map<Text, u32> = Map() }
Records is Json

fn Records.note(edit self, level: Level, seconds: u32) {
  @best_seconds[level.name] = min(seconds, @best_seconds.get(level.name) else seconds)
}

test "a record is only replaced by a better time in the same kind of hall" {
  var kept = Records {}
  for seconds in [50, 40, 60] { kept.note(:gallery, u32(seconds)) }
  kept.note(:ballroom, 30)
  expect kept.best_seconds.get("gallery") == 40 and kept.best_seconds.get("ballroom") == 30
}

live records = storage.slot("which-flame.records", Records {})

pub fn best_seconds(level: Level) -> F64? { F64(try @records.value.best_seconds.get(level.name)) }

pub fn note_escape(level: Level, seconds: F64) {
  whole = u32(seconds.floor().to_int_clamped(0, u32.max_value()))
  @records.change(it => it.note(level, whole))
}

// The first hall that hasn't been finished, or else the last.
pub live next_level = Level.all.first_where(level => best_seconds(level) is none) else :labyrinth
