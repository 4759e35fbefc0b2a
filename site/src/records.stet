// The best time for each kind of hall, which is kept in the browser.
import json { Json }
import storage
import ./rules/level { Level }

// The key is a level's name.
data Records { best_seconds: Map<Text, u32> = Map() }
Records is Json

live records = storage.slot("which-flame.records", Records {})

pub fn best_seconds(level: Level) -> F64? { F64(try @records.value.best_seconds.get(level.name)) }

pub fn note_escape(level: Level, seconds: F64) {
  whole = u32(seconds.floor().to_int_clamped(0, u32.max_value()))
  @records.change(
    it => it.best_seconds[level.name] = min(whole, it.best_seconds.get(level.name) else whole)
  )
}

// The first hall that hasn't been finished, or else the last.
pub live next_level = Level.all.first_where(level => best_seconds(level) is none) else :labyrinth
