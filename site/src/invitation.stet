// A link that leads to one particular hall.
import browser
import json { Json }
import router
import ./rules/level { Level }

pub data Invitation { level: Level, seed: Int }
Invitation is Json

pub fn Invitation.random(level: Level) -> Invitation {
  Invitation { level, seed: Random.below(1_000_000) }
}

// The hall that the page's address asks for, if it makes sense.
pub live received = parse(router.query("hall") else "", router.query("seed") else "")

fn parse(hall: Str, seed: Str) -> Invitation? {
  Invitation { level: try Level.from_name(hall), seed: try seed.to_int() }
}

pub fn Invitation.link(self) -> Text {
  "{window.location.origin}{window.location.pathname}?hall={@level.name}&seed={@seed}"
}

expect parse("gallery", "42") == Invitation { level: :gallery, seed: 42 }
expect parse("attic", "42") is none
expect parse("gallery", "") is none
