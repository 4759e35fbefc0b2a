// The tags that the player chalks on flames. Nothing here asks whether a flame is real.
import ./game { Game }
import ./guess { is_in_reach }
import ./point { Point, squared_distance }
import ./reflection { askew }
import ./scene { Flame, FlameId }
import ./sight { visibility }
import ./vector { Vector }

pub type Tag = maybe | not_mine

table after_tap(tag: Tag?) -> Tag? {
  none            => Tag.maybe
  some(:maybe)    => Tag.not_mine
  some(:not_mine) => none
}

fn can_be_tagged(flame: Flame, place: Vector, game: Game) -> Bool {
  game.hall.contains(flame.position) and is_in_reach(place, flame, game)
}

// The flame that a tap at `place` tags.
fn flame_to_tag(place: Vector, flames: [Flame], game: Game) -> Flame? {
  claim (result is none) == not flames.any(flame => can_be_tagged(flame, place, game))
  claim if result is some(picked) {
    can_be_tagged(picked, place, game) and every other in flames {
      if can_be_tagged(other, place, game) {
        squared_distance(picked.position, place.to_point())
          <= squared_distance(other.position, place.to_point())
      }
    }
  }

  near = flames.filter(flame => can_be_tagged(flame, place, game))
  try near.min_by(flame => rank(flame, place.to_point()))
}

// The nearest comes first. The real flame heads the list, so a tie can't be left to the list's
// order. It's settled by what anyone can see: where the flames stand, and then how they move.
fn rank(flame: Flame, tap: Point) -> (Int, Int, Int, Int, Int) {
  (gap, motion) = (flame.position.minus(tap), flame.turn(askew).to_point())
  (gap.x * gap.x + gap.y * gap.y, gap.x, gap.y, motion.x, motion.y)
}

pub type Tags { pub readonly by_flame: Map<FlameId, Tag> }

pub fn Tags.new() -> Tags { Tags { by_flame: Map() } }

pub fn Tags.tap(edit self, place: Vector, flames: [Flame], game: Game) {
  // Only the flame that's picked changes, and it goes on to the next tag.
  spec picked = flame_to_tag(place, flames, game).map(flame => flame.id())
  claim every id: FlameId {
    @by_flame.get(id)
      == if picked == id { after_tap((old @by_flame).get(id)) } else { (old @by_flame).get(id) }
  }

  id = (flame_to_tag(place, flames, game) else return).id()
  if after_tap(@by_flame.get(id)) is some(tag) {
    @by_flame[id] = tag
  } else {
    @by_flame.retain((other, _) => other != id)
  }
}

// A lamp's flames stand still and never fade out, so only the dark can hide them, and their tags
// wait for them. The candle's flames lose theirs in the dark, or the tags would show where it had
// strayed.
fn keeps_tag(flame: Flame, game: Game) -> Bool {
  not game.is_over() and (flame.origin is :lamp(_) or visibility(flame, game) > 0.0)
}

// Call this after every step of the game, since a reflection that has faded out can be back in the
// next, and mustn't find its tag.
pub fn Tags.drop_lost(edit self, flames: [Flame], game: Game) {
  claim every id: FlameId {
    @by_flame.get(id)
      == if game.phase is :gliding | :blinded(_) and any flame in flames {
        flame.id() == id and (id.origin is :lamp(_) or visibility(flame, game) > 0.0)
      } {
        (old @by_flame).get(id)
      } else {
        none
      }
  }

  // No tag follows the candle, or a reflection of it, to where it strays.
  claim if game.phase is :blinded(cause) and cause.seconds - game.seconds_in_phase <= 0.25 {
    every id, _ in @by_flame { id.origin != :candle }
  }

  kept = flames.filter(flame => keeps_tag(flame, game)).map(flame => flame.id())
  @by_flame.retain((id, _) => kept.has(id))
}

// A tag as it shows in this frame.
pub data ShownTag { tag: Tag, at: Point, alpha: F64 }

// They're in the order that they were tagged, so the real flame's isn't always under the rest.
pub fn Tags.shown_on(self, flames: [Flame], game: Game) -> List<ShownTag> {
  claim every shown in result {
    any flame in flames {
      @by_flame.get(flame.id()) == shown.tag
        and shown.at == flame.position
        and identical(shown.alpha, visibility(flame, game))
    }
  }

  // Someone who can see no flame sees no tag.
  claim if flames.all(flame => visibility(flame, game) == 0.0) {
    every shown in result { shown.alpha == 0.0 }
  }

  ids = flames.map(flame => flame.id())
  var shown = List<ShownTag>()
  for id, tag in @by_flame {
    flame = flames[ids.find(id) else continue]
    shown.push(ShownTag { tag, at: flame.position, alpha: visibility(flame, game) })
  }

  shown
}
