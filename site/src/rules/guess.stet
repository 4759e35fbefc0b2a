// Each time that the player has lost sight of their flame, they may point to one and say "mine".
import ./game { Game }
import ./light
import ./scene { Flame }
import ./sight { visibility }
import ./vector { Vector }

// A wrong guess puts this much on the clock, since its answer usually shows the way to the
// candle.
pub const penalty_seconds = 20

// How long the answer stays on show.
pub const answer_seconds = 6.0

// How far off a guess may be, in tiles.
const widest_miss = 0.42

// When flames overlap like this, the player gets the benefit of the doubt.
const overlap = 0.12

// `waking` counts the times that the player had come out of the dark by then.
pub data Guess { flame: Flame, waking: Int, seconds: F64 }

// Where the light that made the flame met its mirrors. It's empty for a real flame, and for a
// reflection that had lost its light and was fading.
pub fn Guess.bounces(self) -> List<Vector> {
  reflection = @flame.phantom?.reflection else return []
  light.ray_along(reflection.source, reflection.mirrors) else []
}

// How many seconds ago it was made, while its answer is on show.
pub fn Guess.age_in(self, game: Game) -> F64? {
  age = game.seconds - @seconds
  if game.phase == :gliding and game.wakings() == @waking and age < answer_seconds {
    age
  } else {
    none
  }
}

// Whether someone who points at `place` could mean this flame. One that they can barely see doesn't
// count.
pub fn is_in_reach(place: Vector, flame: Flame, game: Game) -> Bool {
  visibility(flame, game) > 0.3 and miss(place, flame) < widest_miss
}

// The flame that they do mean.
pub fn flame_at(place: Vector, flames: [Flame], game: Game) -> Flame? {
  near = flames.filter(flame => is_in_reach(place, flame, game))
  try near.min_by(flame => miss(place, flame) - (if flame.is_mine() { overlap } else { 0.0 }))
}

fn miss(place: Vector, flame: Flame) -> F64 { (Vector.of(flame.position) - place).length() }
