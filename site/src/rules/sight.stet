// How well the player can see each flame. The picture and the guesses both go by this.
import ./game { Game }
import ./multitude { fringe }
import ./ramp { ramp }
import ./scene { Flame }

// From 0, for a flame that doesn't show at all, to 1.
pub fn visibility(flame: Flame, game: Game) -> F64 {
  beyond_wall = F64(game.hall.level.distance_outside(flame.position))
  flame.presence() * ramp(beyond_wall, F64(fringe), 0.0) * ramp(strength_of(flame, game), 0.0, 0.2)
    * eyesight(flame, game)
}

pub fn strength_of(flame: Flame, game: Game) -> F64 {
  if flame.origin == :candle { game.candle.strength } else { 1.0 }
}

// The candle only strays while this is 0 for every flame, and the real ones only stand out once the
// game is over.
fn eyesight(flame: Flame, game: Game) -> F64 {
  claim if game.phase is :blinded(cause) and cause.seconds - game.seconds_in_phase <= 0.25 {
    result == 0.0
  }

  match game.phase {
    :blinded(cause) => ramp(cause.seconds - game.seconds_in_phase, 0.3, 0.9)
    :gliding => ramp(game.seconds_in_phase, 0.0, 0.7)
    :escaped | :lost if flame.phantom is none => 1.0
    :escaped | :lost => ramp(game.seconds_in_phase, 2.0, 0.2)
  }
}
