// The game that's being played.
import ./narrator
import ./rules/game { Game }
import ./rules/hall { Hall }
import ./rules/level { Level }
import ./rules/scene { Scene }
import ./rules/vector { Vector }

// A long frame is played in several steps of at most this many seconds.
const longest_step = 0.025

pub var scene = Scene(Game(Hall(:vestibule, 1), 1))
var seed = 1

pub fn enter(level: Level, hall_seed: Int) {
  @seed = hall_seed
  @scene = Scene(Game(Hall(level, hall_seed), hall_seed))
  narrator.fall_silent()
}

pub fn enter_new(level: Level) { enter(level, Random.below(1_000_000)) }
pub fn enter_again() { enter(@scene.game.hall.level, @seed) }

pub fn advance(steering: Vector, seconds: F64) {
  steps = (seconds / longest_step).ceil().to_int_clamped(1, 10)
  for _ in 0..steps {
    if @scene.advance(steering, seconds / F64(steps)) is some(event) { narrator.hear(event) }
  }

  narrator.watch(@scene)
}
