// The game that's being played.
import ./invitation { Invitation }
import ./narrator
import ./records
import ./rules/game { Event, Game }
import ./rules/hall { Hall }
import ./rules/level { Level }
import ./rules/scene { Scene }
import ./rules/vector { Vector }
import ./sound

// A long frame is played in several steps of at most this many seconds.
const longest_step = 0.025

// This is none until a hall has been entered, and `scene` only holds a place until then.
pub var entered: Invitation? = none
pub var scene = scene_for(Invitation { level: :vestibule, seed: 0 })

// A game waits, just as it was left, while the player is in the foyer.
pub var is_in_foyer = true
pub live can_resume = @entered is not none and not @scene.game.is_over()

pub fn scene_for(hall: Invitation) -> Scene { Scene(Game(Hall(hall.level, hall.seed), hall.seed)) }

pub fn enter(hall: Invitation) {
  @entered = hall
  @scene = scene_for(hall)
  @is_in_foyer = false
  narrator.fall_silent()
  sound.wake()
}

pub fn enter_new(level: Level) { enter(Invitation.random(level)) }
pub fn enter_again() { enter(@entered else return) }
pub fn go_to_foyer() { @is_in_foyer = true }

// Pauses a game that's under way, or goes on with it.
pub fn toggle_pause() {
  if @can_resume { @is_in_foyer = not @is_in_foyer }
}

pub fn advance(steering: Vector, seconds: F64) {
  steps = (seconds / longest_step).ceil().to_int_clamped(1, 10)
  for _ in 0..steps {
    if @scene.advance(steering, seconds / F64(steps)) is some(event) { react_to(event) }
  }

  narrator.watch(@scene)
}

pub fn guess(place: Vector) {
  if @is_in_foyer or @scene.game.phase != :gliding { return }
  if not @scene.can_guess() {
    narrator.refuse_guess()
  } else if @scene.guess(place) is some(flame) {
    narrator.answer(flame)
    sound.answer(flame.is_mine())
  }
}

fn react_to(event: Event) {
  narrator.hear(event)
  sound.hear(event, @scene.game)
  if event == :escaped {
    records.note_escape(@scene.game.hall.level, @scene.game.seconds)
  }
}
