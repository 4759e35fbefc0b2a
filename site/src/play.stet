// The game that's being played.
import widgets/dialog
import ./chalk
import ./help
import ./invitation { Invitation }
import ./narrator
import ./presses
import ./records
import ./rules/game { Event, Game }
import ./rules/hall { Hall }
import ./rules/level { Level }
import ./rules/scene { Scene }
import ./rules/vector { Vector }
import ./sound

// A long frame is played in several steps of at most this many seconds.
const longest_step = 0.025

// This is none until a hall has been entered, and `scene` only holds a place until then.
pub var entered: Invitation? = none
pub var scene = scene_for(Invitation { level: :vestibule, seed: 0 })

pub var is_in_foyer = true
pub live can_resume = @entered is not none and not @scene.game.is_over()

// A game waits, just as it was left, while the foyer or the help covers it.
pub live is_waiting = @is_in_foyer or help.is_open

// It's neither dark nor over.
pub live is_awake = @scene.game.phase == :gliding
pub live can_steer = @is_awake and not @is_waiting

// A game is practice if its hall's plan is shown before it ends. That's noted as it starts and as
// it ends, and in between another tab may show the plan.
var was_plan_seen = false

pub live is_practice =
  @was_plan_seen or (@can_resume and @entered is some(hall) and records.has_seen_plan(hall))

// What steering moves: the candle, the ring that aims a guess, or the chalk's tip.
pub type Hand = candle | ring(Vector) | chalk(Vector)
pub var hand = Hand.candle
pub live is_chalk_out = @hand is :chalk(_)

// The ring and the tip move at this many tiles a second.
const aim_speed = 2.5

pub fn scene_for(hall: Invitation) -> Scene { Scene(Game(Hall(hall.level, hall.seed), hall.seed)) }

// This is the only way into a hall, so a game that's under way is never dropped unasked.
pub action enter(hall: Invitation) {
  skip if running

  if not @can_resume or await agrees_to_give_up() { start(hall) }
}

fn agrees_to_give_up() -> Bool {
  // The dialog keeps the keys to itself, so one that's held now might never be reported as let go.
  presses.let_go_of_everything()
  await dialog.confirm(
    "Give up your game in {@scene.game.hall.level.title.replace("The ", "the ")}?",
    accept: "Give it up",
    decline: "Keep it",
    is_destructive: true,
  )
}

fn start(hall: Invitation) {
  @entered = hall
  @scene = scene_for(hall)
  @was_plan_seen = records.has_seen_plan(hall)
  @is_in_foyer = false
  take_up(:candle)
  chalk.wipe()
  narrator.fall_silent()
  sound.wake()
}

pub fn enter_new(level: Level) { enter(Invitation.random(level)) }
pub fn enter_again() { enter(@entered else return) }
pub fn go_to_foyer() { @is_in_foyer = true }

// Pauses a game that's under way, or goes on with it, unless `enter` is waiting for an answer.
pub fn toggle_pause() {
  if @can_resume and not enter.running { @is_in_foyer = not @is_in_foyer }
  presses.drop_stroke()
}

pub fn advance(steering: Vector, seconds: F64) {
  if @is_waiting { return }
  push = if @hand is :candle { steering } else { Vector {} }
  steps = (seconds / longest_step).ceil().to_int_clamped(1, 10)
  for _ in 0..steps {
    if @scene.advance(push, seconds / F64(steps)) is some(event) { react_to(event) }
    chalk.drop_lost_tags(@scene)
  }

  move_aim(steering.limited_to(1.0) * (aim_speed * seconds))
  narrator.watch(@scene)
}

fn move_aim(step: Vector) {
  match @hand {
    :candle => return
    :ring(place) if @scene.can_guess() => @hand = :ring(kept_in_hall(place + step))
    :chalk(tip) if @can_steer => {
      moved = kept_in_hall(tip + step)
      @hand = :chalk(moved)
      presses.follow_tip(moved)
    }
    :ring(_) | :chalk(_) => take_up(:candle)
  }
}

fn kept_in_hall(place: Vector) -> Vector {
  size = @scene.game.hall.level.size()
  Vector { x: place.x.clamp(0.0, size.x), y: place.y.clamp(0.0, size.y) }
}

fn middle_of_hall() -> Vector { @scene.game.hall.level.size() / 2.0 }

fn take_up(next: Hand) {
  if @is_chalk_out or next is :chalk(_) { presses.drop() }
  @hand = next
}

pub fn toggle_chalk() {
  if not @can_steer { return }
  if @is_chalk_out {
    take_up(:candle)
  } else {
    take_up(:chalk(middle_of_hall()))
    chalk.show_tip()
    narrator.fall_silent()
  }
}

// Brings up the ring in the middle of the hall, or guesses at the flame that's in it.
pub fn aim_or_guess() {
  if @hand is :ring(place) {
    guess(place)
  } else if allow_guess() {
    take_up(:ring(middle_of_hall()))
  }
}

// Puts the ring or the chalk away, except that a paused game keeps its chalk.
pub fn put_away() {
  if not (@is_chalk_out and @is_in_foyer) { take_up(:candle) }
}

pub fn guess(place: Vector) {
  if not allow_guess() { return }
  flame = @scene.guess(place) else return
  take_up(:candle)
  narrator.answer(flame)
  sound.answer(flame.is_mine())
}

// Whether the player may guess now. If they've already had their guess, they're told so.
fn allow_guess() -> Bool {
  if not @can_steer { return false }
  if not @scene.can_guess() { narrator.refuse_guess() }
  @scene.can_guess()
}

fn react_to(event: Event) {
  narrator.hear(event)
  sound.hear(event, @scene.game)
  if @scene.game.is_over() { note_ending() }
}

fn note_ending() {
  if records.note_plan(@entered else panic("no hall was entered")) { @was_plan_seen = true }
  if @scene.game.phase == :escaped and not @is_practice {
    records.note_escape(@scene.game.hall.level, @scene.game.seconds)
  }
}
