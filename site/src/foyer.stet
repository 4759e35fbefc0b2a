// The first screen, where a hall is chosen. Behind it, a candle drifts about by itself.
import ./hud { clock_text }
import ./invitation { Invitation }
import ./play
import ./presses
import ./records
import ./rules/level { Level }
import ./rules/scene { Scene }
import ./rules/vector { Vector }

pub var backdrop = new_backdrop()

fn new_backdrop() -> Scene {
  var scene = play.scene_for(Invitation { level: :ballroom, seed: 11 })
  while scene.game.seconds < 1.0 { _ = scene.advance(Vector {}, 0.5) }
  scene
}

pub fn drift(seconds: F64) {
  if Window.matches_media("(prefers-reduced-motion: reduce)") { return }
  if @backdrop.game.is_over() { @backdrop = new_backdrop() }
  time = @backdrop.game.seconds
  _ = @backdrop.advance(Vector.at_angle(time * 0.55 + 1.5 * (time * 0.21).sin()) * 0.4, seconds)
}

pub view Foyer() {
  <section class="foyer">
    <h1>"Which Flame " <em>"Is Mine"</em></h1>
    <p class="premise">
      "You carry a candle into a hall of mirrors. One of these flames is yours. "
      "Work out which, light every lamp, and find the way out."
    </p>
    <FirstChoice/>
    <p class="hint">"Steer with the arrow keys, or drag anywhere. Go gently."</p>
    <ul aria-label="Halls">
      for level in Level.all { <li><Doorway level={level}/></li> }
    </ul>
  </section>
}

fn go_back(click: PointerEvent) {
  play.toggle_pause()
  presses.note_click(click)
}

view FirstChoice() {
  if play.can_resume {
    <button class="primary" autofocus on.click={go_back(event)}>"Back to your candle"</button>
  } else if invitation.received is some(hall) and play.entered is none {
    <button class="primary" autofocus on.click={play.enter(hall)}>
      "Enter the hall you were sent"
    </button>
  } else {
    <button class="primary" autofocus on.click={play.enter_new(records.next_level)}>
      "Light the candle"
    </button>
  }
}

view Doorway(level: Level) {
  <button class="plain doorway" aria-label="Enter {level.title}" on.click={play.enter_new(level)}>
    <span>{level.title}</span>
    <small>
      "{level.lamps} lamps"
      if records.best_seconds(level) is some(best) { " · best {clock_text(best)}" }
    </small>
  </button>
}
