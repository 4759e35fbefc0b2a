// The line of text under the hall, which says what's happening and what to do.
import ./rules/game { Event, Game }
import ./rules/scene { Scene }

// Something that's worth saying for a few seconds, in place of the usual advice.
var remark: Text? = none

action say(words: Text) {
  restart if running

  @remark = words
  await sleep(4s)
  @remark = none
}

pub fn fall_silent() {
  say.stop()
  @remark = none
}

pub fn hear(event: Event) {
  if event is :knock(_) {
    say("Glass. Wherever two flames touch, there’s a mirror between them.")
  } else {
    fall_silent()
  }
}

pub fn watch(scene: Scene) {
  if scene.game.phase != :gliding or @remark is not none { return }
  if scene.game.is_at_exit() {
    say("The door stays shut until every lamp is lit.")
  } else if scene.game.candle.velocity.length() > 0.1 and scene.is_decoy_at_lamp() {
    say("A flame passed through a lamp and left it dark. That one isn’t yours.")
  }
}

pub fn narration(game: Game) -> Text {
  match game.phase {
    :blinded(:entering) => "You shield the candle, and take a few steps into the dark…"
    :blinded(:dazzled) => "The lamp catches! Dazzled, you stray a few steps…"
    :blinded(:snuffed) => "The flame is out. You stumble about, feeling for a match…"
    :gliding if game.candle.is_too_fast() => "Too fast! Ease off, or the flame will die."
    :gliding => @remark else advice(game)
    :escaped | :lost => ""
  }
}

fn advice(game: Game) -> Str {
  if game.is_exit_open() {
    return "Every lamp is lit. Find your flame, and carry it to the bright door."
  }

  if game.lamps_lit() > 0 { return "Find yourself again. The lamps’ flames never move." }
  "Which flame is yours? Move a little, see which ones obey, and carry it to a lamp."
}
