// The line of text under the hall, which says what's happening and what to do.
import ./play { Hand }
import ./rules/game { Event, Game }
import ./rules/guess { penalty_seconds }
import ./rules/scene { Flame, Scene }

// Something that's worth saying for a few seconds, in place of the usual advice.
var remark: Text? = none

action say(words: Text) {
  restart if running

  @remark = words
  await sleep(4s)
  @remark = none
}

pub fn fall_silent() {
  say.stop()
  @remark = none
}

pub fn hear(event: Event) {
  if event is :knock(_) {
    say("Glass! Your flame met its own reflection. Watch for twins closing in.")
  } else {
    fall_silent()
  }
}

pub fn answer(flame: Flame) {
  if flame.is_mine() {
    say("Yes, that one is yours! For a moment, the glass around you gleams.")
  } else {
    say("No, that’s {describe(flame)}. The mistake costs {penalty_seconds} seconds.")
  }
}

fn describe(flame: Flame) -> Text {
  phantom = flame.phantom else return "a lamp"
  whose = if flame.origin == :candle { "your" } else { "a lamp’s" }
  "{whose} reflection in {phantom.reflection.mirrors.size.with_noun("mirror", "mirrors")}"
}

const refusal = "You get one guess each time that you come out of the dark."

pub fn refuse_guess() { say(refusal) }

pub fn watch(scene: Scene) {
  if scene.game.phase != :gliding or @remark is not none { return }
  if scene.game.is_at_exit() {
    say("The door stays shut until every lamp is lit.")
  } else if scene.game.candle.velocity.length() > 0.1 and scene.is_decoy_at_lamp() {
    say("A flame passed through a lamp and left it dark. That one isn’t yours.")
  }
}

const chalk_advice =
  "Drag to chalk a line. Tap a flame: △ maybe, ✕ not mine. Or use the arrows and Space."

pub fn narration(scene: Scene, hand: Hand) -> Text {
  game = scene.game
  match game.phase {
    :blinded(:entering) => "You shield the candle, and take a few steps into the dark…"
    :blinded(:dazzled) => "The lamp catches! Dazzled, you stray a few steps…"
    :blinded(:snuffed) => "The flame is out. You stumble about, feeling for a match…"
    :gliding if hand is :ring(_) =>
      "Steer the ring onto your flame, and press G. Escape puts it away."
    :gliding if hand is :chalk(_) and @remark != refusal => chalk_advice
    :gliding if game.candle.is_too_fast() => "Too fast! Ease off, or the flame will die."
    :gliding => @remark else advice(game, scene.can_guess())
    :escaped | :lost => ""
  }
}

fn advice(game: Game, can_guess: Bool) -> Str {
  if game.is_exit_open() {
    return "Every lamp is lit. Find your flame, and carry it to the bright door."
  }

  if game.lamps_lit() > 0 {
    return "Find your flame, and carry it to the next lamp. The lamps’ flames never move."
  }

  if not can_guess {
    return "Carry your flame to a dark lamp. A twin that comes to meet it is a sign of glass."
  }

  if game.trail.steps.last()?.is_blind == true {
    return "Which flame is yours? Use the arrow keys or drag, and see which ones obey."
  }

  "Carry your flame to a dark lamp. If you think you know which it is, tap it or press G."
}
