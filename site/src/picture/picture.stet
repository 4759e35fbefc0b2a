// Puts the picture together, from the floor up.
import browser
import ../rules/game { Game, reach }
import ../rules/ramp { ramp }
import ../rules/scene { Scene }
import ../rules/vector { Vector }
import ./answer
import ./brush { Brush, gold, tint }
import ./flames
import ./plan
import ./room
import ./sketch { Sketch }
import ./sprites { Sprites }

pub fn draw(brush: Brush, scene: Scene, chalked: Sketch, sprites: Sprites) {
  // The flames and their pools of light are drawn from the scene, with nothing touched up.
  claim before flames.draw_flames(_, drawn, _) {
    identical(drawn, flames.looks_of(scene.flames(), scene.game))
  }

  claim before flames.draw_pools(_, drawn, _) {
    identical(drawn, flames.looks_of(scene.flames(), scene.game))
  }

  // A lamp is drawn from nothing but its place and whether it's lit.
  claim before room.draw_lamps(_, lamps, is_lit) {
    lamps == scene.game.hall.lamps() and is_lit == scene.game.is_lit
  }

  (pen, game) = (brush.pen, scene.game)
  brush.clear()
  pen.global_composite_operation = :source_over
  pen.fill_style = "#07060d"
  pen.fill_rect(0, 0, pen.canvas.width, pen.canvas.height)
  pen.line_cap = :round
  pen.line_join = :round
  room.draw_floor(brush)

  burning = scene.flames()
  looks = flames.looks_of(burning, game)

  // Light adds up the same in any order, so the real flame is neither above nor below the rest.
  pen.global_composite_operation = :lighter
  flames.draw_pools(brush, looks, sprites)
  pen.global_composite_operation = :source_over
  room.draw_inlay(brush, game.hall)
  room.draw_lamp_shadows(brush, game.dark_lamps())
  pen.global_composite_operation = :lighter
  room.draw_glimmer(brush, game.hall)
  pen.global_composite_operation = :source_over
  if game.is_over() {
    sketch.draw_verdicts(brush, chalked.lines.verdicts(game), sprites)
  } else {
    sketch.draw_lines(brush, chalked, sprites)
    if chalked.lines.chalked.size > 0 { room.shade_lamps(brush, game.hall) }
    sketch.draw_tags(brush, chalked.tags.shown_on(burning, game))
  }

  pen.global_composite_operation = :lighter
  if game.is_over() { plan.draw(brush, game) }
  room.draw_walls(brush)
  room.draw_doors(brush, game)
  room.draw_lamps(brush, game.hall.lamps(), game.is_lit)
  flames.draw_flames(brush, looks, sprites)
  flames.draw_sparks(brush, burning, game)
  if scene.guesses.last() is some(guess) { answer.draw(brush, guess, game) }
  if game.phase == :blinded(:dazzled) { draw_dazzle(brush, game) }
}

// A lamp that has just caught swells with light, and sends a ring out across the floor.
fn draw_dazzle(brush: Brush, game: Game) {
  lamp = game.hall.lamps().first_where(it => it.is_within(reach, game.candle.position))
    else panic("only a lamp dazzles")
  (place, age) = (Vector.of(lamp), game.seconds_in_phase)
  strength = ramp(age, 0.0, 0.4) * ramp(age, 2.1, 0.6)
  brush.on_floor()
  brush.glow(place, 2.0 + 3.0 * age, gold, 0.6 * strength)
  brush.stroke_circle(place, 0.3 + 4.0 * age, tint(gold, 0.35 * strength), 0.02)
}
