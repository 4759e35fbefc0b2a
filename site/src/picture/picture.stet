// Puts the picture together in six layers, from the floor up. Paint and light take turns.
import browser
import ../rules/game { Game }
import ../rules/scene { Flame, Scene }
import ./answer
import ./brush { Brush }
import ./flames
import ./lamps
import ./plan
import ./room
import ./sketch { Sketch }
import ./sprites { Sprites }

pub fn draw(brush: Brush, scene: Scene, chalked: Sketch, sprites: Sprites) {
  // The flames and their pools of light are drawn from the scene, with nothing touched up.
  claim before flames.draw_flames(_, drawn, _) {
    identical(drawn, flames.looks_of(scene.flames(), scene.game))
  }

  claim before flames.draw_pools(_, drawn, _) {
    identical(drawn, flames.looks_of(scene.flames(), scene.game))
  }

  // A lamp is drawn from nothing but its place and whether it's lit.
  claim before lamps.draw_lanterns(_, places, is_lit) {
    places == scene.game.hall.lamps() and is_lit == scene.game.is_lit
  }

  (game, burning) = (scene.game, scene.flames())
  looks = flames.looks_of(burning, game)
  brush.clear()
  brush.pen.line_cap = :round
  brush.pen.line_join = :round

  // 1. The bare floor.
  brush.use_paint()
  room.draw_night(brush)
  room.draw_floor(brush)

  // 2. The pools, which brighten it.
  brush.use_light()
  flames.draw_pools(brush, looks, sprites)

  // 3. What darkens the floor and its pools, and has to leave the glass, chalk and flames alone.
  brush.use_paint()
  room.draw_inlay(brush, game.hall)
  lamps.draw_shadows(brush, game.dark_lamps())

  // 4. The sheen on the glass, which is a faint light.
  brush.use_light()
  room.draw_glimmer(brush, game.hall)

  // 5. The chalk, which covers the sheen, so that it looks the same on glass as on bare floor.
  brush.use_paint()
  if game.is_over() {
    sketch.draw_verdicts(brush, chalked.lines.verdicts(game), sprites)
  } else {
    draw_chalk(brush, chalked, burning, game, sprites)
  }

  // 6. All that shines. Since light adds up, the real flame is neither above nor below the rest.
  brush.use_light()
  if game.is_over() { plan.draw(brush, game) }
  room.draw_walls(brush)
  room.draw_doors(brush, game)
  lamps.draw_lanterns(brush, game.hall.lamps(), game.is_lit)
  flames.draw_flames(brush, looks, sprites)
  flames.draw_sparks(brush, burning, game)
  if scene.guesses.last() is some(guess) { answer.draw(brush, guess, game) }
  if game.phase == :blinded(:dazzled) { lamps.draw_flare(brush, game) }
}

// The lines go behind the lanterns, and the tags in front, since a lamp's own flame can have one.
// With no lines to hide, a mask would only dim the floor.
fn draw_chalk(brush: Brush, chalked: Sketch, burning: [Flame], game: Game, sprites: Sprites) {
  sketch.draw_lines(brush, chalked, sprites)
  if chalked.has_lines() { lamps.mask_chalk(brush, game.hall.lamps()) }
  sketch.draw_tags(brush, chalked.tags.shown_on(burning, game))
}
