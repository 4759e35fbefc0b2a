// Draws the flames. Until the game is over, nothing in how one looks says whether it's real.
import browser
import ../rules/candle { top_speed }
import ../rules/game { Game }
import ../rules/mirror { candle_radius }
import ../rules/point { tile }
import ../rules/ramp { ramp }
import ../rules/scene { Flame }
import ../rules/sight { strength_of, visibility }
import ../rules/vector { Vector }
import ./brush { Brush, silver, tint }
import ./camera { Camera }
import ./sprites { Sprites }

// People point at the body of a flame, which is this many tiles above its wick.
pub const body_height = 0.1

// Where a flame stands if its body is at `place`.
pub fn wick_under(place: Vector, camera: Camera) -> Vector {
  place + camera.direction_in_hall(Vector { y: body_height })
}

// How a flame looks in this frame.
pub data Look { place: Vector, alpha: F64, size: F64, velocity: Vector }

// The look of each flame, as well as the player can see it just now.
pub fn looks_of(flames: [Flame], game: Game) -> List<Look> {
  claim result.size == flames.size
  claim every i, flame in flames { identical(result[i].place, Vector.of(flame.position)) }
  claim every i, one in flames {
    every j, other in flames {
      if are_peers(one, other, game) { identical(result[i].size, result[j].size) }
    }
  }

  claim every i, one in flames {
    every j, other in flames {
      if are_peers(one, other, game)
          and not game.is_over()
          and is_in_full_view(one, game)
          and is_in_full_view(other, game) {
        identical(result[i].alpha, result[j].alpha)
      }
    }
  }

  flames.map(flame => look_of(flame, game))
}

// These have to look alike. A weakened candle shrinks with its reflections, and the lamps don't.
spec fn are_peers(one: Flame, other: Flame, game: Game) -> Bool {
  (one.origin == :candle) == (other.origin == :candle) or game.candle.strength == 1.0
}

// It's inside the walls, and isn't fading in or out.
spec fn is_in_full_view(flame: Flame, game: Game) -> Bool {
  game.hall.contains(flame.position) and (flame.phantom?.presence else 1.0) == 1.0
}

fn look_of(flame: Flame, game: Game) -> Look {
  Look {
    place: Vector.of(flame.position),
    alpha: visibility(flame, game),
    size: 0.3 + 0.58 * strength_of(flame, game),
    velocity: flame.turn(game.candle.velocity),
  }
}

// Pools of light are large and blurred, so it's far quicker, and no worse, to draw them coarsely.
const light_map_ratio = 0.125

pub fn draw_pools(brush: Brush, looks: [Look], sprites: Sprites) {
  map = sprites.light_map
  pen = map.get_context("2d") else return
  coarse = Brush { ..brush, pen, pixel_ratio: light_map_ratio }
  coarse.clear()
  coarse.use_light()

  // The more flames there are, the less each may add, or the floor would wash out.
  share = min(1.0, (45.0 / F64(looks.size + 1)).sqrt())
  for look in looks {
    pen.global_alpha = look.alpha * share
    coarse.standing_at(look.place, size: 3.0 * look.size)
    stamp(coarse, sprites.pool)
  }

  stretch = brush.pixel_ratio / light_map_ratio
  brush.pen.set_transform(stretch, 0, 0, stretch, 0, 0)
  brush.pen.draw_image(map, 0, 0)
}

pub fn draw_flames(brush: Brush, looks: [Look], sprites: Sprites) {
  // They're all one flame, so they flicker as one.
  flicker = 0.05 * (brush.clock * 11.0).sin() + 0.035 * (brush.clock * 23.3).sin()
  sway = 0.04 * (brush.clock * 3.1).sin() + 0.02 * (brush.clock * 7.7).sin()
  for look in looks {
    brush.pen.global_alpha = look.alpha
    brush.standing_at(look.place)
    stamp(brush, sprites.saucer)

    // A flame streams out behind its own motion.
    wind = brush.camera.direction_on_screen(look.velocity) / top_speed
    brush.standing_at(
      look.place,
      size: look.size,
      lean: sway - 1.3 * wind.x,
      stretch: 1.0 + flicker + 0.55 * wind.y,
    )
    stamp(brush, sprites.flame)
  }

  brush.pen.global_alpha = 1
}

const spark_seconds = 0.7

// A knock makes the glass flash beside the candle, and so beside each of its reflections too.
pub fn draw_sparks(brush: Brush, flames: [Flame], game: Game) {
  mark = game.marks.last() else return
  :knock(lost) = mark.event else return
  fading = ramp(game.seconds - mark.seconds, spark_seconds, 0.0)
  if fading == 0.0 { return }

  brush.on_floor()
  for flame in flames {
    if flame.origin != :candle { continue }
    look = look_of(flame, game)
    toward = flame.turn(lost / lost.length())
    contact = look.place
      + flame.turn(Vector.of(mark.at.minus(game.candle.position)))
      + toward * (F64(candle_radius) / F64(tile))
    along = Vector { x: -toward.y, y: toward.x } * (0.34 - 0.2 * fading)
    brush.stroke_line([contact - along, contact + along], tint(silver, look.alpha * fading), 0.024)
  }
}

fn stamp(brush: Brush, sprite: OffscreenCanvas) { brush.pen.draw_image(sprite, -0.5, -0.5, 1, 1) }
