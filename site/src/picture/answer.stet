// Draws a guess as it's aimed, and the answer to it.
import browser
import ../rules/game { Game }
import ../rules/guess { Guess, answer_seconds }
import ../rules/ramp { ramp }
import ../rules/reflection { Reflection }
import ../rules/vector { Vector }
import ./brush { Brush, ember, gold, silver, tint }
import ./flames
import ./room

pub fn draw_aim(brush: Brush, place: Vector) {
  brush.standing_at(place)
  brush.stroke_circle(Vector { y: -flames.body_height }, 0.36, tint(silver, 1.0), 0.05)
}

pub fn draw(brush: Brush, guess: Guess, game: Game) {
  age = guess.age_in(game) else return
  alpha = ramp(age, answer_seconds, answer_seconds - 1.5)
  brush.on_floor()
  if guess.flame.is_mine() {
    draw_reward(brush, game, age, alpha)
    return
  }

  brush.stroke_circle(Vector.of(guess.flame.position), 0.3, tint(ember, alpha), 0.03)
  if guess.flame.phantom is some(phantom) {
    draw_light_path(brush, phantom.reflection, guess.bounces(), age, alpha)
  }
}

// A ring goes with the candle for a while, and the glass around it gleams.
fn draw_reward(brush: Brush, game: Game, age: F64, alpha: F64) {
  candle = Vector.of(game.candle.position)
  brush.stroke_circle(candle, 0.34 + ramp(age, 0.4, 0.0), tint(gold, alpha), 0.035)
  for mirror in game.hall.panes() {
    nearness = ramp((room.middle_of(mirror) - candle).length(), 2.6, 1.2)
    brush.stroke_line(room.ends_of(mirror), tint(silver, 0.8 * nearness * alpha), 0.035)
  }
}

// A ray runs from the source to each mirror in turn. Seen from the last, it seems to come from the
// reflection, along the dashed line.
fn draw_light_path(brush: Brush, reflection: Reflection, bounces: [Vector], age: F64, alpha: F64) {
  var from = Vector.of(reflection.source)
  brush.stroke_circle(from, 0.3, tint(gold, alpha), 0.03)
  for i, mirror in reflection.mirrors {
    brush.stroke_line(room.ends_of(mirror), tint(silver, 0.8 * alpha * progress(i, age)), 0.04)
  }

  if bounces.is_empty() { return }
  for i, bounce in bounces {
    arrived = progress(i, age)
    brush.stroke_line([from, from + (bounce - from) * arrived], tint(gold, alpha * arrived), 0.025)
    from = bounce
  }

  arrived = progress(bounces.size, age)
  brush.pen.set_line_dash([0.08, 0.1])
  brush.stroke_line([from, Vector.of(reflection.position)], tint(ember, alpha * arrived), 0.025)
  brush.pen.set_line_dash([])
}

// How much of this leg of the ray has been drawn, from 0 to 1.
fn progress(leg: Int, age: F64) -> F64 { ramp(age - 0.3 * F64(leg), 0.0, 0.3) }
