// The ending: the true floor plan, and then the path that the candle took through it.
import browser
import ../rules/game { Game, Mark }
import ../rules/ramp { ramp }
import ../rules/trail { Step }
import ../rules/vector { Vector }
import ./brush { Brush, ember, gold, silver, tint }
import ./room

pub fn draw(brush: Brush, game: Game) {
  age = game.seconds_in_phase
  brush.on_floor()
  draw_glass(brush, game, age)

  steps = game.trail.steps
  shown = (ramp(age, 1.0, 4.5) * F64(steps.size)).round().to_int_clamped(0, steps.size)
  draw_path(brush, steps[..shown])

  for mark in game.marks {
    if mark.step <= shown { draw_mark(brush, mark) }
  }
}

// The panes light up in a wave that runs back from the exit.
fn draw_glass(brush: Brush, game: Game, age: F64) {
  for mirror in game.hall.panes() {
    delay = 1.0 - Vector.of(mirror.from).x / brush.camera.size.x
    alpha = ramp(age - delay, 0.0, 0.5)
    brush.stroke_line(room.ends_of(mirror), tint(silver, 0.13 * alpha), 0.13)
    brush.stroke_line(room.ends_of(mirror), tint(silver, 0.95 * alpha), 0.04)
  }
}

// What was steered is a solid line, and what was strayed in the dark is dotted.
fn draw_path(brush: Brush, steps: [Step]) {
  outline_legs(brush, steps, are_blind: false)
  brush.stroke(tint(gold, 0.12), 0.12)
  brush.stroke(tint(gold, 0.9), 0.04)

  outline_legs(brush, steps, are_blind: true)
  brush.pen.set_line_dash([0.001, 0.11])
  brush.stroke("#c3a6ff", 0.05)
  brush.pen.set_line_dash([])
}

fn outline_legs(brush: Brush, steps: [Step], are_blind: Bool) {
  brush.pen.begin_path()
  for step in steps {
    place = Vector.of(step.at)
    if step.is_blind == are_blind {
      brush.pen.line_to(place.x, place.y)
    } else {
      brush.pen.move_to(place.x, place.y)
    }
  }
}

fn draw_mark(brush: Brush, mark: Mark) {
  brush.standing_at(Vector.of(mark.at))
  match mark.event {
    :knock(_) => {
      for side in [-0.07, 0.07] {
        brush.stroke_line(
          [Vector { x: side, y: -0.07 }, Vector { x: -side, y: 0.07 }],
          tint(ember, 1.0),
          0.03,
        )
      }
    }
    :snuffed => brush.stroke_circle(Vector {}, 0.15, tint(ember, 1.0), 0.03)
    :lamp_lit | :woke(_) | :escaped => {}
  }
}
