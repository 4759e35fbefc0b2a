// Draws what stands still: the floor, the walls, the glass and the doors.
import browser
import ../rules/game { Game }
import ../rules/hall { Hall }
import ../rules/level { Level }
import ../rules/mirror { Mirror }
import ../rules/ramp { ramp }
import ../rules/vector { Vector }
import ./brush { Brush, gold, night, silver, tint }

// It fills the whole canvas, so it comes straight after `Brush.clear`.
pub fn draw_night(brush: Brush) {
  brush.pen.fill_style = tint(night, 1.0)
  brush.pen.fill_rect(0, 0, brush.pen.canvas.width, brush.pen.canvas.height)
}

pub fn draw_floor(brush: Brush) {
  brush.on_floor()
  brush.pen.fill_style = "#100d1c"
  brush.pen.fill_rect(0, 0, brush.camera.size.x, brush.camera.size.y)
}

// Dark marble diamonds, which are drawn over the pools of light so that the light picks them out.
pub fn draw_inlay(brush: Brush, hall: Hall) {
  brush.on_floor()
  brush.pen.begin_path()
  for column in 0..hall.level.columns {
    for row in 0..hall.level.rows {
      (x, y) = (F64(column), F64(row))
      brush.pen.move_to(x + 0.5, y)
      brush.pen.line_to(x + 1.0, y + 0.5)
      brush.pen.line_to(x + 0.5, y + 1.0)
      brush.pen.line_to(x, y + 0.5)
    }
  }

  brush.pen.fill_style = "rgb(4 3 12 / 0.3)"
  brush.pen.fill()
}

pub fn draw_walls(brush: Brush) {
  brush.on_floor()
  size = brush.camera.size
  for (gap, width, alpha) in [(0.0, 0.022, 0.5), (0.07, 0.01, 0.25)] {
    brush.pen.begin_path()
    brush.pen.rect(-gap, -gap, size.x + 2.0 * gap, size.y + 2.0 * gap)
    brush.stroke(tint(gold, alpha), width)
  }
}

pub fn ends_of(mirror: Mirror) -> List<Vector> { [Vector.of(mirror.from), Vector.of(mirror.to)] }
pub fn middle_of(mirror: Mirror) -> Vector { Vector.of(mirror.from.plus(mirror.to)) / 2.0 }

// The glass only shows as a sheen that drifts across the hall, wherever the candle may be.
pub fn draw_glimmer(brush: Brush, hall: Hall) {
  brush.on_floor()
  for mirror in hall.panes() {
    middle = middle_of(mirror)
    wave = (middle.x * 0.7 + middle.y * 0.4 - brush.clock * 0.6).sin()
    brush.stroke_line(ends_of(mirror), tint(silver, glimmer_of(hall.level, wave)), 0.02)
  }
}

fn glimmer_of(level: Level, wave: F64) -> F64 {
  // The glass is nearly invisible, but not quite, in every hall and at any height of the wave.
  claim if -1.0 <= wave <= 1.0 { 0.005 <= result <= 0.125 }

  level.glimmer * (0.3 + ramp(wave, 0.2, 1.0))
}

pub fn draw_doors(brush: Brush, game: Game) {
  brush.on_floor()
  draw_door(brush, Vector { y: Vector.of(game.hall.entrance).y }, tint(gold, 0.55))
  exit = Vector { x: brush.camera.size.x, y: Vector.of(game.hall.exit()).y }
  if game.is_exit_open() {
    brush.glow(exit, 1.5 + 0.15 * (brush.clock * 2.0).sin(), silver, 0.6)
    draw_door(brush, exit, "#eef7ff")
  } else {
    draw_door(brush, exit, tint(silver, 0.6))
  }
}

// A door is drawn as on an architect's plan, with two leaves that swing outward.
fn draw_door(brush: Brush, middle: Vector, color: Str) {
  outward = if middle.x > 0.0 { 1.0 } else { -1.0 }
  for side in [-1.0, 1.0] {
    hinge = middle + Vector { y: 0.36 * side }
    brush.pen.begin_path()
    brush.pen.move_to(hinge.x, hinge.y)
    brush.pen.line_to(hinge.x + 0.36 * outward, hinge.y)
    brush.pen.quadratic_curve_to(
      middle.x + 0.34 * outward,
      middle.y + 0.02 * side,
      middle.x,
      middle.y,
    )
    brush.stroke(color, 0.016)
  }

  brush.stroke_line([middle + Vector { y: -0.36 }, middle + Vector { y: 0.36 }], color, 0.06)
}
