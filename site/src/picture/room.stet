// Draws what stands still: the floor, the walls, the glass, the doors and the lamps.
import browser
import math { tau }
import ../rules/game { Game }
import ../rules/hall { Hall }
import ../rules/level { Level }
import ../rules/mirror { Mirror }
import ../rules/point { Point }
import ../rules/ramp { ramp }
import ../rules/vector { Vector }
import ./brush { Brush, gold, night, silver, tint }

pub fn draw_floor(brush: Brush) {
  brush.on_floor()
  brush.pen.fill_style = "#100d1c"
  brush.pen.fill_rect(0, 0, brush.camera.size.x, brush.camera.size.y)
}

// Dark marble diamonds, which are drawn over the pools of light so that the light picks them out.
pub fn draw_inlay(brush: Brush, hall: Hall) {
  brush.on_floor()
  brush.pen.begin_path()
  for column in 0..hall.level.columns {
    for row in 0..hall.level.rows {
      (x, y) = (F64(column), F64(row))
      brush.pen.move_to(x + 0.5, y)
      brush.pen.line_to(x + 1.0, y + 0.5)
      brush.pen.line_to(x + 0.5, y + 1.0)
      brush.pen.line_to(x, y + 0.5)
    }
  }

  brush.pen.fill_style = "rgb(4 3 12 / 0.3)"
  brush.pen.fill()
}

pub fn draw_walls(brush: Brush) {
  brush.on_floor()
  size = brush.camera.size
  for (gap, width, alpha) in [(0.0, 0.022, 0.5), (0.07, 0.01, 0.25)] {
    brush.pen.begin_path()
    brush.pen.rect(-gap, -gap, size.x + 2.0 * gap, size.y + 2.0 * gap)
    brush.stroke(tint(gold, alpha), width)
  }
}

pub fn ends_of(mirror: Mirror) -> List<Vector> { [Vector.of(mirror.from), Vector.of(mirror.to)] }
pub fn middle_of(mirror: Mirror) -> Vector { Vector.of(mirror.from.plus(mirror.to)) / 2.0 }

// The glass only shows as a sheen that drifts across the hall, wherever the candle may be.
pub fn draw_glimmer(brush: Brush, hall: Hall) {
  brush.on_floor()
  for mirror in hall.panes() {
    middle = middle_of(mirror)
    wave = (middle.x * 0.7 + middle.y * 0.4 - brush.clock * 0.6).sin()
    brush.stroke_line(ends_of(mirror), tint(silver, glimmer_of(hall.level, wave)), 0.02)
  }
}

fn glimmer_of(level: Level, wave: F64) -> F64 {
  // The glass is nearly invisible, but not quite, in every hall and at any height of the wave.
  claim if -1.0 <= wave <= 1.0 { 0.005 <= result <= 0.125 }

  level.glimmer * (0.3 + ramp(wave, 0.2, 1.0))
}

pub fn draw_doors(brush: Brush, game: Game) {
  brush.on_floor()
  draw_door(brush, Vector { y: Vector.of(game.hall.entrance).y }, tint(gold, 0.55))
  exit = Vector { x: brush.camera.size.x, y: Vector.of(game.hall.exit()).y }
  if game.is_exit_open() {
    brush.glow(exit, 1.5 + 0.15 * (brush.clock * 2.0).sin(), silver, 0.6)
    draw_door(brush, exit, "#eef7ff")
  } else {
    draw_door(brush, exit, tint(silver, 0.6))
  }
}

// A door is drawn as on an architect's plan, with two leaves that swing outward.
fn draw_door(brush: Brush, middle: Vector, color: Str) {
  outward = if middle.x > 0.0 { 1.0 } else { -1.0 }
  for side in [-1.0, 1.0] {
    hinge = middle + Vector { y: 0.36 * side }
    brush.pen.begin_path()
    brush.pen.move_to(hinge.x, hinge.y)
    brush.pen.line_to(hinge.x + 0.36 * outward, hinge.y)
    brush.pen.quadratic_curve_to(
      middle.x + 0.34 * outward,
      middle.y + 0.02 * side,
      middle.x,
      middle.y,
    )
    brush.stroke(color, 0.016)
  }

  brush.stroke_line([middle + Vector { y: -0.36 }, middle + Vector { y: 0.36 }], color, 0.06)
}

// A reflection can stand on any lamp's wick, so a flame there says nothing. What tells lamps apart
// is all around them, and much larger than a flame: a dark one's shadow, and a lit one's rays.
const lantern_middle = Vector { y: -0.15 }
const shadow_radius = 0.5
const rays = 12

// It only dims the floor, so it comes before the glass, the chalk and the flames.
pub fn draw_lamp_shadows(brush: Brush, dark_lamps: [Point]) {
  brush.pen.fill_style = "rgb(0 0 0 / 0.6)"
  for lamp in dark_lamps {
    brush.standing_at(Vector.of(lamp))
    brush.pen.begin_path()
    brush.pen.arc(lantern_middle.x, lantern_middle.y, shadow_radius, 0, tau)
    brush.pen.fill()
    brush.stroke(tint(silver, 0.35), 0.014)
  }
}

// It's told nothing about the flames, so it can't give the real one away.
pub fn draw_lamps(brush: Brush, lamps: [Point], is_lit: [Bool]) {
  for i, lamp in lamps {
    brush.standing_at(Vector.of(lamp))
    if is_lit[i] {
      brush.glow(lantern_middle, 0.75, gold, 0.24 + 0.07 * (brush.clock * 1.7 + F64(i)).sin())
      draw_rays(brush)
    }

    draw_lantern(brush, tint(if is_lit[i] { gold } else { silver }, 0.95))
  }
}

fn draw_rays(brush: Brush) {
  for i in 0..rays {
    way = Vector.at_angle((F64(i) + 0.5) * tau / F64(rays))
    brush.stroke_line(
      [lantern_middle + way * 0.44, lantern_middle + way * 0.64],
      tint(gold, 0.8),
      0.045,
    )
  }
}

// The right half of a lantern, from its roof down to its foot.
const lantern_outline = [
  (0.0, -0.47), (0.22, -0.34), (0.19, -0.34), (0.13, 0.12), (0.17, 0.18), (0.0, 0.18),
]

// A lantern is drawn in thin lines, which would be lost among chalk if its inside weren't dark.
pub fn shade_lamps(brush: Brush, hall: Hall) {
  brush.pen.fill_style = tint(night, 0.6)
  for lamp in hall.lamps() {
    brush.standing_at(Vector.of(lamp))
    brush.pen.begin_path()
    for (x, y) in lantern_outline { brush.pen.line_to(x, y) }
    for (x, y) in reverse lantern_outline { brush.pen.line_to(-x, y) }
    brush.pen.fill()
    brush.stroke(tint(night, 0.6), 0.1)
  }
}

fn draw_lantern(brush: Brush, color: Str) {
  for side in [-1.0, 1.0] {
    brush.stroke_line(lantern_outline.map(((x, y)) => Vector { x: x * side, y }), color, 0.022)
  }

  brush.stroke_line([Vector { x: -0.19, y: -0.34 }, Vector { x: 0.19, y: -0.34 }], color, 0.014)
  brush.stroke_line([Vector { x: -0.13, y: 0.12 }, Vector { x: 0.13, y: 0.12 }], color, 0.014)
  brush.stroke_line([Vector { y: 0.12 }, Vector { y: 0.02 }], color, 0.022)
  brush.stroke_circle(Vector { y: -0.515 }, 0.045, color, 0.016)
}
