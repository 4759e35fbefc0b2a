// Draws the lamps: their shadows, their lanterns, and the flare of one that catches. picture.stet
// says which layer each goes in.
import browser
import math { tau }
import ../rules/game { Game, reach }
import ../rules/point { Point }
import ../rules/ramp { ramp }
import ../rules/vector { Vector }
import ./brush { Brush, gold, night, silver, tint }

// A reflection can stand on any lamp's wick, so a flame there says nothing. What tells lamps apart
// is all around them, and much larger than a flame: a dark one's shadow, and a lit one's rays.
const lantern_middle = Vector { y: -0.15 }
const shadow_radius = 0.5
const rays = 12

pub fn draw_shadows(brush: Brush, dark_lamps: [Point]) {
  brush.pen.fill_style = "rgb(0 0 0 / 0.6)"
  for lamp in dark_lamps {
    brush.standing_at(Vector.of(lamp))
    brush.pen.begin_path()
    brush.pen.arc(lantern_middle.x, lantern_middle.y, shadow_radius, 0, tau)
    brush.pen.fill()
    brush.stroke(tint(silver, 0.35), 0.014)
  }
}

// It's told nothing about the flames, so it can't give the real one away.
pub fn draw_lanterns(brush: Brush, lamps: [Point], is_lit: [Bool]) {
  for i, lamp in lamps {
    brush.standing_at(Vector.of(lamp))
    if is_lit[i] {
      brush.glow(lantern_middle, 0.75, gold, 0.24 + 0.07 * (brush.clock * 1.7 + F64(i)).sin())
      draw_rays(brush)
    }

    draw_lantern(brush, tint(if is_lit[i] { gold } else { silver }, 0.95))
  }
}

fn draw_rays(brush: Brush) {
  for i in 0..rays {
    way = Vector.at_angle((F64(i) + 0.5) * tau / F64(rays))
    brush.stroke_line(
      [lantern_middle + way * 0.44, lantern_middle + way * 0.64],
      tint(gold, 0.8),
      0.045,
    )
  }
}

// The right half of a lantern, from its roof down to its foot.
const lantern_outline = [
  (0.0, -0.47), (0.22, -0.34), (0.19, -0.34), (0.13, 0.12), (0.17, 0.18), (0.0, 0.18),
]

fn draw_lantern(brush: Brush, color: Str) {
  for side in [-1.0, 1.0] {
    brush.stroke_line(lantern_outline.map(((x, y)) => Vector { x: x * side, y }), color, 0.022)
  }

  brush.stroke_line([Vector { x: -0.19, y: -0.34 }, Vector { x: 0.19, y: -0.34 }], color, 0.014)
  brush.stroke_line([Vector { x: -0.13, y: 0.12 }, Vector { x: 0.13, y: 0.12 }], color, 0.014)
  brush.stroke_line([Vector { y: 0.12 }, Vector { y: 0.02 }], color, 0.022)
  brush.stroke_circle(Vector { y: -0.515 }, 0.045, color, 0.016)
}

// A lantern is drawn in thin lines, which would be lost among chalk if its inside weren't dark.
pub fn mask_chalk(brush: Brush, lamps: [Point]) {
  brush.pen.fill_style = tint(night, 0.6)
  for lamp in lamps {
    brush.standing_at(Vector.of(lamp))
    brush.pen.begin_path()
    for (x, y) in lantern_outline { brush.pen.line_to(x, y) }
    for (x, y) in reverse lantern_outline { brush.pen.line_to(-x, y) }
    brush.pen.fill()
    brush.stroke(tint(night, 0.6), 0.1)
  }
}

// A lamp that has just caught swells with light, and sends a ring out across the floor.
pub fn draw_flare(brush: Brush, game: Game) {
  lamp = game.hall.lamps().first_where(it => it.is_within(reach, game.candle.position))
    else panic("only a lamp dazzles")
  (place, age) = (Vector.of(lamp), game.seconds_in_phase)
  strength = ramp(age, 0.0, 0.4) * ramp(age, 2.1, 0.6)
  brush.on_floor()
  brush.glow(place, 2.0 + 3.0 * age, gold, 0.6 * strength)
  brush.stroke_circle(place, 0.3 + 4.0 * age, tint(gold, 0.35 * strength), 0.02)
}
