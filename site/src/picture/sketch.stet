// Draws the player's chalk. It's never told which flame is real, nor where the glass is until the
// end.
import browser
import math { tau }
import ../rules/level { Level }
import ../rules/lines { Lines, Stretch, Verdict }
import ../rules/point { Point }
import ../rules/tags { ShownTag, Tags }
import ../rules/vector { Vector }
import ./brush { Brush, chalk_green, chalk_pink, chalk_white, night, tint }
import ./sprites { Sprites, strip_width }

pub data Sketch {
  lines: Lines = Lines(),
  tags: Tags = Tags(),
  // While a line is being dragged, these are its stretches and the corners at its ends.
  run: List<Stretch> = [],
  ends: List<Point> = [],
}

// A line that's still being dragged doesn't count.
pub fn Sketch.has_lines(self) -> Bool { @lines.chalked.size > 0 }

// A drag shows what letting go would do: its run is bright if that would chalk it, and all but gone
// if that would rub it out.
pub fn draw_lines(brush: Brush, sketch: Sketch, sprites: Sprites) {
  for stretch in sketch.lines.chalked {
    if not sketch.run.has(stretch) { stamp(brush, stretch, sprites.line) }
  }

  is_rubbing = sketch.lines.has_all(sketch.run)
  brush.pen.global_alpha = if is_rubbing { 0.25 } else { 1.0 }
  for stretch in sketch.run {
    stamp(brush, stretch, if is_rubbing { sprites.line } else { sprites.fresh_line })
  }

  brush.pen.global_alpha = 1
  brush.on_floor()
  for end in sketch.ends { dot(brush, Vector.of(end), 0.09, tint(chalk_white, 1.0)) }
}

pub fn draw_verdicts(brush: Brush, verdicts: [Verdict], sprites: Sprites) {
  for verdict in verdicts {
    stamp(
      brush,
      verdict.stretch,
      if verdict.is_right { sprites.right_line } else { sprites.wrong_line },
    )
  }
}

// Neither tag is round, as a guess's rings are.
pub fn draw_tags(brush: Brush, tags: [ShownTag]) {
  for shown in tags {
    brush.standing_at(Vector.of(shown.at))
    match shown.tag {
      :maybe => draw_sign(brush, triangle, chalk_green, shown.alpha)
      :not_mine => draw_sign(brush, cross, chalk_pink, shown.alpha)
    }
  }
}

// A dark edge parts it from any lines that it lies over.
fn draw_sign(brush: Brush, strokes: [(F64, F64, F64, F64)], rgb: Str, alpha: F64) {
  brush.pen.begin_path()
  for (from_x, from_y, to_x, to_y) in strokes {
    brush.pen.move_to(from_x, from_y)
    brush.pen.line_to(to_x, to_y)
  }

  brush.stroke(tint(night, 0.7 * alpha), 0.1)
  brush.stroke(tint(rgb, alpha), 0.045)
}

// Each stroke is from one point to another, measured from the flame's wick.
const triangle = [(0.0, -0.42, 0.26, 0.14), (0.26, 0.14, -0.26, 0.14), (-0.26, 0.14, 0.0, -0.42)]

const cross = [(-0.2, -0.28, 0.2, 0.12), (0.2, -0.28, -0.2, 0.12)]

// The floor's pattern doesn't show the corners of its tiles, so they're dotted while the chalk is
// out.
pub fn draw_corners(brush: Brush, level: Level) {
  brush.on_floor()
  color = tint(chalk_white, 0.45)
  for column in 0..=level.columns {
    for row in 0..=level.rows {
      dot(brush, Vector { x: F64(column), y: F64(row) }, 0.03, color)
    }
  }
}

// A stick of chalk, with its point at `tip`. A finger can't move it, so it mustn't hide a flame.
pub fn draw_tip(brush: Brush, tip: Vector) {
  brush.standing_at(tip)
  brush.pen.begin_path()
  for (x, y) in stick { brush.pen.line_to(x, y) }
  brush.pen.close_path()
  brush.stroke(tint(chalk_white, 0.9), 0.03)
  dot(brush, Vector {}, 0.05, tint(chalk_white, 1.0))
}

const stick = [(0.0, 0.0), (0.02, -0.11), (0.25, -0.38), (0.35, -0.3), (0.11, -0.03)]

fn dot(brush: Brush, place: Vector, radius: F64, color: Str) {
  brush.pen.begin_path()
  brush.pen.arc(place.x, place.y, radius, 0, tau)
  brush.pen.fill_style = color
  brush.pen.fill()
}

fn stamp(brush: Brush, stretch: Stretch, strip: OffscreenCanvas) {
  (step, middle) =
    (Vector.of(stretch.slant.step()), Vector.of(stretch.from.plus(stretch.to())) / 2.0)
  across = Vector { x: -step.y, y: step.x } / step.length()
  brush.on_floor()
  brush.pen.transform(step.x, step.y, across.x, across.y, middle.x, middle.y)
  brush.pen.draw_image(strip, -0.5, -strip_width / 2.0, 1, strip_width)
}
