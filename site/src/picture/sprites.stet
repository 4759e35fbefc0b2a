// There can be two hundred flames, so one is painted ahead of time and then stamped.
import browser
import math { tau }
import random
import ../rules/mirror { candle_radius }
import ../rules/point { tile }
import ./brush { chalk_green, chalk_white, tint }

// Each sprite is this many pixels square, and is painted as if it ran from -0.5 to 0.5.
const side = 192.0

// A line of chalk is only a strip across the middle of that square, and is this many tiles wide.
pub const strip_width = 0.25

pub data Sprites {
  // The light that a flame throws on the floor.
  pool: OffscreenCanvas,
  saucer: OffscreenCanvas,
  flame: OffscreenCanvas,
  // One stretch of chalk, and one that's about to be chalked.
  line: OffscreenCanvas,
  fresh_line: OffscreenCanvas,
  // A stretch as the ending shows it.
  right_line: OffscreenCanvas,
  wrong_line: OffscreenCanvas,
  // The pools are gathered on this small canvas, which is then stretched over the floor.
  light_map: HTMLCanvasElement,
}

pub fn Sprites.new() -> Sprites {
  Sprites {
    pool: sprite(paint_pool),
    saucer: sprite(paint_saucer),
    flame: sprite(paint_flame),
    line: sprite(pen => paint_chalk(pen, "168 162 154", 0.05), height: strip_width),
    fresh_line: sprite(pen => paint_chalk(pen, chalk_white, 0.075), height: strip_width),
    right_line: sprite(paint_right_line, height: strip_width),
    wrong_line: sprite(paint_wrong_line, height: strip_width),
    light_map: document.create_element("canvas"),
  }
}

fn sprite(
  paint: later nonblocking fn(OffscreenCanvasRenderingContext2D),
  height: F64 = 1.0,
) -> OffscreenCanvas {
  canvas = OffscreenCanvas(side, side * height)
  paint_on(canvas, paint)

  // A reset of the browser's graphics wipes every canvas, and gives each back in its own time.
  canvas.on_contextrestored(_ => paint_on(canvas, paint))
  canvas
}

fn paint_on(canvas: OffscreenCanvas, paint: fn(OffscreenCanvasRenderingContext2D)) {
  pen = canvas.get_context("2d") else return
  pen.set_transform(side, 0, 0, side, side / 2.0, F64(canvas.height) / 2.0)
  paint(pen)
}

fn paint_pool(pen: OffscreenCanvasRenderingContext2D) {
  light = pen.create_radial_gradient(0, 0, 0, 0, 0, 0.5)
  for (at, alpha) in [(0.0, 0.3), (0.15, 0.2), (0.35, 0.09), (0.65, 0.025), (1.0, 0.0)] {
    light.add_color_stop(at, "rgb(255 138 52 / {alpha})")
  }

  pen.fill_style = light
  pen.fill_rect(-0.5, -0.5, 1, 1)
}

// The rim is exactly as wide as the player, so two saucers touch where there's glass.
fn paint_saucer(pen: OffscreenCanvasRenderingContext2D) {
  pen.arc(0, 0, F64(candle_radius) / F64(tile) - 0.005, 0, tau)
  pen.fill_style = "rgb(255 170 80 / 0.07)"
  pen.fill()
  pen.stroke_style = "rgb(246 200 116 / 0.3)"
  pen.line_width = 0.01
  pen.stroke()
}

fn paint_flame(pen: OffscreenCanvasRenderingContext2D) {
  body = pen.create_linear_gradient(0, 0.05, 0, -0.33)
  body.add_color_stop(0, "rgb(70 110 255 / 0.75)")
  body.add_color_stop(0.2, "rgb(255 170 70)")
  body.add_color_stop(0.65, "rgb(255 190 80)")
  body.add_color_stop(1, "rgb(255 110 30 / 0.5)")
  pen.fill_style = body
  pen.shadow_color = "rgb(255 130 30)"
  pen.shadow_blur = side * 0.1
  fill_teardrop(pen, bottom: 0.05, top: -0.33, half_width: 0.085)

  pen.fill_style = "rgb(255 250 226)"
  pen.shadow_color = "rgb(255 240 190)"
  pen.shadow_blur = side * 0.03
  fill_teardrop(pen, bottom: 0.005, top: -0.2, half_width: 0.046)
}

fn fill_teardrop(pen: OffscreenCanvasRenderingContext2D, bottom: F64, top: F64, half_width: F64) {
  waist = (bottom + top) / 2.0
  pen.begin_path()
  pen.move_to(0, bottom)
  pen.bezier_curve_to(half_width * 1.2, bottom, half_width, waist, 0, top)
  pen.bezier_curve_to(-half_width, waist, -half_width * 1.2, bottom, 0, bottom)
  pen.fill()
}

// Glass is smooth and shining, so chalk is ragged, grainy and dull. Its core is opaque, so that the
// sheen on a pane doesn't show through it.
fn paint_chalk(pen: OffscreenCanvasRenderingContext2D, rgb: Str, width: F64) {
  var rng = random.new(3)
  pen.global_composite_operation = :source_over
  pen.fill_style = tint(rgb, 1.0)
  for i in 0..50 {
    (above, below) = (0.3 + 0.35 * rng.float(), 0.3 + 0.35 * rng.float())
    pen.fill_rect(F64(i) / 50.0 - 0.51, -above * width, 0.03, (above + below) * width)
  }

  // Dust falls beside the line, and then the floor's grain darkens it in specks.
  for is_dust in [true, false] {
    pen.global_composite_operation = if is_dust { :source_over } else { :source_atop }
    for _ in 0..130 {
      pen.fill_style = tint(if is_dust { rgb } else { "30 24 36" }, 0.15 + 0.45 * rng.float())
      off_line = (rng.float() - rng.float()) * width * (if is_dust { 1.5 } else { 0.8 })
      pen.fill_rect(rng.float() - 0.51, off_line - 0.007, 0.008 + 0.02 * rng.float(), 0.014)
    }
  }
}

// It's doubled, so that its pane shows between the two.
fn paint_right_line(pen: OffscreenCanvasRenderingContext2D) {
  for shift in [-0.08, 0.16] {
    pen.translate(0, shift)
    paint_chalk(pen, chalk_green, 0.035)
  }
}

// It's broken into dashes, and faint, so that many of them don't hide the plan.
fn paint_wrong_line(pen: OffscreenCanvasRenderingContext2D) {
  paint_chalk(pen, "190 80 140", 0.045)
  for gap in 0..=4 { pen.clear_rect(F64(gap) / 4.0 - 0.55, -0.5, 0.1, 1) }
}
