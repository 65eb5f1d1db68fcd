// The magnifier itself: its glass, its brass ring and its handle.
import browser
import vectors { vec2 }
import ../rules/point { Vector }
import ./drawing { Pen, fill_glow, stroke, trace_circle }

const middle = vec2(0.0, 0.0)
const brass = ["#f6e3a8", "#c79c4c", "#7b5823", "#b48a41", "#e6c67c", "#5d411a"]
const rosewood = ["#1c0e09", "#6a3a26", "#3f2015", "#24120b", "#120805"]

pub fn paint(pen: Pen, center: Vector, radius: F64) {
  pen.save()
  pen.translate(center.x, center.y)
  pen.scale(radius, radius)
  paint_handle(pen)
  paint_glass(pen)
  paint_ring(pen)
  pen.restore()
}

// From here on, the lens's radius is 1.
fn paint_handle(pen: Pen) {
  pen.save()
  pen.rotate(2.42)
  pen.fill_style = bands(pen, vec2(0.0, 0.075), vec2(0.0, -0.075), rosewood)
  pen.fill_rect(1.16, -0.075, 3.0, 0.15)
  pen.fill_style = bands(pen, vec2(0.0, 0.085), vec2(0.0, -0.085), brass)
  pen.fill_rect(1.02, -0.045, 0.1, 0.09)
  pen.fill_rect(1.11, -0.083, 0.07, 0.166)
  pen.restore()
}

fn paint_glass(pen: Pen) {
  fill_glow(pen, middle, 1.0, [(0.8, "#08181400"), (0.95, "#08181420"), (1.0, "#08181470")])
  fill_glow(pen, vec2(-0.36, -0.4), 0.45, [(0.0, "#ffffff24"), (1.0, "#ffffff00")])
}

fn paint_ring(pen: Pen) {
  trace_circle(pen, middle, 1.018)
  stroke(pen, "#1d1408", 0.046)
  pen.stroke_style = bands(pen, vec2(-0.75, -0.75), vec2(0.75, 0.75), brass)
  pen.line_width = 0.036
  pen.stroke()
  stroke(pen, "#fff6d850", 0.006)
  trace_circle(pen, middle, 1.008)
  stroke(pen, "#3a270c90", 0.003)
}

fn bands(pen: Pen, from: Vector, to: Vector, colors: [Str]) -> CanvasGradient {
  gradient = pen.create_linear_gradient(from.x, from.y, to.x, to.y)
  for i, color in colors {
    gradient.add_color_stop(F64(i) / F64(colors.size - 1), color)
  }

  gradient
}
