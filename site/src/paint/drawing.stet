// Small helpers for drawing on a canvas.
import browser
import math { tau }
import ../rules/point { Vector }

pub type Pen = CanvasRenderingContext2D

// An upright rectangle of the bowl, in millimeters.
pub data Patch { low: Vector, high: Vector }

pub fn Patch.has(self, place: Vector) -> Bool {
  @low.x <= place.x <= @high.x and @low.y <= place.y <= @high.y
}

pub fn Patch.widened(self, margin: F64) -> Patch {
  Patch { low: @low.map(edge => edge - margin), high: @high.map(edge => edge + margin) }
}

pub fn trace_circle(pen: Pen, center: Vector, radius: F64) {
  pen.begin_path()
  pen.arc(center.x, center.y, radius, 0, tau)
}

pub fn stroke(pen: Pen, color: Str, width: F64) {
  pen.stroke_style = color
  pen.line_width = width
  pen.stroke()
}

// Fills a disc with colors that run outward from `focus`, which is at 0, to its edge, at 1.
pub fn fill_glow(
  pen: Pen,
  center: Vector,
  radius: F64,
  stops: [(F64, Str)],
  focus: Vector? = none,
) {
  from = focus else center
  glow = pen.create_radial_gradient(from.x, from.y, 0, center.x, center.y, radius)
  for (share, color) in stops { glow.add_color_stop(share, color) }
  pen.fill_style = glow
  trace_circle(pen, center, radius)
  pen.fill()
}

pub fn trace_line(pen: Pen, places: [Vector]) {
  pen.begin_path()
  for place in places { pen.line_to(place.x, place.y) }
}

// The pen of a square canvas that isn't on the page.
pub fn blank_pen(pixels: F64) -> Pen {
  canvas = document.create_element("canvas")
  canvas.width = pixels
  canvas.height = pixels
  canvas.get_context("2d") else panic("a new canvas has a 2D context")
}
