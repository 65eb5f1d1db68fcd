// The bowl before it cracks: its glaze, its lip, and the light from a window at the upper left.
import browser
import math { tau }
import random
import vectors { vec2 }
import ../rules/bowl { Ware }
import ../rules/point { Vector }
import ./drawing { Patch, Pen, blank_pen, fill_glow, stroke, trace_circle }

const middle = vec2(0.0, 0.0)

const wash_pixels = 768.0

// The same bubbles repeat in squares of this many millimeters.
const bubble_repeat = 41.0
const bubbles = scatter(1100)
const clouds = scatter(90)

// Each number is from 0 to 1.
data Speck { place: Vector, size: F64 }

// A glaze is deepest in color where it has pooled.
data Shades { pooled: Str, body: Str, thin: Str }

table shades_of(ware: Ware) -> Shades {
  :celadon => Shades { pooled: "#7db49f", body: "#a6cdb7", thin: "#cddfc8" }
  :ivory   => Shades { pooled: "#d6c6a2", body: "#e9dfc6", thin: "#f3ecdb" }
  :sky     => Shades { pooled: "#7cafc6", body: "#a5cad8", thin: "#d2e0e2" }
}

fn scatter(count: Size) -> List<Speck> {
  var rng = random.new(count)
  List.filled_by(count, _ => Speck { place: vec2(rng.float(), rng.float()), size: rng.float() })
}

// The glaze's colors take many gradients, but they're smooth. So they're painted once, on a small
// canvas that's stretched to fit.
pub type Ground { radius: F64, wash: HTMLCanvasElement }

pub fn Ground.new(ware: Ware) -> Ground {
  pen = blank_pen(wash_pixels)
  pen.scale(wash_pixels / 2.0, wash_pixels / 2.0)
  pen.translate(1, 1)
  paint_glaze(pen, shades_of(ware))
  paint_light(pen)
  Ground { radius: ware.radius, wash: pen.canvas }
}

// The pen measures in millimeters, and `pixel` is the size of one pixel.
pub fn Ground.paint(self, pen: Pen, patch: Patch, pixel: F64) {
  pen.save()
  pen.scale(@radius, @radius)
  furthest_corner = patch.low.abs().max(patch.high.abs())
  if furthest_corner.length() > 0.99 * @radius { paint_lip(pen) }
  trace_circle(pen, middle, 1.0)
  pen.clip()
  pen.draw_image(@wash, -1, -1, 2, 2)
  pen.scale(1.0 / @radius, 1.0 / @radius)
  if pixel < 0.25 { paint_bubbles(pen, patch) }
  pen.restore()
}

// From here to paint_bubbles, the bowl's radius is 1.
fn paint_lip(pen: Pen) {
  fill_glow(pen, vec2(0.04, 0.06), 1.13, [
    (0.82, "#000000b0"), (0.92, "#00000040"), (1.0, "#00000000"),
  ])
  fill_glow(pen, middle, 1.036, [
    (0.964, "#4a3222"), (0.972, "#86603c"), (0.981, "#b08a5c"), (0.99, "#6d4a2e"), (1.0, "#2c1c12"),
  ])
}

fn paint_glaze(pen: Pen, shades: Shades) {
  Shades { pooled, body, thin } = shades
  pen.fill_style = thin
  pen.fill_rect(-1, -1, 2, 2)
  fill_glow(pen, middle, 1.0, [
    (0.0, body),
    (0.33, pooled),
    (0.42, body),
    (0.88, body),
    (1.0, thin),
  ])
  for i, cloud in clouds {
    color = if i % 2 == 0 { pooled } else { thin }
    center = cloud.place * 2.0 - vec2(1.0, 1.0)
    fill_glow(pen, center, 0.05 + 0.2 * cloud.size, [(0.0, "{color}38"), (1.0, "{color}00")])
  }
}

// The wall nearest the window is in shadow, and the far wall catches its reflection.
fn paint_light(pen: Pen) {
  fill_glow(
    pen,
    vec2(0.16, 0.2),
    1.3,
    [
      (0.0, "#ffffff20"), (0.45, "#ffffff00"), (0.46, "#10282400"), (0.7, "#1028241c"),
      (1.0, "#10282478"),
    ],
    focus: vec2(0.3, 0.36),
  )
  paint_gleam(pen, 0.9, 0.72, vec2(0.11, 0.34), "#ffffff90")
  paint_gleam(pen, 4.0, 0.3, vec2(0.03, 0.13), "#ffffff58")
}

fn paint_gleam(pen: Pen, angle: F64, distance: F64, size: Vector, color: Str) {
  pen.save()
  pen.rotate(angle)
  pen.translate(distance, 0)
  pen.scale(size.x, size.y)
  fill_glow(pen, middle, 1.0, [(0.0, color), (1.0, "#ffffff00")])
  pen.restore()
}

fn paint_bubbles(pen: Pen, patch: Patch) {
  near = patch.widened(0.5)
  pen.begin_path()
  for column in repeat_at(near.low.x)..=repeat_at(near.high.x) {
    for row in repeat_at(near.low.y)..=repeat_at(near.high.y) {
      for bubble in bubbles {
        place = (vec2(F64(column), F64(row)) + bubble.place) * bubble_repeat
        if not near.has(place) { continue }
        radius = 0.05 + 0.17 * bubble.size.powi(5)
        pen.move_to(place.x + radius, place.y)
        pen.arc(place.x, place.y, radius, 0, tau)
      }
    }
  }

  stroke(pen, "#10302818", 0.05)
  pen.fill_style = "#ffffff58"
  pen.fill()
}

fn repeat_at(millimeters: F64) -> Int { (millimeters / bubble_repeat).floor().to_int_clamped() }
