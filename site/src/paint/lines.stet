// Draws cracks. They're sorted by ink before any is stroked, so an old one doesn't lie under a
// young one where they meet.
import browser
import ../rules/crackle { Crack }
import ../rules/fracture
import ../rules/point { Point }
import ../rules/stain { Ink, Stain }
import ./drawing { Patch, Pen }

// In millimeters. A step that ends further than this outside a patch leaves no mark on it.
const reach = 3.0

// The pen measures in millimeters, and `pixel` is the size of one pixel.
pub fn paint(pen: Pen, cracks: [Crack], stain: Stain, patch: Patch, pixel: F64) {
  by_ink = Ink.all.map(_ => Path2D())
  near = patch.widened(reach)
  for crack in cracks {
    length = F64(crack.path.size) * fracture.step_length
    if near.widened(length).has(crack.path[0].place()) { trace(by_ink, crack.path, stain, near) }
  }

  pen.save()
  pen.line_join = :bevel
  if pixel < 0.25 { paint_depth(pen, by_ink) }

  // From afar a true hairline would vanish, so all of them are widened alike.
  widening = max(1.0, (pixel / 0.07).pow(0.68))

  // Ink darkens what it lies on, so that a pale one still shows in the shadows.
  pen.global_composite_operation = :multiply
  for ink in Ink.all {
    pen.stroke_style = ink.color
    pen.line_width = ink.width * widening
    pen.stroke(by_ink[Int(ink)])
  }

  pen.restore()
}

fn trace(by_ink: [Path2D], path: [Point], stain: Stain, patch: Patch) {
  var last_ink: Ink? = none
  for step in 1..path.size {
    if not patch.has(path[step].place()) {
      last_ink = none
      continue
    }

    mark = stain.mark(path, step)
    (from, to) = (mark.from.place(), mark.to.place())
    if last_ink != mark.ink { by_ink[Int(mark.ink)].move_to(from.x, from.y) }
    by_ink[Int(mark.ink)].line_to(to.x, to.y)
    last_ink = mark.ink
  }
}

// Up close, a crack's face glints inside the glaze, and its stain bleeds a little to each side.
fn paint_depth(pen: Pen, by_ink: [Path2D]) {
  all = Path2D()
  for lines in by_ink { all.add_path(lines) }
  for (shift, width, color) in [
    (0.3, 0.9, "#ffffff1c"), (0.13, 0.3, "#ffffff48"), (-0.2, 1.0, "#3c38200c"),
    (-0.05, 0.4, "#6b4a2020"),
  ] {
    pen.save()
    pen.translate(shift, shift)
    pen.stroke_style = color
    pen.line_width = width
    pen.stroke(all)
    pen.restore()
  }
}
