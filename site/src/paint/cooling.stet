// What a replay draws over the bowl: its glow, the crack that's running, and the verdict.
import browser
import vectors { vec2 }
import ../rules/bowl { Bowl }
import ../rules/crackle { Crackle }
import ../rules/point { Vector }
import ../rules/thread { Junction, Leg, Thread }
import ../rules/timeline { Progress }
import ./drawing { Pen, fill_glow, stroke, trace_line }
import ./marks { cobalt, gold, vermilion }
import ./shots { Shot }

pub fn paint(
  pen: Pen,
  bowl: Bowl,
  thread: Thread,
  way_back: List<Leg>?,
  studied: Junction?,
  seconds: F64,
  shot: Shot,
) {
  progress = timeline.progress_at(seconds, bowl.crackle.cracks.size)
  paint_glow(pen, bowl.ware.radius, timeline.glow_at(seconds), shot)
  paint_stress(pen, bowl, progress, shot)
  paint_fresh_cracks(pen, bowl.crackle, progress, shot)

  // Gold is kept for the first crack now, so her thread turns blue.
  opened_legs = thread.legs.filter(leg => leg.rank < progress.opened)
  marks.paint_legs(pen, bowl.crackle, opened_legs, "#ffffff", cobalt, shot)
  if progress.opened > 0 and way_back is some(way) { paint_way_back(pen, bowl.crackle, way, shot) }
  paint_rivals(pen, bowl.crackle, thread.pin.rank, progress, shot)
  if progress.opened == 0 { return }
  if studied is some(junction) { paint_tee(pen, bowl.crackle, junction, shot) }
  for junction in thread.misreadings() {
    marks.paint_ring(pen, shot.pixel_of(junction.point(bowl.crackle)), 13.0, vermilion)
  }
}

// It's dashed, so it differs by more than color, and her thread shows through where the two
// overlap.
fn paint_way_back(pen: Pen, crackle: Crackle, way: [Leg], shot: Shot) {
  pen.save()
  pen.set_line_dash([6.0, 9.0])
  marks.paint_legs(pen, crackle, way, "#1c1814", "#ffffff", shot)
  pen.restore()
}

// A thread turns at a junction and would make an L of it, so all three arms are inked alike on top.
fn paint_tee(pen: Pen, crackle: Crackle, junction: Junction, shot: Shot) {
  (bar, stem) = junction.tee(crackle, 3)
  for (color, width) in [("#fff8e8", 12.0), ("#2a2118", 4.0)] {
    for leg in [bar, stem] {
      trace_line(pen, shot.pixels_of(leg.points(crackle)))
      stroke(pen, color, width)
    }
  }
}

fn paint_glow(pen: Pen, radius: F64, glow: F64, shot: Shot) {
  if glow == 0.0 { return }
  center = shot.camera.to_screen(shot.frame, vec2(0.0, 0.0))
  reach = 1.3 * radius * shot.camera.pixels_per_millimeter(shot.frame)
  pen.global_alpha = min(0.96, 1.8 * glow)
  fill_glow(pen, center, reach, [
    (0.0, "hsl({10.0 + 35.0 * glow} 100% {40.0 + 35.0 * glow}%)"),
    (0.78, "hsl({22.0 * glow} 90% {25.0 + 25.0 * glow}%)"),
    (0.81, "#e2541670"),
    (1.0, "#e2541600"),
  ])
  pen.global_alpha = 1.0
}

// The cell that's under the most stress blushes while it cracks.
fn paint_stress(pen: Pen, bowl: Bowl, progress: Progress, shot: Shot) {
  outline = bowl.first_cells.get(progress.opened) else return

  // Later cracks come so fast that the blush would be a flicker, so it dies away.
  strength = (1.0 - F64(progress.opened) / F64(bowl.first_cells.size)).powi(2)
  trace_line(pen, outline.map(place => shot.camera.to_screen(shot.frame, place)))
  pen.fill_style = "rgb(255 130 60 / {1.5 * strength * progress.share * (1.0 - progress.share)})"
  pen.fill()
}

// The crack that's running glints, and so do the latest few of those that have opened.
fn paint_fresh_cracks(pen: Pen, crackle: Crackle, progress: Progress, shot: Shot) {
  running = crackle.cracks.get(progress.opened) else return
  fresh = min(progress.opened / 12, crackle.cracks.size - progress.opened)
  for crack in crackle.cracks[progress.opened - fresh..progress.opened] {
    trace_line(pen, shot.pixels_of(crack.path))
    stroke(pen, "#fffdf0", 1.5)
  }

  so_far =
    shot.pixels_of(running.path[..(F64(running.path.size) * progress.share).to_int_clamped()])
  tip = so_far.last() else return
  trace_line(pen, so_far)
  stroke(pen, "#393029", 4.0)
  stroke(pen, "#fffdf0", 2.0)
  fill_glow(pen, tip, 18.0, [(0.15, "#ffffff"), (1.0, "#ffffff00")])
}

// Her pick is only a dotted promise until its turn comes.
fn paint_rivals(pen: Pen, crackle: Crackle, pick: Int, progress: Progress, shot: Shot) {
  picked = shot.pixels_of(crackle.cracks[pick].path)
  first = shot.pixels_of(crackle.cracks[0].path)
  pen.save()
  if pick >= progress.opened { pen.set_line_dash([0.0, 11.0]) }
  paint_seam(pen, picked, vermilion)
  pen.restore()
  if progress.opened > 0 { paint_seam(pen, first, gold) }
}

fn paint_seam(pen: Pen, pixels: [Vector], color: Str) {
  trace_line(pen, pixels)
  stroke(pen, "#3d2406", 7.0)
  stroke(pen, color, 5.0)
}
