// The ring on the spot that she's about to choose, and the light on its crack. The pen measures in
// CSS pixels.
import browser
import ../rules/crackle { Crackle }
import ../rules/light { Light }
import ./drawing { Pen, stroke, trace_line }
import ./marks
import ./shots { Shot }

const magenta = "#c915c9"

// It goes under the other marks, and is wider, so that it shows beside them and hides none.
pub fn paint_light(pen: Pen, crackle: Crackle, light: Light, shot: Shot) {
  line = light.line(crackle, shot.camera.pixels_per_millimeter(shot.frame))
  pen.save()

  // A round end would spill across the crack that this one stops on.
  pen.line_cap = :butt
  trace_line(pen, line.map(place => shot.camera.to_screen(shot.frame, place)))
  stroke(pen, magenta, 10.0)
  stroke(pen, "#ffffff", 5.5)
  pen.restore()
}

// It goes over them.
pub fn paint_ring(pen: Pen, crackle: Crackle, light: Light, shot: Shot) {
  marks.paint_ring(pen, shot.pixel_of(light.ring.point(crackle)), 7.0, "#2a2118")
}
