// The marks of a search: her gold thread, its pin, a hint and the notes on her latest choice. The
// replay borrows some of them. The pen measures in CSS pixels, so they keep their size at any zoom.
import browser
import ../rules/crackle { Crackle }
import ../rules/point { Vector }
import ../rules/search { Search }
import ../rules/thread { Leg, Spot }
import ./drawing { Pen, stroke, trace_circle, trace_line }
import ./shots { Shot }

pub const gold = "#ffc83d"
pub const vermilion = "#d6402b"
pub const cobalt = "#2159c9"

pub fn paint_search(pen: Pen, crackle: Crackle, search: Search, shot: Shot) {
  pin = shot.pixel_of(search.thread.pin.point(crackle))
  if search.hinted.has(search.thread.pin.rank) {
    paint_hint(pen, crackle, search.thread.pin.rank, shot)
  }

  paint_legs(pen, crackle, search.thread.legs, "#5a3a08", gold, shot)
  match search.latest {
    :chose_younger(spot, meeting) => paint_misreading(pen, crackle, spot, meeting, shot)
    :chose_apart(spot) => paint_ring(pen, shot.pixel_of(spot.point(crackle)), 9.0, cobalt)
    else => {}
  }

  paint_pin(pen, pin)
}

pub fn paint_legs(pen: Pen, crackle: Crackle, legs: [Leg], edge: Str, core: Str, shot: Shot) {
  for (color, width) in [(edge, 5.5), (core, 3.5)] {
    for leg in legs {
      trace_line(pen, shot.pixels_of(leg.points(crackle)))
      stroke(pen, color, width)
    }
  }
}

fn paint_hint(pen: Pen, crackle: Crackle, rank: Int, shot: Shot) {
  pixels = shot.pixels_of(crackle.cracks[rank].path)
  trace_line(pen, pixels)
  stroke(pen, cobalt, 3.5)
  for tip in [pixels[0], pixels[pixels.size - 1]] { paint_ring(pen, tip, 13.0, cobalt) }
}

// Shows the younger crack from where she chose it to where it stops.
fn paint_misreading(pen: Pen, crackle: Crackle, spot: Spot, meeting: Spot, shot: Shot) {
  tip = crackle.cracks[spot.rank].tip_on(:crack(meeting.rank))
  trace_line(pen, shot.pixels_of(Leg.between(spot.rank, spot.step, tip).points(crackle)))
  stroke(pen, vermilion, 3.5)
  paint_ring(pen, shot.pixel_of(meeting.point(crackle)), 13.0, vermilion)
}

pub fn paint_ring(pen: Pen, at: Vector, radius: F64, color: Str) {
  trace_circle(pen, at, radius)
  stroke(pen, "#ffffffa0", 4.0)
  stroke(pen, color, 2.0)
}

// It spreads and fades as `share` goes from 0 to 1.
pub fn paint_ripple(pen: Pen, at: Vector, share: F64) {
  trace_circle(pen, at, 8.0 + 60.0 * share)
  stroke(pen, "rgb(255 200 61 / {1.0 - share})", 5.0)
}

fn paint_pin(pen: Pen, at: Vector) {
  trace_circle(pen, at, 5.5)
  stroke(pen, "#00000040", 7.0)
  stroke(pen, "#fff8e8", 4.0)
  pen.fill_style = vermilion
  pen.fill()
}
