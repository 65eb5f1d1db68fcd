// A piece of glaze that has no crack in it, and the stress that it's under.
import vectors { vec2 }
import extra/perlin { Noise }
import ./crackle { Anchor }
import ./point { Point, Vector }

// Stress is a whole number, so that any two cells compare exactly.
const stress_per_square_millimeter = 1000.0

// How hard the glaze pulls at each place. That's up to `unevenness` times more than usual where the
// noise is high, and as much less where it's low.
pub data Tension { noise: Noise, unevenness: F64 }

// A point of a cell's outline, and the wall that it belongs to.
pub data Corner { point: Point, anchor: Anchor }

// The outline runs clockwise.
pub data Cell { outline: List<Corner>, stress: Int }

// A crack across a cell, from one of its corners to a later one.
pub data Cut { from: Int, between: List<Point>, to: Int } where 0 <= from < to

// The area is in square millimeters.
pub data Shape { area: F64, middle: Vector }

pub fn places(outline: [Corner]) -> List<Vector> { outline.map(corner => corner.point.place()) }

pub fn shape_of(outline: [Vector]) -> Shape {
  var twice_area = 0.0, moment_x = 0.0, moment_y = 0.0
  for i, here in outline {
    next = outline[if i + 1 < outline.size { i + 1 } else { 0 }]
    swept = here.cross(next)
    twice_area += swept
    moment_x += (here.x + next.x) * swept
    moment_y += (here.y + next.y) * swept
  }

  Shape { area: twice_area / 2.0, middle: vec2(moment_x, moment_y) / (3.0 * twice_area) }
}

// Glaze shrinks more than the clay under it, so the more of it that's in one piece, the more stress
// that piece holds.
pub fn stress_of(outline: [Corner], tension: Tension) -> Int {
  shape = shape_of(places(outline))
  pull = tension.unevenness.pow(tension.noise.sample(shape.middle.x, shape.middle.y))
  (shape.area * pull * stress_per_square_millimeter).round().to_int_clamped(low: 0)
}

// Whether the way from a corner to this point leads to the cell's side of the wall.
pub fn leads_inward(outline: [Corner], corner: Int, point: Point) -> Bool {
  require 0 <= corner < outline.size

  next = outline[if corner + 1 < outline.size { corner + 1 } else { 0 }]
  outline[corner].point.cross(next.point, point) > 0
}

// The outlines on the two sides of a cut, which is to be the crack of this rank.
pub fn split(outline: [Corner], cut: Cut, rank: Int) -> (List<Corner>, List<Corner>) {
  require cut.to < outline.size
  claim is_made_of(result.0, outline, cut, rank) and is_made_of(result.1, outline, cut, rank)

  shared = List.filled_by(cut.between.size, i => {
    Corner { point: cut.between[i], anchor: Anchor { wall: :crack(rank), step: i + 1 } }
  })

  (
    outline[cut.from..=cut.to] + shared.reversed(),
    outline[..=cut.from] + shared + outline[cut.to..],
  )
}

// Each corner of the half is one of the whole's, or a point of the cut with the right step.
pub spec fn is_made_of(half: [Corner], whole: [Corner], cut: Cut, rank: Int) -> Bool {
  opaque
  every corner in half {
    whole.has(corner)
      or (corner.anchor.wall == :crack(rank)
        and 1 <= corner.anchor.step <= cut.between.size
        and cut.between[corner.anchor.step - 1] == corner.point)
  }
}
