// A slow model, which works out the cells of a finished bowl as they were at any time. It goes only
// by where the lines lie and by their order, and uses no anchor, outline or sum of the cooling's.
import math { tau }
import vectors { vec2 }
import ./cell { Tension }
import ./crackle { Crackle }
import ./point { Point }
import ./samples { at, square_dish }

// The rim's rank is -1.
data Way { to: Point, rank: Int }

pub type Survey { ways: Map<Point, List<Way>> }

pub fn Survey.new(crackle: Crackle) -> Survey {
  var survey = Survey { ways: Map() }
  survey.add(crackle.rim + [crackle.rim[0]], -1)
  for rank, crack in crackle.cracks { survey.add(crack.path, rank) }
  survey
}

fn Survey.add(edit self, path: [Point], rank: Int) {
  for step in 1..path.size {
    @ways.get_or_insert(path[step - 1], []).push(Way { to: path[step], rank })
    @ways.get_or_insert(path[step], []).push(Way { to: path[step - 1], rank })
  }
}

// The outline of the cell that's on the right as you go from `from` to `to`, once this many cracks
// have opened. It starts at its leftmost point, so that a cell always has the same one.
pub fn Survey.cell_beside(self, from: Point, to: Point, crack_count: Int) -> List<Point> {
  var outline: List<Point> = [to], previous = to, here = @turn_right(from, to, crack_count)
  while here != to {
    outline.push(here)
    (previous, here) = (here, @turn_right(previous, here, crack_count))
  }

  leftmost = outline.min_by(point => (point.x, point.y)) else panic("an outline has points")
  start = outline.find(leftmost) else panic("it's one of them")
  outline[start..] + outline[..start]
}

fn Survey.turn_right(self, from: Point, here: Point, crack_count: Int) -> Point {
  heading = here.place() - from.place()
  var next: Point? = none, sharpest = -tau
  for way in @ways.get(here) else panic("the point is on a line") {
    if way.rank >= crack_count or way.to == from { continue }
    onward = way.to.place() - here.place()
    turn = heading.cross(onward).atan2(heading.dot(onward))
    if turn > sharpest { (next, sharpest) = (way.to, turn) }
  }

  next else panic("no line has a loose end")
}

// The area in square millimeters, times the pull at the center of gravity, by a fan of triangles.
pub fn stress_within(outline: [Point], tension: Tension) -> F64 {
  var area = 0.0, weighted = vec2(0.0, 0.0)
  for i in 2..outline.size {
    (a, b, c) = (outline[0].place(), outline[i - 1].place(), outline[i].place())
    triangle = (b - a).cross(c - a) / 2.0
    area += triangle
    weighted += (a + b + c) / 3.0 * triangle
  }

  area * tension.unevenness.pow(tension.noise.sample(weighted.x / area, weighted.y / area))
}

test "a survey finds the dish's top right cell as it was after each crack" {
  survey = Survey(square_dish())
  outlines = List.filled_by(5, count => survey.cell_beside(at(17, 0), at(18, 0), count))
  expect outlines.map(outline => (outline[0], outline.size))
    == [(at(0, 0), 80), (at(0, 0), 60), (at(10, 0), 40), (at(10, 0), 30), (at(15, 0), 20)]
}
