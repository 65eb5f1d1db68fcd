// Whether two steps touch. It's all in whole numbers, so no rounding can hide a crossing.
import ./point { Point }

pub data Segment { from: Point, to: Point }

// The segment that leads up to one of a path's points.
pub fn Segment.of(path: [Point], step: Int) -> Segment {
  require 1 <= step < path.size

  Segment { from: path[step - 1], to: path[step] }
}

// The same for a path that closes on itself, as the rim does.
pub fn Segment.of_loop(path: [Point], step: Int) -> Segment {
  require 0 <= step < path.size

  Segment { from: path[if step == 0 { path.size - 1 } else { step - 1 }], to: path[step] }
}

// The path touches the wall's segment nowhere, except perhaps with its very tips.
pub spec fn keeps_off(path: [Point], wall: Segment) -> Bool {
  every step in 1..path.size { step_keeps_off(path, step, wall) }
}

pub fn step_keeps_off(path: [Point], step: Int, wall: Segment) -> Bool {
  require 1 <= step < path.size

  are_apart(Segment.of(path, step), wall)
    or (step == 1 and branches_from(wall, path[0], path[1]))
    or (step == path.size - 1 and branches_from(wall, path[step], path[step - 1]))
}

pub fn are_apart(a: Segment, b: Segment) -> Bool {
  are_boxes_apart(a, b) or is_to_one_side(a, b) or is_to_one_side(b, a)
}

pub fn are_boxes_apart(a: Segment, b: Segment) -> Bool {
  max(a.from.x, a.to.x) < min(b.from.x, b.to.x)
    or max(b.from.x, b.to.x) < min(a.from.x, a.to.x)
    or max(a.from.y, a.to.y) < min(b.from.y, b.to.y)
    or max(b.from.y, b.to.y) < min(a.from.y, a.to.y)
}

fn is_to_one_side(line: Segment, other: Segment) -> Bool {
  (from, to) = (line.from.cross(line.to, other.from), line.from.cross(line.to, other.to))
  (from > 0 and to > 0) or (from < 0 and to < 0)
}

fn branches_from(wall: Segment, tip: Point, next: Point) -> Bool {
  (tip == wall.from or tip == wall.to) and wall.from.cross(wall.to, next) != 0
}

// The place that's `i` parts in `n` along `a` is the one that's `j` parts in `n` along `b`. If two
// segments with whole-numbered ends touch at all, they touch at such a place.
spec fn meet_at(a: Segment, i: Int, b: Segment, j: Int, n: Int) -> Bool {
  n > 0
    and 0 <= i <= n
    and 0 <= j <= n
    and (n - i) * a.from.x + i * a.to.x == (n - j) * b.from.x + j * b.to.x
    and (n - i) * a.from.y + i * a.to.y == (n - j) * b.from.y + j * b.to.y
}

// The claims about crossings rest on the sums above, so this says what those mean without using
// them: a path that keeps off a wall shares no place with it but its own first and last points.
pub proof fn only_tips_touch(path: [Point], step: Int, i: Int, wall: Segment, j: Int, n: Int) {
  require 1 <= step < path.size
  claim if keeps_off(path, wall) and meet_at(Segment.of(path, step), i, wall, j, n) {
    (step == 1 and i == 0) or (step == path.size - 1 and i == n)
  }

  own = Segment.of(path, step)
  if meet_at(own, i, wall, j, n) {
    meeting_is_on_line(own, i, wall, j, n)
    meeting_is_on_line(wall, j, own, i, n)
    meeting_is_in_boxes(own, i, wall, j, n)
  }
}

proof fn meeting_is_on_line(a: Segment, i: Int, line: Segment, j: Int, n: Int) {
  require meet_at(a, i, line, j, n)
  claim not is_to_one_side(line, a)
  claim if branches_from(line, a.from, a.to) { i == 0 }
  claim if branches_from(line, a.to, a.from) { i == n }

  prove (n - i) * line.from.cross(line.to, a.from) + i * line.from.cross(line.to, a.to) == 0
}

proof fn meeting_is_in_boxes(a: Segment, i: Int, b: Segment, j: Int, n: Int) {
  require meet_at(a, i, b, j, n)
  claim not are_boxes_apart(a, b)
}
