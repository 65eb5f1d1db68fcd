// How a crack finds its way across a cell. It leaves one wall squarely, wanders, and turns to meet
// another squarely, as a real one does. This only proposes a cut, and the Glaze decides.
import random { Rng }
import extra/perlin { Noise }
import ./cell { Cut, Shape, places, shape_of }
import ./glaze { Glaze }
import ./point { Point, Vector, direction }

// Lengths are in millimeters. Old and young cracks are made of the same steps.
pub const step_length = 1.0

// Within this distance of a wall, a crack turns toward it.
const turning_range = 9.0

// Within this distance, it runs straight in.
const landing_range = 3.0

// Two steps that cross have ends nearer than this, so a crack that keeps this clear crosses no
// wall.
const clearance = 0.8

// In radians. It's under a quarter turn, so a crack can't loop back on itself.
const widest_turn = 1.5

// The cosine of the sharpest angle at which cracks may meet, which is 60 degrees.
const most_slant = 0.5

// How far from square a crack may leave its wall, in radians.
const widest_lean = 0.45

// Even this many cost far less than firing the bowl again.
const most_attempts = 4000

// Returns none if every attempt fails.
pub fn find_cut(glaze: Glaze, edit rng: Rng) -> Cut? {
  claim if result is some(cut) { glaze.allows(cut) }

  outline = glaze.most_stressed().outline
  walls = places(outline)
  shape = shape_of(walls)
  for attempt in 0..most_attempts {
    // A crack would rather halve its cell, but in an awkward one it settles for less.
    choosiness = 0.95.powi(attempt)
    start = corner_near(shape.middle, walls, 1 + (5.0 * choosiness).to_int_clamped(), edit rng)
    if not glaze.crackle.has_room_at(outline[start].anchor) { continue }
    cut = grow(walls, start, choosiness, edit rng) else continue
    if not glaze.crackle.can_join(outline[cut.from].anchor, outline[cut.to].anchor) { continue }
    if smaller_share(walls, cut, shape) >= 0.3 * choosiness and glaze.allows(cut) { return cut }
  }

  none
}

// The nearest of a few random corners. From there, a crack tends to cross a cell the short way.
fn corner_near(middle: Vector, walls: [Vector], tries: Int, edit rng: Rng) -> Int {
  picks = List.filled_by(tries, _ => rng.below(walls.size))
  picks.min_by(pick => (walls[pick] - middle).length()) else panic("there's at least one try")
}

fn smaller_share(walls: [Vector], cut: Cut, whole: Shape) -> F64 {
  side = shape_of(walls[cut.from..=cut.to] + cut.between.reversed().map(point => point.place()))
  min(side.area, whole.area - side.area) / whole.area
}

// Returns none if the crack grazes a wall, or meets one at a slant. An awkward cell has few places
// for a T, so as `choosiness` falls from 1, a crack leans more and is less drawn to the nearest
// wall.
fn grow(walls: [Vector], start: Int, choosiness: F64, edit rng: Rng) -> Cut? {
  lean = widest_lean * (1.0 - choosiness) * (2.0 * rng.float() - 1.0)
  inward = along(walls, start).perpendicular().rotate(direction(lean))
  wander = Noise { grid_spacing: 1.0, seed: rng.next() }
  var tip = walls[start] + inward * step_length, turn = 0.0, room = 0.0
  var path: List<Vector> = [tip]
  loop {
    // Searching the walls is the slow part, so it waits until one could be in range.
    if room < turning_range {
      heading = inward.rotate(direction(turn))
      near = look_around(walls, tip, heading)
      room = near.distance
      if room < clearance { return none }
      end = try near.ahead
      gap = walls[end] - tip
      if gap.length() <= landing_range { return land(walls, start, path, end) }
      pull = max(0.0, 1.0 - gap.length() / turning_range)
      turn += 0.5 * choosiness * pull * heading.cross(gap).atan2(heading.dot(gap))
    }

    turn = (turn + swerve(wander, F64(path.size))).clamp(-widest_turn, widest_turn)
    tip += inward.rotate(direction(turn)) * step_length
    room -= step_length
    path.push(tip)
  }
}

// How far a crack turns at one step. It bends at every scale, so a long one is no straighter than a
// short one.
fn swerve(wander: Noise, step: F64) -> F64 {
  0.07 * wander.sample(step / 3.0, 0.0)
    + 0.035 * wander.sample(step / 16.0, 10.0)
    + 0.012 * wander.sample(step / 70.0, 20.0)
    + 0.003 * wander.sample(step / 300.0, 30.0)
}

// Finishes a crack with a straight run to the corner `end`.
fn land(walls: [Vector], start: Int, take path: List<Vector>, end: Int) -> Cut? {
  tip = path[path.size - 1]
  gap = walls[end] - tip
  if start == end or gap.normalize_or_zero().dot(along(walls, end)).abs() > most_slant {
    return none
  }

  steps = (gap.length() / step_length).ceil().to_int_clamped()
  for step in 1..steps {
    place = tip.mix(walls[end], F64(step) / F64(steps))
    for corner, wall in walls {
      if (wall - place).length_squared() < clearance * clearance and corner != end { return none }
    }

    path.push(place)
  }

  between = path.map(Point.near)
  if start < end {
    Cut { from: start, between, to: end }
  } else {
    Cut { from: end, between: between.reversed(), to: start }
  }
}

// The clockwise direction of an outline at one of its corners.
fn along(walls: [Vector], corner: Int) -> Vector {
  before = walls[(corner - 1).floor_mod(walls.size)]
  after = walls[(corner + 1) % walls.size]
  (after - before).normalize_or_zero()
}

// How far off the nearest corner is, and which is the nearest of those that are within 60 degrees
// of where the crack is heading.
data Surroundings { distance: F64, ahead: Int? }

fn look_around(walls: [Vector], tip: Vector, heading: Vector) -> Surroundings {
  var ahead: Int? = none, least_ahead = F64.infinity(), least = F64.infinity()
  for corner, wall in walls {
    gap = wall - tip
    squared = gap.length_squared()
    if squared >= least_ahead { continue }
    if squared < least { least = squared }
    if heading.dot(gap) > 0.0 and heading.dot(gap) > 0.5 * squared.sqrt() {
      ahead = corner
      least_ahead = squared
    }
  }

  Surroundings { distance: least.sqrt(), ahead }
}
