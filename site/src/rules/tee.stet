// What makes a junction a T and not a Y, so that the line that runs through it is plain to see.
import ./point { Point }

// The center of a junction, and a point on each of its arms. The wall's are `back` and `ahead`.
data Fork { center: Point, back: Point, ahead: Point, stem: Point }

pub fn is_tee_at(wall: [Point], step: Int, reach: Int, stem: Point) -> Bool {
  claim if result { runs_through(wall, step, reach, stem) }

  Fork.on(wall, step, reach, stem) is some(found) and found.is_tee()
}

// The fork at one of a wall's steps, going by `reach` steps of the wall, or as many as it has.
fn Fork.on(wall: [Point], step: Int, reach: Int, stem: Point) -> Fork? {
  if not (0 < step < wall.size - 1 and 0 < reach) { return none }
  Fork {
    center: wall[step],
    back: wall[step - min(reach, step)],
    ahead: wall[step + min(reach, wall.size - 1 - step)],
    stem,
  }
}

fn Fork.is_tee(self) -> Bool {
  // The straightest two arms are the wall's, so she can't take the stem for the older crack.
  claim if result {
    is_straighter(@center, (@back, @ahead), (@stem, @back))
      and is_straighter(@center, (@back, @ahead), (@stem, @ahead))
  }

  // The stem could make a line with either arm of the wall.
  proof straight_beats_square(@center, (@back, @ahead), (@stem, @back))
  proof straight_beats_square(@center, (@back, @ahead), (@stem, @ahead))
  is_nearly_straight(@center, @back, @ahead)
    and is_nearly_square(@center, @stem, @back)
    and is_nearly_square(@center, @stem, @ahead)
}

// It bends by less than 1 in 2, which is 26.6 degrees.
fn is_nearly_straight(center: Point, a: Point, b: Point) -> Bool {
  2 * center.cross(a, b).abs() < -center.dot(a, b)
}

// It's less than 45 degrees from square.
fn is_nearly_square(center: Point, a: Point, b: Point) -> Bool {
  center.dot(a, b).abs() < center.cross(a, b).abs()
}

// Going by `reach` steps to each side, the wall is straighter than either line through the stem.
pub spec fn runs_through(wall: [Point], step: Int, reach: Int, stem: Point) -> Bool {
  opaque
  if not (0 < step < wall.size - 1 and 0 < reach) { return false }
  (back, ahead) = (wall[max(0, step - reach)], wall[min(wall.size - 1, step + reach)])
  is_straighter(wall[step], (back, ahead), (stem, back))
    and is_straighter(wall[step], (back, ahead), (stem, ahead))
}

// One pair of arms makes a wider angle than the other, since the sine of the difference is
// positive.
spec fn is_straighter(center: Point, one: (Point, Point), other: (Point, Point)) -> Bool {
  center.cross(one.0, one.1).abs() * center.dot(other.0, other.1)
    > center.dot(one.0, one.1) * center.cross(other.0, other.1).abs()
}

proof fn straight_beats_square(center: Point, one: (Point, Point), other: (Point, Point)) {
  claim if is_nearly_straight(center, one.0, one.1) and is_nearly_square(center, other.0, other.1) {
    is_straighter(center, one, other)
  }

  compare_products(
    center.cross(one.0, one.1).abs(),
    center.dot(one.0, one.1),
    center.cross(other.0, other.1).abs(),
    center.dot(other.0, other.1),
  )
}

proof fn compare_products(sine: Int, cosine: Int, other_sine: Int, other_cosine: Int) {
  claim if 0 <= sine < -cosine and -other_sine < other_cosine < other_sine {
    sine * other_cosine > cosine * other_sine
  }
}
