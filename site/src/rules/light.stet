// The stretch of the ringed crack that's lit, so that she can see which one she's about to choose.
import ./crackle { Anchor, Crackle }
import ./point { Point, Vector }
import ./thread { Kind, Spot }

// How many pixels of its crack are lit to each side of the ring.
const reach_in_pixels = 50.0

// The light spreads from the ring along its crack, but never past the steps `from` and `to`.
pub data Light { ring: Spot, from: Int, to: Int }

// `pointed` is the place on the bowl that's under her pointer, or in the middle of the lens.
pub fn Light.around(crackle: Crackle, ring: Spot, pointed: Vector, kind: Kind) -> Light {
  require ring.is_on(crackle)

  // There's always something to light, and it's part of the ringed crack, at the ring.
  spec size = crackle.cracks[ring.rank].path.size
  claim result.ring == ring
  claim 0 <= result.from <= ring.step <= result.to < size and result.from < result.to
  claim if kind == :guided { result.from == 0 and result.to == size - 1 }

  // By eye, it never runs through a point where another crack stops.
  claim if kind == :by_eye {
    every stem in crackle.cracks {
      not result.runs_through(stem.start) and not result.runs_through(stem.end)
    }
  }

  path = crackle.cracks[ring.rank].path
  last = path.size - 1
  if kind == :guided { return Light { ring, from: 0, to: last } }

  // A light that ran through a T would tell her which crack is the older. So by eye it stops at
  // every junction, and all three arms of a T are lit alike.
  var from = max(0, ring.step - 1), to = min(last, ring.step + 1)
  while from > 0 and not is_junction(crackle, ring.rank, from) { from -= 1 }
  while to < last and not is_junction(crackle, ring.rank, to) { to += 1 }
  if 0 < ring.step < last and is_junction(crackle, ring.rank, ring.step) {
    if points_onward(path, ring.step, pointed) { from = ring.step } else { to = ring.step }
  }

  Light { ring, from, to }
}

spec fn Light.runs_through(self, anchor: Anchor) -> Bool {
  anchor.wall == :crack(@ring.rank) and @from < anchor.step < @to
}

fn is_junction(crackle: Crackle, rank: Int, step: Int) -> Bool {
  crackle.has_junction(Anchor { wall: :crack(rank), step })
}

// Whether she's pointing nearer to the step after this point of a path than to the one before.
fn points_onward(path: [Point], step: Int, pointed: Vector) -> Bool {
  here = path[step].place()
  back = (path[step - 1].place() - here).normalize_or_zero()
  onward = (path[step + 1].place() - here).normalize_or_zero()
  (pointed - here).dot(onward) > (pointed - here).dot(back)
}

// The places that the light runs through, from one of its ends to the other.
pub fn Light.line(self, crackle: Crackle, pixels_per_millimeter: F64) -> List<Vector> {
  path = crackle.cracks[@ring.rank].path
  reach = reach_in_pixels / pixels_per_millimeter
  back = cut_short(path[@from..=@ring.step].reversed(), reach)
  onward = cut_short(path[@ring.step..=@to], reach)
  back.reversed() + onward[1..]
}

// The start of a path, up to so many millimeters along it.
fn cut_short(path: [Point], length: F64) -> List<Vector> {
  var places: List<Vector> = [path[0].place()], left = length
  for step in 1..path.size {
    (from, to) = (path[step - 1].place(), path[step].place())
    run = (to - from).length()
    if run >= left {
      places.push(from.mix(to, left / run))
      break
    }

    places.push(to)
    left -= run
  }

  places
}
