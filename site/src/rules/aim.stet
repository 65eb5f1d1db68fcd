// Which crack a tap was meant for.
import ./crackle { Crackle }
import ./fracture
import ./point { Point, Vector }
import ./trail { Kind, Spot }

// A tap near a junction could mean either crack. So her own crack, and those that she may cross
// to, count as nearer by this share of the reach.
const benefit_of_doubt = 0.2

// It's far too small to settle anything but a tie.
const tie_weight = 1.0e-6

// The nearest spot to `place` that's within `reach` millimeters, for someone on the crack `held`.
pub fn spot_near(
  crackle: Crackle,
  held: Int,
  place: Vector,
  reach: F64,
  kind: Kind = :guided,
) -> Spot? {
  claim if result is some(spot) { spot.is_on(crackle) }

  var nearest: Spot? = none, least = reach
  for rank, crack in crackle.cracks {
    length = F64(crack.path.size) * fracture.step_length
    if (crack.path[0].place() - place).length() > length + reach { continue }
    is_likely = rank == held or kind.crosses(crackle, held, rank)
    head_start = if is_likely { benefit_of_doubt * reach } else { 0.0 }
    for step in 1..crack.path.size {
      (from, to) = (crack.path[step - 1], crack.path[step])
      (distance, share) = approach(from, to, place)
      handicap = if kind == :by_eye and rank != held { tie_break(from, to, place) } else { 0.0 }
      if distance - head_start + handicap < least {
        least = distance - head_start + handicap
        nearest = Spot { rank, step: if share < 0.5 { step - 1 } else { step } }
      }
    }
  }

  if kind == :by_eye { nearest } else { through_line(crackle, try nearest) }
}

// Two cracks are equally near at their junction, and the older would win by coming first. So by eye
// a tie goes to her own crack, or else to the step whose middle is nearer.
fn tie_break(from: Point, to: Point, place: Vector) -> F64 {
  tie_weight * (from.place().mix(to.place(), 0.5) - place).length()
}

// Guided, the very point of a junction belongs to the crack that runs through it.
fn through_line(crackle: Crackle, spot: Spot) -> Spot {
  crack = crackle.cracks[spot.rank]
  if 0 < spot.step < crack.path.size - 1 { return spot }
  anchor = if spot.step == 0 { crack.start } else { crack.end }
  if anchor.wall is :crack(rank) { Spot { rank, step: anchor.step } } else { spot }
}

// How near a step comes to a place, and at what share of its length.
fn approach(from: Point, to: Point, place: Vector) -> (F64, F64) {
  run = to.place() - from.place()
  share = ((place - from.place()).dot(run) / run.length_squared()).clamp(0.0, 1.0)
  ((from.place() + run * share - place).length(), share)
}
