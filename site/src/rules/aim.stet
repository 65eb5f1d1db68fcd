// Which crack a tap was meant for.
import ./crackle { Crackle }
import ./fracture
import ./point { Point, Vector }
import ./trail { Spot }

// A tap near a junction could mean either crack. So her own crack, and those that it ends on,
// count as nearer by this share of the reach.
const benefit_of_doubt = 0.2

// The nearest spot to `place` that's within `reach` millimeters, for someone on the crack `held`.
pub fn spot_near(crackle: Crackle, held: Int, place: Vector, reach: F64) -> Spot? {
  claim if result is some(spot) { spot.is_on(crackle) }

  var nearest: Spot? = none, least = reach
  for rank, crack in crackle.cracks {
    length = F64(crack.path.size) * fracture.step_length
    if (crack.path[0].place() - place).length() > length + reach { continue }
    is_likely = rank == held or crackle.cracks[held].ends_on(:crack(rank))
    head_start = if is_likely { benefit_of_doubt * reach } else { 0.0 }
    for step in 1..crack.path.size {
      (distance, share) = approach(crack.path[step - 1], crack.path[step], place)
      if distance - head_start < least {
        least = distance - head_start
        nearest = Spot { rank, step: if share < 0.5 { step - 1 } else { step } }
      }
    }
  }

  through_line(crackle, try nearest)
}

// The very point of a junction belongs to the crack that runs through it.
fn through_line(crackle: Crackle, spot: Spot) -> Spot {
  crack = crackle.cracks[spot.rank]
  if 0 < spot.step < crack.path.size - 1 { return spot }
  anchor = if spot.step == 0 { crack.start } else { crack.end }
  if anchor.wall is :crack(rank) { Spot { rank, step: anchor.step } } else { spot }
}

// How near a step comes to a place, and at what share of its length.
fn approach(from: Point, to: Point, place: Vector) -> (F64, F64) {
  run = to.place() - from.place()
  share = ((place - from.place()).dot(run) / run.length_squared()).clamp(0.0, 1.0)
  ((from.place() + run * share - place).length(), share)
}
