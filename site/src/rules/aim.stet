// Which crack a tap was meant for.
import ./crackle { Crackle }
import ./fracture
import ./point { Point, Vector }
import ./thread { Kind, Spot }

// A tap near a junction could mean either crack. So her own crack, and those that she may cross
// to, count as nearer by this share of the reach.
const benefit_of_doubt = 0.2

// It's far too small to settle anything but a tie.
const tie_weight = 1.0e-6

// How a tap leans toward or away from one crack.
data Bias { is_likely: Bool, yields_in_tie: Bool }

// The spot that a tap on `place` means, within `reach` millimeters, to someone on the crack `held`.
pub fn spot_near(crackle: Crackle, held: Int, place: Vector, reach: F64, kind: Kind) -> Spot? {
  claim if result is some(spot) { spot.is_on(crackle) }

  match kind {
    :guided => spot_when_guided(crackle, held, place, reach)
    :by_eye => spot_by_eye(crackle, held, place, reach)
  }
}

// The very point of a junction belongs to the crack that runs through it.
fn spot_when_guided(crackle: Crackle, held: Int, place: Vector, reach: F64) -> Spot? {
  nearest = try nearest_spot(crackle, place, reach, rank => Bias {
    is_likely: rank == held or Kind.guided.crosses(crackle, held, rank),
    yields_in_tie: false,
  })

  through_line(crackle, nearest)
}

// Two cracks are equally near at their junction, and the older would win by coming first. So a tie
// goes to her own crack, or else to the step whose middle is nearer.
fn spot_by_eye(crackle: Crackle, held: Int, place: Vector, reach: F64) -> Spot? {
  nearest_spot(crackle, place, reach, rank => Bias {
    is_likely: rank == held or Kind.by_eye.crosses(crackle, held, rank),
    yields_in_tie: rank != held,
  })
}

fn nearest_spot(crackle: Crackle, place: Vector, reach: F64, bias_of: fn(Int) -> Bias) -> Spot? {
  claim if result is some(spot) { spot.is_on(crackle) }

  var nearest: Spot? = none, least = reach
  for rank, crack in crackle.cracks {
    length = F64(crack.path.size) * fracture.step_length
    if (crack.path[0].place() - place).length() > length + reach { continue }
    bias = bias_of(rank)
    head_start = if bias.is_likely { benefit_of_doubt * reach } else { 0.0 }
    for step in 1..crack.path.size {
      (from, to) = (crack.path[step - 1], crack.path[step])
      (distance, share) = approach(from, to, place)
      handicap = if bias.yields_in_tie { tie_break(from, to, place) } else { 0.0 }
      if distance - head_start + handicap < least {
        least = distance - head_start + handicap
        nearest = Spot { rank, step: if share < 0.5 { step - 1 } else { step } }
      }
    }
  }

  nearest
}

fn tie_break(from: Point, to: Point, place: Vector) -> F64 {
  tie_weight * (from.place().mix(to.place(), 0.5) - place).length()
}

// Moves a spot at the tip of a crack onto the crack that stopped it.
fn through_line(crackle: Crackle, spot: Spot) -> Spot {
  crack = crackle.cracks[spot.rank]
  if 0 < spot.step < crack.path.size - 1 { return spot }
  anchor = if spot.step == 0 { crack.start } else { crack.end }
  if anchor.wall is :crack(rank) { Spot { rank, step: anchor.step } } else { spot }
}

// How near a step comes to a place, and at what share of its length.
fn approach(from: Point, to: Point, place: Vector) -> (F64, F64) {
  run = to.place() - from.place()
  share = ((place - from.place()).dot(run) / run.length_squared()).clamp(0.0, 1.0)
  ((from.place() + run * share - place).length(), share)
}
