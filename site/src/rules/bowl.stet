// A bowl, cooled from a number. The same number always gives the same bowl.
import math { tau }
import random
import extra/perlin { Noise }
import ./cell { Tension, places }
import ./crackle { Crackle }
import ./fracture
import ./glaze { Glaze }
import ./point { Point, Vector, direction }

// The replay shows which cell broke for this many of the first cracks.
const cells_remembered = 40

// The radius is in millimeters.
pub table Ware | title: Str     | cell_count: Int | radius: F64 {
  celadon      | "Celadon bowl" | 3_000           | 300.0
  ivory        | "Ivory basin"  | 7_000           | 450.0
  sky          | "Sky charger"  | 15_000          | 660.0
}

pub data Bowl {
  ware: Ware,
  number: Int,
  crackle: Crackle,
  tension: Tension,
  // The outline of the cell that each of the first cracks opened in.
  first_cells: List<List<Vector>>,
}

pub fn cool(ware: Ware, number: Int) -> Bowl {
  claim result.crackle.cracks.size + 1 == ware.cell_count

  var rng = random.stream(number, Int(ware))

  // A cell that can't be cracked mustn't be passed over, so that bowl is fired again.
  loop {
    if try_cooling(ware, number, edit rng) is some(bowl) { return bowl }
  }
}

fn try_cooling(ware: Ware, number: Int, edit rng: random.Rng) -> Bowl? {
  claim if result is some(bowl) { bowl.crackle.cracks.size + 1 == ware.cell_count }

  noise = Noise { grid_spacing: ware.radius, seed: rng.next() }
  tension = Tension { noise, unevenness: 1.8 }
  var cooling = Glaze(circle(ware.radius), tension)
  var first_cells = List<List<Vector>>()
  for rank in 0..ware.cell_count - 1 {
    if rank < cells_remembered { first_cells.push(places(cooling.most_stressed().outline)) }
    cut = try fracture.find_cut(cooling, edit rng)
    cooling.open(cut)
  }

  Bowl { ware, number, crackle: cooling.crackle, tension, first_cells }
}

fn circle(radius: F64) -> List<Point> {
  steps = (tau * radius / fracture.step_length).ceil().to_int_clamped()
  List.filled_by(steps, step => Point.near(direction(tau * F64(step) / F64(steps)) * radius))
}
