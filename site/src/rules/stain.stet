// How cracks look. Tea has soaked into the bowl in patches, so the shade and the width of a line
// depend only on where it is. Nothing here is told how old a crack is.
import extra/perlin { Noise }
import ./point { Point }

// The width is in millimeters.
pub table Ink | color: Str | width: F64 {
  straw       | "#a98850"  | 0.085
  honey       | "#9c7741"  | 0.095
  amber       | "#8a6437"  | 0.105
  tea         | "#755231"  | 0.115
  walnut      | "#5f432d"  | 0.125
  umber       | "#4b382b"  | 0.135
  iron        | "#393029"  | 0.145
}

pub data Stain { seed: u64 }

// One step of a crack, as it's drawn.
pub data Mark { from: Point, to: Point, ink: Ink }

fn Stain.ink_at(self, point: Point) -> Ink {
  patches = Noise { grid_spacing: 110.0, seed: @seed, octaves: 4, gain: 0.75 }
  place = point.place()
  depth = 0.5 + 0.85 * patches.sample(place.x, place.y)
  Ink.all[(depth * F64(Ink.all.size)).to_int_clamped(0, Ink.all.size - 1)]
}

pub fn Stain.mark(self, path: [Point], step: Int) -> Mark {
  require 1 <= step < path.size
  claim result.from == path[step - 1] and result.to == path[step]

  Mark { from: path[step - 1], to: path[step], ink: @ink_at(path[step]) }
}

// Any two cracks would look the same at the same place, however long they were and however far
// they had come.
pub proof fn looks_hide_age(stain: Stain, one: [Point], i: Int, other: [Point], j: Int) {
  require 1 <= i < one.size and 1 <= j < other.size
  claim if one[i] == other[j] { stain.mark(one, i).ink == stain.mark(other, j).ink }
}
