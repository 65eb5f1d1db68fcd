import ./bowl { cool }
import ./crackle { Crack }

fn mean_width(stain: Stain, cracks: [Crack]) -> F64 {
  var widths = List<F64>()
  for crack in cracks {
    for step in 1..crack.path.size { widths.push(stain.mark(crack.path, step).ink.width) }
  }

  widths.sum() / F64(widths.size)
}

// The proof would still hold if old cracks tended to lie in the dark patches.
test "over many bowls, the oldest cracks are no heavier or lighter than the youngest" {
  set_time_limit(120s)
  var difference = 0.0
  for number in 1..=12 {
    cracks = cool(:celadon, number).crackle.cracks
    stain = Stain { seed: u64(number) }
    difference += (mean_width(stain, cracks[..7]) - mean_width(stain, cracks[2000..])) / 12.0
  }

  // That's a fifth of the difference between one ink and the next.
  expect difference.abs() < 0.002
}
