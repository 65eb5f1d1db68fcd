import vectors { vec2 }
import extra/perlin { Noise }
import ./cell { places, shape_of }
import ./point { Vector }
import ./samples { at, square_rim }

const even_tension = Tension { noise: Noise { grid_spacing: 30.0 }, unevenness: 1.0 }

// The square dish, cut from its top to its bottom at this x.
fn cut_down(x: Int, tension: Tension) -> Glaze {
  var glaze = Glaze(square_rim(), tension)
  glaze.open(Cut { from: x, between: List.filled_by(19, i => at(x, i + 1)), to: 60 - x })
  glaze
}

// The middle of that cell.
fn next_to_crack(glaze: Glaze) -> Vector { shape_of(places(glaze.most_stressed().outline)).middle }

test "under even tension, the larger cell cracks next" {
  glaze = cut_down(6, even_tension)
  expect glaze.cells.unordered().map(piece => piece.stress).sorted() == [120_000, 280_000]
  expect next_to_crack(glaze) == vec2(13.0, 10.0)
  expect next_to_crack(cut_down(16, even_tension)) == vec2(8.0, 10.0)
}

test "of two equal cells, the one that's pulled harder cracks next" {
  noise = Noise { grid_spacing: 30.0, seed: u64(each(1..9)) }
  tension = Tension { noise, unevenness: 2.0 }
  x = if noise.sample(5.0, 10.0) > noise.sample(15.0, 10.0) { 5.0 } else { 15.0 }
  expect next_to_crack(cut_down(10, tension)) == vec2(x, 10.0)
}

test "a tie leaves one of the two to crack next" {
  expect cut_down(10, even_tension).most_stressed().stress == 200_000
}

test "a cut to a corner that the cell doesn't have is refused" {
  expect not Glaze(square_rim(), even_tension).allows(Cut { from: 5, between: [], to: 80 })
}

// From the crack at x = 6 to the right side, but by way of one point that may be astray.
fn cut_across(glaze: Glaze, by_way_of: Point) -> Cut {
  outline = glaze.most_stressed().outline.map(corner => corner.point)
  Cut {
    from: outline.find(at(20, 10)) else panic("the cell reaches the right side"),
    between: [at(19, 10), at(18, 10), at(17, 10), by_way_of, at(9, 10), at(8, 10), at(7, 10)],
    to: outline.find(at(6, 10)) else panic("the cell reaches the crack"),
  }
}

test "a cut that crosses or touches a crack or the rim is refused" {
  glaze = cut_down(6, even_tension)
  expect [at(7, 4), at(6, 4), at(5, 4), at(13, 19), at(13, 20), at(13, 21)].filter(
    point => glaze.allows(cut_across(glaze, point))
  ) == [at(7, 4), at(13, 19)]
}

test "a cut that goes round the outside of its cell is refused" {
  down = each(1, -1)
  arch = [(5, 1), (5, 2), (5, 3), (9, 3), (9, 2), (9, 1)].map(((x, y)) => at(x, y * down))
  expect Glaze(square_rim(), even_tension).allows(Cut { from: 5, between: arch, to: 9 })
    == (down == 1)
}
