import ./bowl { cool }
import ./samples { at, on_crack, square_dish }

test "a crack that ends on two others takes the shorter way" {
  var dish = square_dish()
  dish.add(on_crack(2, 7), List.filled_by(4, i => at(17, i + 6)), on_crack(0, 17))
  expect junctions_to_first(dish) == [0, 1, 2, 3, 1]
}

test "she starts on a crack of under a centimeter, several junctions from the first" {
  crackle = cool(:celadon, each(1..=4)).crackle
  start = starting_spot(crackle)
  expect crackle.cracks[start.rank].path.size <= 10
  expect start.point(crackle).place().length() < 250.0
  expect junctions_to_first(crackle)[start.rank] >= 5
}
