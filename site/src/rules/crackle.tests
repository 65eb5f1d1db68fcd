import ./samples { at, on_crack, on_rim, square_dish, square_rim }

test "a crack's tips are the points of the walls that it joins" {
  expect square_dish().cracks[3].path == List.filled_by(6, y => at(15, y))
}

test "only the first crack may run from rim to rim" {
  dish = square_dish()
  expect dish.cracks.map(crack => crack.spans_bowl()) == [true, false, false, false]
  expect not dish.can_join(on_rim(65), on_rim(35))
  expect dish.can_join(on_rim(55), on_crack(0, 5))
}

test "a crack can't end on one that hasn't opened" {
  expect not square_dish().can_join(on_rim(55), on_crack(each(-1, 4), 3))
}

test "there's no room at a junction, beside one, or at a crack's tips" {
  dish = square_dish()
  steps = List.filled_by(13, i => i - 1)
  expect steps.filter(step => dish.has_room_at(on_crack(1, step))) == [2, 3, 7, 8]
}

test "a crack can't end at a sharp bend in an older one, or beside it" {
  // The first crack runs level as far as x = 12, and then turns down by 45 degrees.
  var dish = Crackle(square_rim())
  dish.add(on_rim(70), List.filled_by(19, i => at(i + 1, (i - 1).clamp(10, 14))), on_rim(34))
  for x in 8..=12 {
    down = List.filled_by(9, i => at(x, i + 1))
    expect (dish.plan(on_rim(x), down, on_crack(0, x)) is not none) == (x <= 10)
    expect (dish.plan(on_crack(0, x), down.reversed(), on_rim(x)) is not none) == (x <= 10)
  }
}

test "a crack can't meet its wall at a slant, even by way of one square step" {
  path = each(
    [at(4, 9), at(3, 8), at(3, 7), at(3, 3), at(3, 2), at(3, 1)],
    [at(3, 9), at(6, 8), at(3, 7), at(3, 3), at(3, 2), at(3, 1)],
    [at(3, 9), at(3, 8), at(7, 7), at(3, 3), at(3, 2), at(3, 1)],
  )

  dish = square_dish()
  expect dish.plan(on_crack(0, 3), path, on_rim(3)) is none
  expect dish.plan(on_rim(3), path.reversed(), on_crack(0, 3)) is none
  expect dish.plan(on_crack(0, 3), path.map(point => Point { ..point, x: 3000 }), on_rim(3))
    is not none
}
