import ./samples { at, on_crack, on_rim, square_dish }

test "a crack's tips are the points of the walls that it joins" {
  expect square_dish().cracks[3].path == List.filled_by(6, y => at(15, y))
}

test "only the first crack may run from rim to rim" {
  dish = square_dish()
  expect dish.cracks.map(crack => crack.spans_bowl()) == [true, false, false, false]
  expect not dish.can_join(on_rim(65), on_rim(35))
  expect dish.can_join(on_rim(55), on_crack(0, 5))
}

test "a crack can't end on one that hasn't opened" {
  expect not square_dish().can_join(on_rim(55), on_crack(each(-1, 4), 3))
}

test "there's no room at a junction, beside one, or at a crack's tips" {
  dish = square_dish()
  steps = List.filled_by(13, i => i - 1)
  expect steps.filter(step => dish.has_room_at(on_crack(1, step))) == [2, 3, 7, 8]
}
