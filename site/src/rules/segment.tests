import ./samples { at }

const slope = Segment { from: at(0, 0), to: at(4, 4) }

fn is_clear(path: [Point]) -> Bool {
  every step in 1..path.size { step_keeps_off(path, step, slope) }
}

test "a path may pass near a wall, or end on one of its points" {
  path = each(
    [at(1, 0), at(4, 3), at(6, 3)],
    [at(3, 6), at(6, 3), at(9, 3)],
    [at(5, 5), at(6, 6), at(7, 7)],
    [at(4, 4), at(5, 3), at(6, 2)],
    [at(0, 0), at(4, 0), at(4, 4)],
  )

  expect is_clear(path) and is_clear(path.reversed())
}

test "a path may not cross a wall, pass through its point, graze it or run along it" {
  path = each(
    [at(0, 3), at(3, 0), at(6, 0)],
    [at(3, 5), at(4, 4), at(5, 3)],
    [at(1, 3), at(2, 2), at(2, 4)],
    [at(4, 4), at(3, 3), at(5, 0)],
    [at(-1, -1), at(5, 5), at(9, 5)],
  )

  expect not is_clear(path) and not is_clear(path.reversed())
}
