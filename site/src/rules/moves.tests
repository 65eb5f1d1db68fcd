import ./samples { square_dish }

const start = Spot { rank: 3, step: 2 }

test "a move to a spot that the bowl doesn't have is passed over" {
  (rank, step) = each((4, 0), (-1, 0), (2, 11), (2, -1))
  hunt = hunt_after(square_dish(), start, [:choose(rank, step), :choose(2, 3)])
  expect hunt.trail.pin == Spot { rank: 2, step: 3 } and hunt.junction_count() == 1
}

test "nothing after her pick changes her search" (later: List<Move>) {
  made: List<Move> = [:choose(2, 3), :choose(0, 3)]
  expect hunt_after(square_dish(), start, made + [:pick] + later)
    == hunt_after(square_dish(), start, made)
}
