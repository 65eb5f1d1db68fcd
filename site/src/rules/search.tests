import ./samples { square_dish }

test "a crack that's misread twice, or asked about twice, counts once" {
  var search = Search(Spot { rank: 2, step: 2 }, :guided)
  for step in 1..=2 {
    search.choose(square_dish(), Spot { rank: 3, step })
    search.take_hint()
  }

  expect (search.misread.size, search.hinted.size, search.junction_count()) == (1, 1, 0)
}

test "choosing the same spot of an older crack twice is one step" {
  var search = Search(Spot { rank: 2, step: 2 }, :guided)
  for _ in 0..2 { search.choose(square_dish(), Spot { rank: 1, step: 7 }) }
  expect search.latest == :went_older(Spot { rank: 1, step: 5 }) and search.junction_count() == 1
}

test "she's told of the rim only at a tip that's on it" {
  (rank, at_rim, at_crack) = each((1, 1, 9), (2, 9, 1))
  var search = Search(Spot { rank, step: 5 }, :guided)
  search.choose(square_dish(), Spot { rank, step: at_rim })
  expect search.latest == :reached_rim
  search.choose(square_dish(), Spot { rank, step: at_crack })
  expect search.latest == :went_along
}

test "on a short crack, the end that stops at another crack isn't said to meet the rim" {
  var search = Search(Spot { rank: 3, step: 2 }, :guided)
  search.choose(square_dish(), Spot { rank: 3, step: 1 })
  expect search.latest == :reached_rim
  search.choose(square_dish(), Spot { rank: 3, step: 3 })
  expect search.latest == :went_along
}

test "a leap starts a new thread, but only on a crack that's apart" {
  var search = Search(Spot { rank: 3, step: 2 }, :guided)
  search.choose(square_dish(), Spot { rank: 2, step: 3 })
  search.leap()
  expect search.junction_count() == 1
  search.choose(square_dish(), Spot { rank: 0, step: 3 })
  search.leap()
  expect search.thread == Thread(Spot { rank: 0, step: 3 }, :guided) and search.misread.is_empty()
}

test "a step back gives her the pin and thread that she had after going along her crack" {
  var search = Search(Spot { rank: 2, step: 4 }, :guided)
  for step in [9, 7] { search.choose(square_dish(), Spot { rank: 2, step }) }
  for step in [8, 2] { search.choose(square_dish(), Spot { rank: 1, step }) }
  search.step_back()
  expect search.thread.pin == Spot { rank: 2, step: 7 } and not search.can_step_back()
  expect search.thread.legs.map(leg => (leg.rank, leg.from, leg.to)) == [(2, 4, 9)]
}

test "by eye, a younger crack is the same news as an older one, even if it's chosen twice" {
  var search = Search(Spot { rank: 2, step: 2 }, :by_eye)
  spot = Spot { rank: each(1, 3), step: 1 }
  for _ in 0..2 { search.choose(square_dish(), spot) }
  expect search.latest == :crossed and search.thread.pin == spot and search.junction_count() == 1
}

test "by eye, she's told nothing of the rim and gets no hint, even on a new thread" {
  var search = Search(Spot { rank: 3, step: 2 }, :by_eye)
  search.choose(square_dish(), Spot { rank: 1, step: 5 })
  search.leap()
  search.choose(square_dish(), Spot { rank: 1, step: 1 })
  search.take_hint()
  expect search.latest == :went_along and search.hinted.is_empty()
}
