import ./samples { square_dish }

test "a crack that's misread twice, or asked about twice, counts once" {
  var hunt = Hunt(Spot { rank: 2, step: 2 }, :guided)
  for step in 1..=2 {
    hunt.choose(square_dish(), Spot { rank: 3, step })
    hunt.take_hint()
  }

  expect (hunt.misread.size, hunt.hinted.size, hunt.junction_count()) == (1, 1, 0)
}

test "choosing the same spot of an older crack twice is one step" {
  var hunt = Hunt(Spot { rank: 2, step: 2 }, :guided)
  for _ in 0..2 { hunt.choose(square_dish(), Spot { rank: 1, step: 7 }) }
  expect hunt.latest == :went_older(Spot { rank: 1, step: 5 }) and hunt.junction_count() == 1
}

test "she's told of the rim only at a tip that's on it" {
  (rank, at_rim, at_crack) = each((1, 1, 9), (2, 9, 1))
  var hunt = Hunt(Spot { rank, step: 5 }, :guided)
  hunt.choose(square_dish(), Spot { rank, step: at_rim })
  expect hunt.latest == :reached_rim
  hunt.choose(square_dish(), Spot { rank, step: at_crack })
  expect hunt.latest == :went_along
}

test "on a short crack, the end that stops at another crack isn't said to meet the rim" {
  var hunt = Hunt(Spot { rank: 3, step: 2 }, :guided)
  hunt.choose(square_dish(), Spot { rank: 3, step: 1 })
  expect hunt.latest == :reached_rim
  hunt.choose(square_dish(), Spot { rank: 3, step: 3 })
  expect hunt.latest == :went_along
}

test "a leap starts a new thread, but only on a crack that's apart" {
  var hunt = Hunt(Spot { rank: 3, step: 2 }, :guided)
  hunt.choose(square_dish(), Spot { rank: 2, step: 3 })
  hunt.leap()
  expect hunt.junction_count() == 1
  hunt.choose(square_dish(), Spot { rank: 0, step: 3 })
  hunt.leap()
  expect hunt.trail == Trail(Spot { rank: 0, step: 3 }, :guided) and hunt.misread.is_empty()
}

test "a step back gives her the pin and thread that she had after going along her crack" {
  var hunt = Hunt(Spot { rank: 2, step: 4 }, :guided)
  for step in [9, 7] { hunt.choose(square_dish(), Spot { rank: 2, step }) }
  for step in [8, 2] { hunt.choose(square_dish(), Spot { rank: 1, step }) }
  hunt.step_back()
  expect hunt.trail.pin == Spot { rank: 2, step: 7 } and not hunt.can_step_back()
  expect hunt.trail.legs.map(leg => (leg.rank, leg.from, leg.to)) == [(2, 4, 9)]
}

test "by eye, a younger crack is the same news as an older one, even if it's chosen twice" {
  var hunt = Hunt(Spot { rank: 2, step: 2 }, :by_eye)
  spot = Spot { rank: each(1, 3), step: 1 }
  for _ in 0..2 { hunt.choose(square_dish(), spot) }
  expect hunt.latest == :crossed and hunt.trail.pin == spot and hunt.junction_count() == 1
}

test "by eye, she's told nothing of the rim and gets no hint, even on a new thread" {
  var hunt = Hunt(Spot { rank: 3, step: 2 }, :by_eye)
  hunt.choose(square_dish(), Spot { rank: 1, step: 5 })
  hunt.leap()
  hunt.choose(square_dish(), Spot { rank: 1, step: 1 })
  hunt.take_hint()
  expect hunt.latest == :went_along and hunt.hinted.is_empty()
}
