import ./samples { square_dish }

fn spot_at(rank: Int, step: Int) -> Spot { Spot { rank, step } }

test "the thread runs through each junction to the older crack" {
  dish = square_dish()
  var thread = Thread(spot_at(3, 2), :guided)
  expect thread.follow(dish, spot_at(2, 8)) == :older(spot_at(2, 5))
  expect thread.follow(dish, spot_at(1, 3)) == :older(spot_at(1, 5))
  expect thread.follow(dish, spot_at(0, 4)) == :older(spot_at(0, 10))
  expect thread.legs.map(leg => (leg.rank, leg.from, leg.to))
    == [(3, 2, 5), (2, 0, 5), (1, 5, 10), (0, 4, 10)]
}

test "along one crack, the thread covers all that she has visited" {
  var thread = Thread(spot_at(0, 10), :guided)
  for step in [15, 3, 7] {
    expect thread.follow(square_dish(), spot_at(0, step)) == :same
  }

  expect thread.legs == [Leg { rank: 0, from: 3, to: 15 }] and thread.pin == spot_at(0, 7)
}

test "a younger crack, or one that hers doesn't meet, leaves her where she was" {
  var thread = Thread(spot_at(2, 2), :guided)
  expect thread.follow(square_dish(), spot_at(3, 1)) == :younger(spot_at(2, 5))
  expect thread.follow(square_dish(), spot_at(0, 1)) == :apart
  expect thread == Thread(spot_at(2, 2), :guided)
}

test "by eye, the thread runs through a junction either way, and may come back to a crack" {
  dish = square_dish()
  var thread = Thread(spot_at(2, 2), :by_eye)
  for spot in [spot_at(3, 1), spot_at(2, 8), spot_at(0, 1), spot_at(1, 3)] {
    _ = thread.follow(dish, spot)
  }

  expect thread.legs.map(leg => (leg.rank, leg.from, leg.to))
    == [(2, 2, 5), (3, 5, 5), (2, 0, 5), (1, 3, 5)]
  expect thread.misreadings() == [Junction { from: 2, to: 3 }]
}

test "a junction's T has the older crack running through, whichever way she crossed it" {
  junction = each(Junction { from: 2, to: 3 }, Junction { from: 3, to: 2 })
  expect junction.tee(square_dish(), 3)
    == (Leg { rank: 2, from: 2, to: 8 }, Leg { rank: 3, from: 2, to: 5 })
}
