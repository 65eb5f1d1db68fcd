import ./bowl { cool }
import ./samples { at, on_crack, square_dish }

test "a crack that ends on two others takes the shorter way" {
  var dish = square_dish()
  dish.add(on_crack(2, 7), List.filled_by(4, i => at(17, i + 6)), on_crack(0, 17))
  expect junctions_to_first(dish) == [0, 1, 2, 3, 1]
}

test "she starts on a crack of under a centimeter, several junctions from the first" {
  crackle = cool(:celadon, each(1..=4)).crackle
  start = starting_spot(crackle)
  expect crackle.cracks[start.rank].path.size <= 10
  expect start.point(crackle).place().length() < 250.0
  expect junctions_to_first(crackle)[start.rank] >= 5
}

fn numbers_back(crackle: Crackle, number: Int) -> List<Int> {
  way_back(crackle, Spot { rank: number - 1, step: 1 }).map(leg => leg.rank + 1)
}

test "the way back is the shortest, and where both ends are as near it takes the older crack" {
  crackle = cool(:celadon, 4242).crackle
  expect numbers_back(crackle, 521) == [521, 142, 29, 5, 3, 2, 1]
  expect numbers_back(crackle, 1717) == [1717, 1494, 76, 18, 3, 2, 1]
  expect numbers_back(crackle, 1) == [1]
}

// A slow model: every way there is from this crack to the first.
fn all_ways(crackle: Crackle, rank: Int) -> List<List<Int>> {
  if rank == 0 { return [[0]] }
  var ways = List<List<Int>>()
  for anchor in [crackle.cracks[rank].start, crackle.cracks[rank].end] {
    :crack(older) = anchor.wall else continue
    for way in all_ways(crackle, older) { ways.push([rank] + way) }
  }

  ways
}

test "of all the ways from a crack, the way back is the shortest, and then the oldest" {
  set_time_limit(120s)
  crackle = cool(:celadon, each(1, 4242)).crackle
  for rank in 0..crackle.cracks.size by 23 {
    way = way_back(crackle, Spot { rank, step: 1 })
    best = all_ways(crackle, rank).min_by(ranks => (ranks.size, ranks[..]))
    expect best == way.map(leg => leg.rank)

    // Its line is unbroken, from her pin on.
    var reached = crackle.cracks[rank].path[1]
    for leg in way {
      points = leg.points(crackle)
      (one, other) = (points[0], points[points.size - 1])
      expect reached == one or reached == other
      reached = if reached == one { other } else { one }
    }
  }
}
