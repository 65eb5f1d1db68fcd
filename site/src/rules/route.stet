// The way back to the first crack, and where to start looking for it.
import ./crackle { Crack, Crackle, Wall }
import ./thread { Leg, Spot, Thread, ends_on, meeting_spot }

// For each crack, the fewest junctions that lead from it to the first.
pub fn junctions_to_first(crackle: Crackle) -> List<Int> {
  spec cracks = crackle.cracks
  claim result.size == cracks.size

  // She can never be stranded: every crack but the first ends on one that's a junction nearer.
  claim every rank, count in result { count >= 0 and (count == 0) == (rank == 0) }
  claim every rank in 1..cracks.size { is_one_further(cracks[rank], result[rank], result) }

  var counts = List<Int>()
  for rank, crack in crackle.cracks {
    counts.push(match (crack.start.wall, crack.end.wall) {
      (:rim, :rim) => 0
      (:crack(older), :rim) | (:rim, :crack(older)) => counts[older] + 1
      (:crack(one), :crack(other)) => min(counts[one], counts[other]) + 1
    })
  }

  counts
}

// Whether `count` is one more than the least count of the cracks that this one ends on.
spec fn is_one_further(crack: Crack, count: Int, counts: [Int]) -> Bool {
  (any older in 0..counts.size { crack.ends_on(:crack(older)) and counts[older] == count - 1 })
    and every older in 0..counts.size {
      if crack.ends_on(:crack(older)) { counts[older] >= count - 1 }
    }
}

// The way from her pick to the first crack that has the fewest junctions.
pub fn way_back(crackle: Crackle, pick: Spot) -> List<Leg> {
  require pick.is_on(crackle)

  // It's a real way: from her pick to the first crack, each crack ends on the next.
  spec legs = result
  claim legs.size > 0 and legs[0].rank == pick.rank and legs[legs.size - 1].rank == 0
  claim every i in 1..legs.size { ends_on(crackle, legs[i - 1].rank, legs[i].rank) }

  // With `none_is_shorter`, this says that no way has fewer junctions.
  spec fewest = junctions_to_first(crackle)
  claim legs.size - 1 == fewest[pick.rank]

  // Where a crack's other end is as near, that's on a younger crack.
  claim every i in 1..legs.size {
    every other in 0..legs[i].rank {
      if ends_on(crackle, legs[i - 1].rank, other) { fewest[other] > fewest[legs[i].rank] }
    }
  }

  // It runs where the thread of a flawless search from there would.
  counts = junctions_to_first(crackle)
  var flawless = Thread(pick, :guided)
  while flawless.pin.rank != 0 {
    invariant flawless.legs.size - 1 + counts[flawless.pin.rank] == counts[pick.rank]

    crack = crackle.cracks[flawless.pin.rank]
    meeting = meeting_spot(crack, nearer_end(crack, counts)) else panic("it ends on that crack")
    _ = flawless.follow(crackle, meeting)
  }

  flawless.legs
}

// Any list of cracks that leads to the first, each ending on the next, is at least as long.
pub proof fn none_is_shorter(crackle: Crackle, ranks: [Int]) {
  require ranks.size > 0 and ranks[ranks.size - 1] == 0 and crackle.cracks.size > 0
  require every i in 1..ranks.size { ends_on(crackle, ranks[i - 1], ranks[i]) }
  claim junctions_to_first(crackle)[ranks[0]] <= ranks.size - 1

  if ranks.size > 1 { none_is_shorter(crackle, ranks[1..]) }
}

// Of the cracks that this one ends on, the one that's nearer the first, or in a tie the older.
fn nearer_end(crack: Crack, counts: [Int]) -> Int {
  match (crack.start.wall, crack.end.wall) {
    (:rim, :rim) => panic("only the first crack meets the rim at both ends")
    (:crack(older), :rim) | (:rim, :crack(older)) => older
    (:crack(one), :crack(other)) if counts[one] == counts[other] => min(one, other)
    (:crack(one), :crack(other)) => if counts[one] < counts[other] { one } else { other }
  }
}

// The middle of one of the finest cracks: of the shortest tenth, the one with the longest way back.
// It's well inside the rim, so that the magnifier is full of glaze.
pub fn starting_spot(crackle: Crackle) -> Spot {
  cracks = crackle.cracks
  counts = junctions_to_first(crackle)
  by_length = List.filled_by(cracks.size, rank => rank).sorted_by(rank => cracks[rank].path.size)
  finest = by_length[..cracks.size.ceil_div(10)]
  inland = 0.8 * crackle.rim[0].place().length()
  chosen = finest.max_by(rank => (cracks[rank].path[0].place().length() < inland, counts[rank]))
    else panic("a cooled bowl has cracks")
  Spot { rank: chosen, step: cracks[chosen].path.size / 2 }
}
