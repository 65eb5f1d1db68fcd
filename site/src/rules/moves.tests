import ./samples { square_dish }

const start = Spot { rank: 3, step: 2 }

test "a move to a spot that the bowl doesn't have is passed over" {
  (rank, step) = each((4, 0), (-1, 0), (2, 11), (2, -1))
  search = search_after(square_dish(), start, [:choose(rank, step), :choose(2, 3)])
  expect search.thread.pin == Spot { rank: 2, step: 3 } and search.junction_count() == 1
}

test "nothing after her pick changes her search" (later: List<Move>) {
  made: List<Move> = [:choose(2, 3), :choose(0, 3)]
  expect search_after(square_dish(), start, made + [:pick] + later)
    == search_after(square_dish(), start, made)
}

// A generated Move would nearly always miss the dish, and these seldom do.
type Deed = tap(rank: u8, step: u8) | leap | take_hint | step_back

fn move_for(deed: Deed) -> Move {
  match deed {
    :tap(rank, step) => :choose(Int(rank % 4), Int(step % 11))
    :leap => :leap
    :take_hint => :take_hint
    :step_back => :step_back
  }
}

test "stepping back is as if she had stopped just before her last junction or leap" (
  deeds: List<Deed>,
  is_by_eye: Bool,
) {
  dish = square_dish()
  var made: List<Move> = if is_by_eye { [:go_by_eye] } else { [] }
  var stops = List<Int>()
  for move in deeds.map(move_for) {
    before = search_after(dish, start, made)
    made.push(move)
    after = search_after(dish, start, made)
    if move == :step_back {
      stop = stops.pop() else made.size - 1
      expect after.thread == search_after(dish, start, made[..stop]).thread
      expect after.misread == before.misread and after.hinted == before.hinted
    } else if after.thread.pin.rank != before.thread.pin.rank {
      stops.push(made.size - 1)
    }

    expect after.can_step_back() == (stops.size > 0)
  }
}
