// All that she can do in a search. It's saved as a list of these, and worked out again from them.
import json { Json }
import ./crackle { Crackle }
import ./search { Search }
import ./thread { Kind, Spot }

// A search by eye begins with `go_by_eye`. Any other is guided, as all were before there was a
// choice.
pub type Move = choose(rank: Int, step: Int) | leap | take_hint | pick | step_back | go_by_eye
pub Move is Json

pub fn search_after(crackle: Crackle, start: Spot, moves: [Move]) -> Search {
  require start.is_on(crackle)
  claim result.thread.is_on(crackle)
  claim result.is_by_eye() == (moves.first() == :go_by_eye)

  kind: Kind = if moves.first() == :go_by_eye { :by_eye } else { :guided }
  var search = Search(start, kind)
  for move in moves {
    invariant search.thread.is_on(crackle) and search.thread.kind == kind
    invariant every thread in search.earlier { thread.is_on(crackle) }
    invariant if search.latest is :chose_apart(spot) { spot.is_on(crackle) }

    match move {
      :choose(rank, step) => {
        // What's saved may have been edited, or be from a version of the page with other bowls.
        spot = Spot { rank, step }
        if spot.is_on(crackle) { search.choose(crackle, spot) }
      }
      :leap => search.leap()
      :take_hint => search.take_hint()
      :step_back => search.step_back()
      :go_by_eye => {}
      :pick => break
    }
  }

  search
}
