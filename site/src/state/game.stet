// The viewer's search of the bowl that's on the table.
import ../rules/route
import ../rules/trail { Trail }
import ./kiln
import ./lens

// It's none until she takes the magnifier.
pub var search: Trail? = none

pub fn begin() {
  bowl = kiln.cooled else return
  start = route.starting_spot(bowl.crackle)
  @search = Trail(start)
  lens.drop_onto(start.point(bowl.crackle).place())
}
