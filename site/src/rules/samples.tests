// A square dish that's small enough to work out by hand. Its cracks have these ranks:
//
//     (0,0) +---------+---------+ (20,0)
//           |         |    3    |
//           |         1--2-+----+ y = 5
//           |         |         |
//           +----0----+---------+ y = 10
//           |                   |
//    (0,20) +-------------------+ (20,20)
import ./crackle { Anchor, Crackle }
import ./point { Point }

pub fn at(x: Int, y: Int) -> Point { Point { x: i32(x * 1000), y: i32(y * 1000) } }

pub fn on_rim(step: Int) -> Anchor { Anchor { wall: :rim, step } }

pub fn on_crack(rank: Int, step: Int) -> Anchor { Anchor { wall: :crack(rank), step } }

// It goes clockwise from the top left corner, with a point every millimeter.
pub fn square_rim() -> List<Point> {
  List.filled_by(20, i => at(i, 0))
    + List.filled_by(20, i => at(20, i))
    + List.filled_by(20, i => at(20 - i, 20))
    + List.filled_by(20, i => at(0, 20 - i))
}

pub fn square_dish() -> Crackle {
  var dish = Crackle(square_rim())
  dish.add(on_rim(70), List.filled_by(19, i => at(i + 1, 10)), on_rim(30))
  dish.add(on_rim(10), List.filled_by(9, i => at(10, i + 1)), on_crack(0, 10))
  dish.add(on_crack(1, 5), List.filled_by(9, i => at(i + 11, 5)), on_rim(25))
  dish.add(on_rim(15), List.filled_by(4, i => at(15, i + 1)), on_crack(2, 5))
  dish
}
