// The squares that a bowl is tiled in. Each level has four for every one of the level before.
import vectors { vec2 }
import ../rules/bowl { Bowl }
import ../rules/point { Vector }
import ./drawing { Patch }
import ./shots { Shot }

pub const tile_pixels = 384.0

pub data Square { level: Int, column: Int, row: Int }

pub fn Square.parent(self) -> Square {
  Square { level: @level - 1, column: @column / 2, row: @row / 2 }
}

// The squares that a shot needs, from the middle outward.
pub fn squares_in(bowl: Bowl, shot: Shot) -> List<Square> {
  Shot { camera, frame, .. } = shot
  pixels_across =
    side_of(bowl, 0) * camera.pixels_per_millimeter(frame) * shot.density * shot.sharpness
  level = ((pixels_across / tile_pixels).log2() - 0.15).ceil().to_int_clamped(0, 12)
  low = square_at(bowl, level, camera.to_bowl(frame, vec2(0.0, 0.0)))
  high = square_at(bowl, level, camera.to_bowl(frame, vec2(frame.width, frame.height)))
  var squares = List<Square>()
  for column in low.column..=high.column {
    for row in low.row..=high.row { squares.push(Square { level, column, row }) }
  }

  middle = square_at(bowl, level, camera.center)
  squares.sorted_by(
    square => (square.column - middle.column).abs() + (square.row - middle.row).abs()
  )
}

// The one tile of level 0 has room for the bowl and its shadow.
pub fn side_of(bowl: Bowl, level: Int) -> F64 { 2.4 * bowl.ware.radius / F64(1 << level) }

fn square_at(bowl: Bowl, level: Int, place: Vector) -> Square {
  squares = place.map(edge => (edge + side_of(bowl, 1)) / side_of(bowl, level))
  last = (1 << level) - 1
  Square {
    level,
    column: squares.x.to_int_clamped(0, last),
    row: squares.y.to_int_clamped(0, last),
  }
}

pub fn patch_of(bowl: Bowl, square: Square) -> Patch {
  side = side_of(bowl, square.level)
  low = vec2(F64(square.column), F64(square.row)).map(count => count * side - side_of(bowl, 1))
  Patch { low, high: low + vec2(side, side) }
}
