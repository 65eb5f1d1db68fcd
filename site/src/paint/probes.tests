// Helpers for finding places where the canvas shows just one crack.
import ../rules/crackle { Crackle }
import ../rules/point { Vector }

// Whether no crack but the one of this rank, and no part of the rim, is within so many millimeters.
pub fn is_alone(crackle: Crackle, rank: Int, place: Vector, room: F64) -> Bool {
  if place.length() + room > crackle.rim[0].place().length() { return false }
  for other, crack in crackle.cracks {
    is_far = (crack.path[0].place() - place).length() > F64(crack.path.size) + room
    if other != rank and not is_far and is_near(crackle, other, place, room) { return false }
  }

  true
}

pub fn is_near(crackle: Crackle, rank: Int, place: Vector, room: F64) -> Bool {
  crackle.cracks[rank].path.any(point => (point.place() - place).length() < room)
}
