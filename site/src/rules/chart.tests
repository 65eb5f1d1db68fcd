// They're on a coarse lattice round the origin, so that they often touch, or lie on a square's
// edge.
type Notch = i8 where -6 <= it <= 6

fn lattice_path(notches: [(Notch, Notch)]) -> List<Point> {
  notches.map(((x, y)) => Point { x: i32(x) * 2048, y: i32(y) * 2048 })
}

// The proof would still hold if a chart refused every path.
test "a chart agrees with a look at every wall" (
  wall: List<(Notch, Notch)>,
  own: List<(Notch, Notch)>,
) {
  (corners, path) = (lattice_path(wall), lattice_path(own))
  walls = List.filled_by(corners.size, step => Segment.of_loop(corners, step))
  var filed = Chart()
  for line in walls { filed.add(line) }
  expect filed.is_clear(path)
    == every step in 1..path.size { walls.all(line => step_keeps_off(path, step, line)) }
}
