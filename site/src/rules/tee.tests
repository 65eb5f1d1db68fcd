import ./point { direction }
import ./samples { at }

// The arms point this many degrees from the wall's arm `back`, which is turned by `turn`.
fn fork(ahead: F64, stem: F64, turn: F64) -> Fork {
  arms = [0.0, ahead, stem].map(degrees => Point.near(direction((turn + degrees).to_radians())))
  Fork { center: at(0, 0), back: arms[0], ahead: arms[1], stem: arms[2] }
}

test "a wall may bend by 26 degrees at a T, and no more" {
  turn = each(0.0, 37.0, 200.0)
  expect [0.0, 132.0, 153.0, 154.0, 180.0, 206.0, 207.0, 228.0].filter(
    ahead => fork(ahead, 90.0, turn).is_tee()
  ) == [154.0, 180.0, 206.0]
}

test "a stem may be 44 degrees from square, on either side of its wall" {
  (turn, side) = (each(0.0, 37.0, 200.0), each(1.0, -1.0))
  expect [0.0, 44.0, 46.0, 90.0, 134.0, 136.0, 180.0].filter(
    stem => fork(180.0, side * stem, turn).is_tee()
  ) == [46.0, 90.0, 134.0]
}

test "a stem has to be nearly square to both arms of a bent wall" {
  expect not fork(195.0, each(55.0, 140.0), 0.0).is_tee()
}

test "an arm stops at its wall's tip" {
  wall = List.filled_by(7, x => at(x, 0))
  (step, back, ahead) = each((2, 0, 5), (4, 1, 6))
  expect Fork.on(wall, step, 3, at(9, 9))
    == Fork { center: at(step, 0), back: at(back, 0), ahead: at(ahead, 0), stem: at(9, 9) }
}
