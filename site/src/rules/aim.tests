import vectors { vec2 }
import ./bowl { cool }
import ./crackle { Crack }
import ./samples { square_dish }

test "a tap finds the nearest crack, or none in the middle of a cell" {
  expect spot_near(square_dish(), 3, vec2(4.2, 10.8), 1.0, :guided) == Spot { rank: 0, step: 4 }
  expect spot_near(square_dish(), 3, vec2(4.6, 10.0), 0.1, :guided) == Spot { rank: 0, step: 5 }
  expect spot_near(square_dish(), 3, vec2(4.2, 11.1), 1.0, :guided) is none
}

test "a doubtful tap isn't taken for a younger crack, but a clear one is" {
  expect spot_near(square_dish(), 2, vec2(15.0, 4.7), 2.0, :guided) == Spot { rank: 2, step: 5 }
  expect spot_near(square_dish(), 2, vec2(15.0, 4.2), 2.0, :guided) == Spot { rank: 3, step: 4 }
}

test "a tap on the very point of a junction is for the crack that runs through" {
  expect spot_near(square_dish(), 3, vec2(10.0, 9.8), 1.0, :guided) == Spot { rank: 0, step: 10 }
  expect spot_near(square_dish(), 3, vec2(10.0, 0.2), 1.0, :guided) == Spot { rank: 1, step: 0 }
}

// The reaches are a mouse's at the closest zoom, at the start, and at the widest.
test "at any zoom, a tap on the older crack at a junction is never taken for a younger one" {
  set_time_limit(120s)
  (crackle, reach) = (cool(:celadon, 1).crackle, each(0.4, 1.6, 14.0))
  for held in 1..crackle.cracks.size by 20 {
    for anchor in [crackle.cracks[held].start, crackle.cracks[held].end] {
      :crack(older) = anchor.wall else continue
      for point in crackle.cracks[older].path[anchor.step - 2..=anchor.step + 2] {
        expect spot_near(crackle, held, point.place(), reach, :guided) is some(spot)
          and spot.rank <= older
      }
    }
  }
}

test "by eye, a tap near a junction is for the nearer crack, whichever she's on" {
  held = each(2, 3)
  expect spot_near(square_dish(), held, vec2(15.1, 4.8), 2.0, :by_eye)?.rank == 3
  expect spot_near(square_dish(), held, vec2(15.2, 4.9), 2.0, :by_eye)?.rank == 2
}

test "by eye, a tap on the very point of a junction leaves her on her own crack" {
  held = each(2, 3)
  expect spot_near(square_dish(), held, vec2(15.0, 5.0), 2.0, :by_eye)?.rank == held
}

test "by eye, a tap on any arm of a real junction is for that arm's crack, from either crack" {
  set_time_limit(120s)
  (crackle, reach) = (cool(:celadon, 1).crackle, each(0.4, 1.6, 14.0))
  for younger in 1..crackle.cracks.size by 60 {
    Crack { path, start, .. } = crackle.cracks[younger]
    :crack(older) = start.wall else continue
    wall = crackle.cracks[older].path
    for held in [older, younger] {
      for (rank, point) in [
        (younger, path[1]),
        (older, wall[start.step - 1]),
        (older, wall[start.step + 1]),
        (held, path[0]),
      ] {
        near = path[0].place().mix(point.place(), 0.1)
        expect spot_near(crackle, held, near, reach, :by_eye)?.rank == rank
      }
    }
  }
}
