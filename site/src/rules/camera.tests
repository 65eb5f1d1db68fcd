import ./bowl { cool }

// The lens is 940 pixels across, so this camera has 10 pixels to the millimeter.
const square = Frame { width: 1000.0, height: 1000.0 }
const close = Camera { center: vec2(20.0, -30.0), span: 94.0 }

fn are_near(a: Vector, b: Vector) -> Bool { (a - b).length() < 1.0e-6 }

expect are_near(close.to_screen(square, vec2(25.0, -40.0)), vec2(550.0, 400.0))

test "what's under the fingers stays under them, even at the limit of the zoom" {
  after =
    close.moved(square, vec2(550.0, 400.0), vec2(300.0, 450.0), each(0.5, 1.0, 3.0, 99.0), 300.0)
  expect are_near(after.to_bowl(square, vec2(300.0, 450.0)), vec2(25.0, -40.0))
}

test "no gestures can lose the bowl" (moves: List<(i16, i16, u8)>) {
  var camera = close
  for (x, y, zoom) in moves {
    camera = camera.moved(square, square.middle(), vec2(F64(x), F64(y)), F64(zoom) / 50.0, 300.0)
    expect camera.center.length() < 300.001 and 18.0 <= camera.span < 660.001
  }
}

test "a glide zooms by equal ratios, and arrives" {
  goal = Camera { center: vec2(50.0, 0.0), span: 376.0 }
  expect close.toward(goal, 0.5) == Camera { center: vec2(30.0, -20.0), span: 188.0 }
  expect close.toward(goal, 1.0) == goal
}

test "a hint's camera has all of any crack inside the lens" {
  for crack in cool(:celadon, each(1..=6)).crackle.cracks {
    places = crack.path.map(point => point.place())
    camera = Camera.around(places, 30.0).kept_on(300.0)
    expect places.all(place => (place - camera.center).length() < camera.span / 2.0)
  }
}
