import vectors { vec2 }
import ./aim { spot_near }
import ./bowl { cool }
import ./crackle { Crack }
import ./samples { square_dish }

// The two ends of what's lit when she points at a place on the square dish.
fn ends_lit(pointed: Vector, kind: Kind, pixels_per_millimeter: F64) -> (Vector, Vector) {
  dish = square_dish()
  ring = spot_near(dish, 3, pointed, 1.0, kind) else panic("nothing is ringed")
  line = Light.around(dish, ring, pointed, kind).line(dish, pixels_per_millimeter)
  (line[0], line[line.size - 1])
}

test "the light reaches 50 pixels each way at any zoom, even if that's part of a step" {
  kind = each(Kind.all)
  expect ends_lit(vec2(5.2, 10.1), kind, 20.0) == (vec2(2.5, 10.0), vec2(7.5, 10.0))
  expect ends_lit(vec2(5.2, 10.1), kind, 100.0) == (vec2(4.5, 10.0), vec2(5.5, 10.0))
}

test "the light stops where its crack ends, on the rim or on another crack" {
  kind = each(Kind.all)
  expect ends_lit(vec2(10.0, 8.0), kind, 20.0) == (vec2(10.0, 5.5), vec2(10.0, 10.0))
  expect ends_lit(vec2(0.2, 10.0), kind, 20.0) == (vec2(0.0, 10.0), vec2(2.5, 10.0))
  expect ends_lit(vec2(15.0, 2.0), kind, 1.0) == (vec2(15.0, 0.0), vec2(15.0, 5.0))
}

test "guided, the light runs on through a junction" {
  expect ends_lit(vec2(8.0, 10.0), :guided, 10.0) == (vec2(3.0, 10.0), vec2(13.0, 10.0))
  expect ends_lit(vec2(10.0, 9.8), :guided, 10.0) == (vec2(5.0, 10.0), vec2(15.0, 10.0))
}

test "by eye, the light stops at a junction, and from its very point takes just one arm" {
  expect ends_lit(vec2(8.0, 10.0), :by_eye, 10.0) == (vec2(3.0, 10.0), vec2(10.0, 10.0))
  expect ends_lit(vec2(9.8, 10.0), :by_eye, 10.0) == (vec2(5.0, 10.0), vec2(10.0, 10.0))
  expect ends_lit(vec2(10.2, 10.0), :by_eye, 10.0) == (vec2(10.0, 10.0), vec2(15.0, 10.0))
  expect ends_lit(vec2(10.0, 9.8), :by_eye, 10.0) == (vec2(10.0, 5.0), vec2(10.0, 10.0))
}

fn length_of(line: [Vector]) -> F64 {
  var length = 0.0
  for i in 1..line.size { length += (line[i] - line[i - 1]).length() }
  length
}

// The scales are those of the widest zoom, the start and the closest.
test "on a real bowl, each side is lit for 50 pixels, or else as far as where it has to stop" {
  set_time_limit(120s)
  (crackle, scale) = (cool(:celadon, 1).crackle, each(1.1, 10.0, 42.0))
  tips = Set.of(crackle.cracks.flat_map(crack => [crack.path[0], crack.path[crack.path.size - 1]]))
  for rank in 0..crackle.cracks.size by 50 {
    path = crackle.cracks[rank].path
    for step in 1..path.size - 1 {
      if tips.has(path[step]) { continue }
      for kind in Kind.all {
        here = path[step].place()
        line = Light.around(crackle, Spot { rank, step }, here, kind).line(crackle, scale)
        at = line.find(here) else panic("the light misses the ring")
        for (lit, side) in [
          (line[..=at].reversed(), path[..=step].reversed()),
          (line[at..].map(place => place), path[step..].map(point => point)),
        ] {
          stop = if kind == :by_eye { side.find_where(point => tips.has(point)) } else { none }
          way = side[..=(stop else side.size - 1)].map(point => point.place())
          expect lit[..lit.size - 1] == way[..lit.size - 1]
          expect (length_of(lit) * scale).is_near(min(50.0, length_of(way) * scale), 0.001)
        }
      }
    }
  }
}

test "by eye, each arm of a real T is lit from the junction outward, whichever crack she's on" {
  set_time_limit(120s)
  crackle = cool(:celadon, 1).crackle
  for younger in 1..crackle.cracks.size by 60 {
    Crack { path, start, .. } = crackle.cracks[younger]
    :crack(older) = start.wall else continue
    (wall, center) = (crackle.cracks[older].path, path[0].place())
    for held in [older, younger] {
      for arm in [path[1], wall[start.step - 1], wall[start.step + 1]] {
        for share in [0.1, 0.9] {
          pointed = center.mix(arm.place(), share)
          ring = spot_near(crackle, held, pointed, 1.6, :by_eye) else panic("no ring")
          line = Light.around(crackle, ring, pointed, :by_eye).line(crackle, 10.0)
          outward = if line[0] == center { line } else { line.reversed() }
          expect outward[0] == center and outward[1] == arm.place()
        }
      }
    }
  }
}
