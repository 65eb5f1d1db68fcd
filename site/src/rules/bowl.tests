// These check the geometry of whole bowls, by sums that the cooling doesn't use.
import ./crackle { Anchor }
import ./survey { Survey, stress_within }

data Segment { a: Point, b: Point }

fn side(segment: Segment, point: Point) -> Int {
  Segment { a, b } = segment
  area = Int(b.x - a.x) * (point.y - a.y) - Int(b.y - a.y) * (point.x - a.x)
  area.clamp(-1, 1)
}

fn cross(one: Segment, other: Segment) -> Bool {
  side(one, other.a) * side(one, other.b) < 0 and side(other, one.a) * side(other, one.b) < 0
}

// Only segments that touch the same square of a grid are compared.
fn has_crossing(paths: [List<Point>]) -> Bool {
  var squares = Map<(i32, i32), List<Segment>>()
  for path in paths {
    for step in 1..path.size {
      (a, b) = (path[step - 1], path[step])
      for x in (min(a.x, b.x) >> 12)..=(max(a.x, b.x) >> 12) {
        for y in (min(a.y, b.y) >> 12)..=(max(a.y, b.y) >> 12) {
          edit near = squares.get_or_insert((x, y), [])
          if near.any(other => cross(Segment { a, b }, other)) { return true }
          near.push(Segment { a, b })
        }
      }
    }
  }

  false
}

fn bar_at(crackle: Crackle, anchor: Anchor) -> [Point] {
  if anchor.wall is :crack(rank) { crackle.cracks[rank].path[..] } else { crackle.rim[..] }
}

// How many degrees the stem of a T is from square.
fn slant(crackle: Crackle, anchor: Anchor, stem: Point) -> F64 {
  bar = bar_at(crackle, anchor)
  across = bar[anchor.step + 1].place() - bar[anchor.step - 1].place()
  down = stem.place() - bar[anchor.step].place()
  (across.dot(down) / across.length() / down.length()).asin().to_degrees().abs()
}

// The way from a path's point to the place that's this far along it, or to its tip if that's
// nearer.
fn arm(path: [Point], from: Int, way: Int, millimeters: F64) -> Vector {
  var step = from, place = path[from].place(), left = millimeters
  while left > 0.0 and path.get(step + way) is some(next) {
    run = next.place() - place
    place += run * min(1.0, left / run.length())
    left -= run.length()
    step += way
  }

  place - path[from].place()
}

fn degrees_between(a: Vector, b: Vector) -> F64 { a.cross(b).abs().atan2(a.dot(b)).to_degrees() }

// She takes the straightest two arms for the older crack, so they have to be that, and plainly. The
// Crackle looks at three steps of each arm, which may come to only 2 mm, so past that it's less
// plain.
fn expect_tee(crackle: Crackle, anchor: Anchor, path: [Point], tip: Int) {
  bar = bar_at(crackle, anchor)
  for (millimeters, margin) in [(1.0, 18.0), (2.0, 18.0), (3.0, 5.0)] {
    (back, ahead) = (arm(bar, anchor.step, -1, millimeters), arm(bar, anchor.step, 1, millimeters))
    stem = arm(path, tip, if tip == 0 { 1 } else { -1 }, millimeters)
    rival = max(degrees_between(stem, back), degrees_between(stem, ahead))
    expect degrees_between(back, ahead) > rival + margin
  }
}

fn expect_readable(bowl: Bowl) {
  crackle = bowl.crackle
  expect not has_crossing(crackle.cracks.map(crack => crack.path))
  for crack in crackle.cracks {
    expect crack.path.all(point => point.place().length() < bowl.ware.radius + 0.001)
    expect slant(crackle, crack.start, crack.path[1]) < 30.5
    expect slant(crackle, crack.end, crack.path[crack.path.size - 2]) < 30.5
    expect_tee(crackle, crack.start, crack.path, 0)
    expect_tee(crackle, crack.end, crack.path, crack.path.size - 1)

    // Painting and tapping both rely on this to pass over cracks that are far away.
    length = F64(crack.path.size) * fracture.step_length
    expect crack.path.all(point => (point.place() - crack.path[0].place()).length() < length)
  }
}

fn encloses(outline: [Vector], place: Vector) -> Bool {
  var winding = 0.0
  for i, corner in outline {
    (a, b) = (corner - place, outline[(i + 1) % outline.size] - place)
    winding += a.cross(b).atan2(a.dot(b))
  }

  winding.is_near(tau, 0.001)
}

// Goes through the cooling again, with the cells that a survey finds in the finished bowl.
fn expect_stress_decides(bowl: Bowl) {
  found = Survey(bowl.crackle)
  whole = found.cell_beside(bowl.crackle.rim[0], bowl.crackle.rim[1], 0)
  var stresses = Map<List<Point>, F64>()
  stresses[whole] = stress_within(whole, bowl.tension)
  for rank, crack in bowl.crackle.cracks {
    path = crack.path
    broken = found.cell_beside(path[1], path[0], rank)
    expect found.cell_beside(path[path.size - 2], path[path.size - 1], rank) == broken
    corners = broken.map(point => point.place())
    expect encloses(corners, path[path.size / 2].place())
    if bowl.first_cells.get(rank) is some(shown) {
      expect shown.size == corners.size and corners.all(corner => shown.has(corner))
    }

    // The cooling rounds stress to a thousandth, and takes anything closer for a tie.
    stress = stresses.swap_remove(broken) else panic("crack {rank} opened in no cell")
    expect stresses.all((_, other) => other < stress + 0.0011)
    for (from, to) in [(path[0], path[1]), (path[1], path[0])] {
      half = found.cell_beside(from, to, rank + 1)
      stresses[half] = stress_within(half, bowl.tension)
    }
  }

  expect stresses.size == bowl.ware.cell_count and stresses.all((_, stress) => stress > 0.0)
}

test "the search for crossings tells an X from a T" {
  bar: List<Point> = [Point { x: -5000, y: 0 }, Point { x: 5000, y: 0 }]
  expect has_crossing([bar, [Point { x: 0, y: 900 }, Point { x: 0, y: -1 }]])
  expect not has_crossing([bar, [Point { x: 0, y: 900 }, Point { x: 0, y: 0 }]])
}

test "cracks stay in the bowl, never cross, and meet in Ts" {
  set_time_limit(120s)
  expect_readable(cool(:celadon, each(1..=12)))
}

test "bowls that once had a Y on the way back are as readable" {
  set_time_limit(120s)
  expect_readable(cool(:celadon, each(53, 85, 186, 276)))
}

test "the least plain junction in 2,000 small bowls still reads rightly" {
  expect_readable(cool(:celadon, 1371))
}

test "the larger bowls are as readable" {
  set_time_limit(120s)
  expect_readable(cool(each(Ware.ivory, Ware.sky), each(1, 99_999)))
}

test "each of the first cracks runs through the cell that was the most stressed" {
  bowl = cool(:celadon, 7)
  expect bowl.first_cells.size == 40
  for rank, outline in bowl.first_cells {
    path = bowl.crackle.cracks[rank].path
    expect path[1..path.size - 1].all(point => encloses(outline, point.place()))
  }
}

test "every crack opened in the cell that was then under the most stress" {
  set_time_limit(120s)
  (ware, number) = each((Ware.celadon, 1), (Ware.celadon, 2), (Ware.ivory, 3), (Ware.sky, 4))
  expect_stress_decides(cool(ware, number))
}

test "a bowl that had to be fired again keeps the rules" {
  var rng = random.stream(157, Int(Ware.celadon))
  expect try_cooling(:celadon, 157, edit rng) is none
  bowl = cool(:celadon, 157)
  expect_readable(bowl)
  expect_stress_decides(bowl)
}

test "a number always gives the same bowl, and another gives another" {
  first = cool(:celadon, 5).crackle.cracks
  expect cool(:celadon, 5).crackle.cracks == first
  expect cool(:celadon, 6).crackle.cracks[0] != first[0]
}

// If this fails, every link that has been shared now opens another bowl.
test "a link still gives the bowl that it gave" {
  set_time_limit(120s)
  (ware, checksum) =
    each((Ware.celadon, -718_548_407), (Ware.ivory, 2_093_413_704), (Ware.sky, -2_678_876_272))
  points = cool(ware, 1).crackle.cracks.flat_map(crack => crack.path)
  expect points.sum(point => Int(point.x) + 3 * Int(point.y)) == checksum
}
