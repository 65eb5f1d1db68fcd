// These measure lines on the canvas during a search, and compare them with the stain of their
// place.
import test_tabs { BrowserTab, TestColor, wait }
import vectors { vec2 }
import ../playing { drag, first_bowl, start_search }
import ../rules/crackle { Crackle }
import ../rules/point { Vector }
import ../sight { Sight, color_at, glass }
import ./probes { is_alone }

with test_tabs

const first_stain = Stain { seed: 1 }

// The middle of a step, the way that it runs, and the ink that it should have.
data Sample { place: Vector, heading: Vector, ink: Ink }

// It's none where the ink changes, or if another line is among the pixels to either side.
fn sample_at(crackle: Crackle, rank: Int, step: Int, scale: F64) -> Sample? {
  path = crackle.cracks[rank].path
  if not (2 <= step < path.size - 1) { return none }
  (from, to) = (path[step - 1].place(), path[step].place())
  ink = first_stain.mark(path, step).ink
  if [step - 1, step + 1].any(next => first_stain.mark(path, next).ink != ink) { return none }
  (place, heading) = (from.mix(to, 0.5), (to - from).normalize_or_zero())
  for pixels in [-1.5, 0.0, 1.5] {
    beside = place + heading.perpendicular() * pixels / scale
    if not is_alone(crackle, rank, beside, max(1.0, 1.5 / scale)) { return none }
  }

  Sample { place, heading, ink }
}

// Up to `most` samples of a crack, from where the lens neither gleams nor darkens.
fn samples_of(crackle: Crackle, rank: Int, sight: Sight, most: Int) -> List<Sample> {
  var found = List<Sample>()
  for step, point in crackle.cracks[rank].path {
    on_lens = (sight.pixel_at(point.place()) - sight.middle()) / sight.lens_radius()
    if on_lens.length() > 0.75 or (on_lens - vec2(-0.36, -0.4)).length() < 0.48 { continue }
    if sample_at(crackle, rank, step, sight.scale()) is some(sample) { found.push(sample) }
  }

  count = min(most, found.size)
  List.filled_by(count, i => found[i * found.size / count])
}

// `weight` is how much blue light a line takes away in all, as the width in millimeters of a black
// line that would take as much. `shade` is the share of red light that its darkest pixel leaves.
data Look { weight: F64, shade: F64 }

fn look_of(ink: Ink) -> Look {
  color = ink.color[1..].parse_digits(16) else panic("an ink's color is in hex")
  Look { weight: ink.width * (1.0 - F64(color % 256) / 255.0), shade: F64(color >> 16) / 255.0 }
}

// It reads a row or a column of pixels across the line, and takes the two at its ends for bare
// glaze.
fn measure(tab: BrowserTab, sight: Sight, sample: Sample, pixels: Size) -> Look {
  is_steep = sample.heading.y.abs() > sample.heading.x.abs()
  across = if is_steep { vec2(1.0, 0.0) } else { vec2(0.0, 1.0) }
  colors = List.filled_by(pixels, i => {
    color = color_at(tab, sight.pixel_at(sample.place) + across * F64(i - pixels / 2))
    vec2(F64(color.r), F64(color.b))
  })

  var blue_taken = 0.0, shade = 1.0
  for i, color in colors {
    bare = colors[0].mix(colors[pixels - 1], F64(i) / F64(pixels - 1))
    shade = min(shade, color.x / bare.x)
    blue_taken += 1.0 - color.y / bare.y
  }

  Look { weight: blue_taken * sample.heading.cross(across).abs() / sight.scale(), shade }
}

fn median(numbers: [F64]) -> F64 { numbers.sorted()[numbers.size / 2] }

// How many times heavier than their inks these cracks are drawn.
fn heaviness(tab: BrowserTab, crackle: Crackle, oldest: Int, youngest: Int) -> F64 {
  sight = Sight.of_search(tab)
  var ratios = List<F64>()
  for rank in oldest..=youngest {
    if ratios.size >= 120 { break }
    for sample in samples_of(crackle, rank, sight, max(2, 120 / (youngest - oldest + 1))) {
      ratios.push(measure(tab, sight, sample, 5).weight / look_of(sample.ink).weight)
    }
  }

  expect ratios.size >= 30
  median(ratios)
}

// Brings a place to the middle of the lens, at the closest zoom.
fn look_closely(tab: BrowserTab, place: Vector) {
  tab.press_in(glass(), "0")
  while tab.is_enabled("Zoom in") {
    tab.press("+")
    sight = Sight.of_search(tab)
    half = (sight.pixel_at(place) - sight.middle()) / 2.0
    if half.length() > 12.0 { drag(tab, sight.middle() + half, sight.middle() - half) }
  }

  // The keys leave a ring in the middle, whose light would cover the crack.
  tab.focus("Find my pin")
  wait(2500ms)
}

test "up close, a crack of any age has the shade and the width of its place" {
  set_time_limit(240s)
  (tab, crackle) = (start_search(:guided), first_bowl())
  for rank in [0, 1, 2, 4, 9, 30, 70, 150, 400, 1000, 2000, 2998] {
    path = crackle.cracks[rank].path
    look_closely(tab, path[path.size / 2].place())
    sight = Sight.of_search(tab)
    looks = samples_of(crackle, rank, sight, 5)
      .map(sample => (measure(tab, sight, sample, 9), look_of(sample.ink)))

    // The next ink would be about a seventh heavier, and leave about 0.07 less red.
    expect median(looks.map(((seen, due)) => seen.weight / due.weight)).is_near(1.0, 0.1)
    expect median(looks.map(((seen, due)) => seen.shade - due.shade)).is_near(0.0, 0.05)
  }
}

// From here all lines are widened, and they're too fine to measure one by one.
test "from afar, old cracks are drawn no heavier or lighter than young ones" {
  set_time_limit(240s)
  (tab, crackle) = (start_search(:guided), first_bowl())
  tab.click("Show all")
  wait(3s)
  by_age = [(0, 0), (1, 6), (7, 62), (63, 499), (500, 1999), (2000, 2998)].map(
    ((oldest, youngest)) => heaviness(tab, crackle, oldest, youngest)
  )

  usual = by_age.sum() / F64(by_age.size)
  expect usual > 1.0
  for times in by_age { expect (times / usual).is_near(1.0, 0.08) }
}
