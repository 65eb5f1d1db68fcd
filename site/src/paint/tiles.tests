// These read the canvas partway through a replay, at one pixel on each of many cracks.
import test_tabs { BrowserTab, TestColor, wait }
import ../playing { first_bowl, start_search, text_of, wind_to }
import ../rules/crackle { Crackle }
import ../rules/route { starting_spot, way_back }
import ../sight { Sight, color_at }
import ./probes { is_alone, is_near }

with test_tabs

// Even at the very start of its crack, one of the first cells to break is up to 4% orange.
const faintest_blush = 8

data Probe { rank: Int, place: Vector }

// The colors at the probes before any crack has opened, and after all have.
data Extremes { probes: List<Probe>, bare: List<TestColor>, cracked: List<TestColor> }

// A line is thinner than a pixel, so it's only sure to darken one whose middle it passes through.
fn is_mid_pixel(pixel: Vector) -> Bool {
  pixel.map(edge => edge - edge.floor() - 0.5).length() < 0.25
}

// Each is near a crack's far end, and clear of the replay's own marks.
fn probes_on(crackle: Crackle, sight: Sight) -> List<Probe> {
  start = starting_spot(crackle)
  way = way_back(crackle, start).flat_map(leg => leg.points(crackle))
  var found = List<Probe>()
  for rank, crack in crackle.cracks {
    if rank > 60 and rank % 8 != 0 { continue }
    clear = crack.path.map(point => point.place()).last_where(place => {
      is_mid_pixel(sight.pixel_at(place))
        and not is_near(crackle, 0, place, 8.0)
        and not way.any(point => (point.place() - place).length() < 6.0)
        and not is_near(crackle, start.rank, place, 8.0)
        and is_alone(crackle, rank, place, 3.5)
    })

    if clear is some(place) { found.push(Probe { rank, place }) }
  }

  found
}

fn colors_at(tab: BrowserTab, probed: [Probe]) -> List<TestColor> {
  sight = Sight.of_whole_bowl(tab)
  probed.map(probe => color_at(tab, sight.pixel_at(probe.place)))
}

fn difference(a: TestColor, b: TestColor) -> Int {
  max((a.r - b.r).abs(), max((a.g - b.g).abs(), (a.b - b.b).abs()))
}

fn start_replay(tab: BrowserTab, crackle: Crackle) -> Extremes {
  tab.click("Hint")
  tab.click("My pin is on the first crack")
  wind_to(tab, "3")
  wait(3s)
  probed = probes_on(crackle, Sight.of_whole_bowl(tab))
  bare = colors_at(tab, probed)
  wind_to(tab, "24")
  cracked = colors_at(tab, probed)
  expect probed.size > 150
  for i in 0..probed.size { expect cracked[i].b < bare[i].b - 2 * faintest_blush }
  Extremes { probes: probed, bare, cracked }
}

// The probed cracks that show though they haven't opened, or that have opened and don't show.
fn wrongly_drawn(tab: BrowserTab, crackle: Crackle, known: Extremes, opened: Int) -> List<Int> {
  expect text_of(tab, ".gauges span").ends_with("|{opened.with_commas()} of 2,999 cracks")

  slack = if opened < 40 { faintest_blush } else { 1 }
  var wrong = List<Int>()
  for i, color in colors_at(tab, known.probes) {
    Probe { rank, place } = known.probes[i]

    // The tip of the running crack glows, and the latest twelfth of the cracks still glint.
    if rank != opened and is_near(crackle, opened, place, 26.0) { continue }
    is_right = if rank >= opened {
      difference(color, known.bare[i]) <= slack
    } else if rank >= opened - opened / 12 {
      difference(color, known.bare[i]) > slack
    } else {
      difference(color, known.cracked[i]) <= slack
    }

    if not is_right { wrong.push(rank) }
  }

  wrong
}

test "wound either way, a replay shows just the cracks that have opened" {
  set_time_limit(240s)
  (tab, crackle) = (start_search(:guided), first_bowl())
  known = start_replay(tab, crackle)
  for (seconds, opened) in [
    ("6.25", 2), ("9.8", 9), ("16", 227), ("21", 1931), ("18", 618), ("13", 44),
  ] {
    wind_to(tab, seconds)
    expect wrongly_drawn(tab, crackle, known, opened) == []
  }
}

test "a replay shows just those after it has played, or was wound while she was zoomed in" {
  set_time_limit(240s)
  (tab, crackle) = (start_search(:guided), first_bowl())
  known = start_replay(tab, crackle)
  wind_to(tab, "16")
  tab.click("Play")
  wait(2s)
  tab.click("Pause")
  wait(500ms)
  expect wrongly_drawn(tab, crackle, known, 618) == []

  tab.click("Zoom in")
  wait(1s)
  wind_to(tab, "14")
  tab.click("Show all")
  wait(1s)
  expect wrongly_drawn(tab, crackle, known, 76) == []
}
