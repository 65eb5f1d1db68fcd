import json
import test_tabs { BrowserTab, TestColor, css, wait }
import vectors { vec2 }
import ../playing {
  blue, bowl_4242, bring_near, color_of, is_pin_at, open_bowl, pixel_of, point_at, press_at,
  progress, red, start_search, tap_along, tap_spot, text_of, wide, wind_to,
}
import ../rules/bowl { Ware, cool }
import ../rules/moves { Move }
import ../rules/point { Vector, direction }
import ../rules/route { starting_spot }
import ../rules/thread { Kind, Spot }
import ../sight { Sight, color_at, glass, lens_center }

with test_tabs

// Two frames, after which the canvas shows what she has just done.
const time_to_paint = 500ms

// A pixel on a crack, how many pixels along it that is, and the way across it.
data Probe { pixel: Vector, along: F64, across: Vector }

// One every two pixels or so, for up to 12 steps each way from a spot. They're measured from it.
fn probes_round(tab: BrowserTab, crackle: Crackle, spot: Spot) -> List<Probe> {
  sight = Sight.of_search(tab)
  pixels = crackle.cracks[spot.rank].path.map(point => sight.pixel_at(point.place()))
  first = max(0, spot.step - 12)
  var probes = List<Probe>(), along = 0.0
  for step in first..spot.step { along -= (pixels[step + 1] - pixels[step]).length() }
  for step in first..min(pixels.size - 1, spot.step + 12) {
    run = pixels[step + 1] - pixels[step]
    count = (run.length() / 2.0).ceil().to_int_clamped()
    for i in 0..count {
      share = F64(i) / F64(count)
      probes.push(Probe {
        pixel: pixels[step] + run * share,
        along: along + run.length() * share,
        across: vec2(run.y, -run.x) / run.length(),
      })
    }

    along += run.length()
  }

  probes.filter(probe => probe.along.abs() < 120.0)
}

fn color_beside(tab: BrowserTab, probe: Probe, pixels: F64) -> TestColor {
  color_at(tab, probe.pixel + probe.across * pixels)
}

fn is_magenta(color: TestColor) -> Bool { color.r > color.g + 60 and color.b > color.g + 60 }

// Where the crack has magenta to both sides, but not on it, as it would if a light lay across it.
fn lit_round(tab: BrowserTab, crackle: Crackle, spot: Spot) -> List<F64> {
  probes_round(tab, crackle, spot)
    .filter(probe => {
      is_magenta(color_beside(tab, probe, 3.9))
        and is_magenta(color_beside(tab, probe, -3.9))
        and not is_magenta(color_beside(tab, probe, 0.0))
    })
    .map(probe => probe.along)
}

fn is_unlit(tab: BrowserTab, crackle: Crackle, spot: Spot) -> Bool {
  lit_round(tab, crackle, spot).is_empty()
}

// Whether the light runs from so many pixels before a spot to so many after it, to within 5.
fn is_lit(tab: BrowserTab, crackle: Crackle, spot: Spot, before: F64, after: F64) -> Bool {
  lit = lit_round(tab, crackle, spot)
  lit.size > 1 and lit[0].is_near(-before, 5.0) and lit[lit.size - 1].is_near(after, 5.0)
}

// The junction where 142 stops on 76, as a spot of each.
const tee_on_76 = Spot { rank: 75, step: 17 }
const tip_of_142 = Spot { rank: 141, step: 49 }

test "all of a short crack is lit, pointing changes nothing, and a click chooses that crack" {
  set_time_limit(240s)
  tab = start_search(:guided, number: 4242, window: wide, is_still: true)
  (crackle, middle) = (bowl_4242(), Spot { rank: 1493, step: 4 })
  (before, kept) = (progress(tab), tab.stored(:session, "moves"))
  point_at(tab, pixel_of(tab, crackle, middle))
  wait(time_to_paint)
  expect is_lit(tab, crackle, Spot { rank: 1493, step: 0 }, 0.0, 84.0)
  for (number, step) in [(357, 22), (76, 26), (1717, 0)] {
    expect is_unlit(tab, crackle, Spot { rank: number - 1, step })
  }

  expect progress(tab) == before and text_of(tab, ".score dd") == "0|0|0"
  expect kept is not none and tab.stored(:session, "moves") == kept
  tab.pointer_down()
  tab.pointer_up()
  expect is_pin_at(tab, crackle, middle)
}

test "guided, the light runs through a T or stops at it, and leaves nothing behind" {
  set_time_limit(240s)
  tab = start_search(:guided, number: 4242, window: wide, is_still: true)
  crackle = bowl_4242()
  probes = probes_round(tab, crackle, tee_on_76) + probes_round(tab, crackle, tip_of_142)
  bare = probes.map(probe => [0.0, 3.9].map(side => color_beside(tab, probe, side)))

  point_at(tab, pixel_of(tab, crackle, Spot { rank: 75, step: 19 }))
  wait(time_to_paint)
  expect is_lit(tab, crackle, tee_on_76, 30.0, 70.0) and is_unlit(tab, crackle, tip_of_142)
  point_at(tab, pixel_of(tab, crackle, Spot { rank: 141, step: 47 }))
  wait(time_to_paint)
  expect is_lit(tab, crackle, tip_of_142, 70.0, 0.0) and is_unlit(tab, crackle, tee_on_76)

  tab.hover(css("h1"))
  wait(time_to_paint)
  expect probes.map(probe => [0.0, 3.9].map(side => color_beside(tab, probe, side))) == bare
}

test "by eye, the light stops at a T on all three of its arms" {
  set_time_limit(240s)
  tab = start_search(:by_eye, number: 4242, window: wide, is_still: true)
  crackle = bowl_4242()
  point_at(tab, pixel_of(tab, crackle, Spot { rank: 75, step: 19 }))
  wait(time_to_paint)
  expect is_lit(tab, crackle, tee_on_76, 0.0, 50.0) and is_unlit(tab, crackle, tip_of_142)
  point_at(tab, pixel_of(tab, crackle, Spot { rank: 75, step: 15 }))
  wait(time_to_paint)
  expect is_lit(tab, crackle, tee_on_76, 50.0, 0.0) and is_unlit(tab, crackle, tip_of_142)
  point_at(tab, pixel_of(tab, crackle, Spot { rank: 141, step: 47 }))
  wait(time_to_paint)
  expect is_lit(tab, crackle, tip_of_142, 70.0, 0.0) and is_unlit(tab, crackle, tee_on_76)

  // From here the ring is on the junction itself.
  center = pixel_of(tab, crackle, tee_on_76)
  point_at(tab, center.mix(pixel_of(tab, crackle, Spot { rank: 75, step: 16 }), 0.3))
  wait(time_to_paint)
  expect is_lit(tab, crackle, tee_on_76, 50.0, 0.0)
}

test "by eye, at the closest zoom, the light is still 50 pixels each way" {
  set_time_limit(240s)
  tab = start_search(:by_eye, number: 4242, window: wide, is_still: true)
  (crackle, spot) = (bowl_4242(), Spot { rank: 141, step: 46 })
  point_at(tab, pixel_of(tab, crackle, spot))
  wait(time_to_paint)
  while tab.is_enabled("Zoom in") { tab.scroll_by(glass(), 0.0, -200.0) }
  _ = bring_near(tab, crackle, spot)
  point_at(tab, pixel_of(tab, crackle, spot))
  wait(time_to_paint)
  expect text_of(tab, ".magnification") == "×36.7" and is_lit(tab, crackle, spot, 50.0, 50.0)
  expect is_pin_at(tab, crackle, starting_spot(crackle))
  tab.reload()
  wait(2s)
  expect is_pin_at(tab, crackle, starting_spot(crackle))
}

test "the keys light the crack that Enter chooses" {
  set_time_limit(240s)
  tab = start_search(:guided, number: 4242, window: wide, is_still: true)
  crackle = bowl_4242()
  for key in ["down", "down", "down", "right"] { tab.press(key) }
  wait(time_to_paint)
  expect not is_unlit(tab, crackle, Spot { rank: 520, step: 8 })
  center = lens_center(tab)
  for rank, crack in crackle.cracks {
    step = crack.path.find_where(point => (point.place() - center).length() < 8.0) else continue
    expect rank == 520 or is_unlit(tab, crackle, Spot { rank, step })
  }

  tab.press("enter")
  expect text_of(tab, ".score dd") == "1|0|0"
  expect any step in 0..crackle.cracks[520].path.size {
    is_pin_at(tab, crackle, Spot { rank: 520, step })
  }
}

test "all round a junction, the crack that's lit is the one that a click or Enter then chooses" {
  set_time_limit(300s)
  tab = start_search(each(Kind.all), number: 4242, window: wide, is_still: true)
  crackle = bowl_4242()
  arms = [Spot { rank: 1493, step: 2 }, Spot { rank: 1716, step: 0 }]
  var chosen = Set<Int>()
  for i in 0..8 {
    point_at(tab, pixel_of(tab, crackle, arms[0]) + direction(2.4 * F64(i)) * F64(i))
    wait(time_to_paint)
    [lit] = arms.filter(arm => not is_unlit(tab, crackle, arm)) else panic("just one is lit")
    if i % 2 == 0 {
      tab.pointer_down()
      tab.pointer_up()
    } else {
      tab.press("enter")
    }

    wait(1s)
    kept = json.decode<Map<Text, List<Move>>>(tab.stored(:session, "moves") else "")
    expect kept.get("celadon 4242") is some(moves)
      and moves.size > i
      and moves.last() is some(:choose(rank, _))
      and rank == lit.rank
    chosen.add(lit.rank)
  }

  expect chosen.size == 2
}

test "a younger crack is lit without a misreading, but nothing is in a drag or after her pick" {
  set_time_limit(240s)
  tab = start_search(:guided, number: 4242, window: wide, is_still: true)
  (crackle, spot) = (bowl_4242(), Spot { rank: 2792, step: 4 })
  pixel = pixel_of(tab, crackle, spot)
  point_at(tab, pixel)
  wait(time_to_paint)
  expect not is_unlit(tab, crackle, spot) and text_of(tab, ".score dd") == "0|0|0"
  tab.pointer_down()
  point_at(tab, pixel + vec2(60.0, 0.0))
  wait(time_to_paint)
  expect is_unlit(tab, crackle, spot)
  tab.pointer_up()

  tab.click("Hint")
  tab.click("My pin is on the first crack")
  wind_to(tab, "24")
  expect text_of(tab, ".thread .aside")
    == "Your thread. Cracks are numbered in the order in which they opened."

  pixel_on_76 = Sight.of_whole_bowl(tab).pixel_at(tee_on_76.point(crackle).place())
  bare = colors_near(tab, pixel_on_76)
  point_at(tab, pixel_on_76)
  wait(time_to_paint)
  expect colors_near(tab, pixel_on_76) == bare
}

fn colors_near(tab: BrowserTab, pixel: Vector) -> List<TestColor> {
  List.filled_by(49, i => color_at(tab, pixel + vec2(F64(i % 7 - 3), F64(i / 7 - 3)) * 2.0))
}

test "neither the welcome nor a finger has a light" {
  set_time_limit(240s)
  (tab, crackle) = (open_bowl(number: 4242), bowl_4242())
  pixel_on_76 = Sight.of_whole_bowl(tab).pixel_at(tee_on_76.point(crackle).place())
  bare = colors_near(tab, pixel_on_76)
  point_at(tab, pixel_on_76)
  wait(time_to_paint)
  expect colors_near(tab, pixel_on_76) == bare

  tab.click("Take the magnifier")
  wait(3s)
  pixel = pixel_of(tab, crackle, tee_on_76)
  press_at(tab, pixel, hand: :finger)
  tab.finger_move(glass(), pixel.x + 1.0, pixel.y)
  wait(time_to_paint)
  expect is_unlit(tab, crackle, tee_on_76)
}

test "the light shows beside her thread, a hint and a misreading, and hides none, nor her pin" {
  set_time_limit(240s)
  tab = start_search(:guided, number: 4242, window: wide, is_still: true)
  crackle = bowl_4242()
  tap_along(tab, crackle, [1717, 1494, 76])
  pin = Spot { rank: 75, step: 20 }
  tap_spot(tab, crackle, pin)
  tab.click("Hint")
  wait(1s)
  tap_spot(tab, crackle, Spot { rank: 141, step: 45 })
  wait(1s)
  expect is_lit(tab, crackle, Spot { rank: 141, step: 45 }, 50.0, 35.0)
  expect color_of(tab, crackle, Spot { rank: 141, step: 47 }) == red

  point_at(tab, pixel_of(tab, crackle, Spot { rank: 75, step: 18 }))
  wait(time_to_paint)
  expect is_lit(tab, crackle, Spot { rank: 75, step: 18 }, 50.0, 50.0)
  expect [14, 20, 22].map(step => color_of(tab, crackle, Spot { rank: 75, step }))
    == [blue, red, playing.gold]
}

test "her own crack is lit on the other two wares, too" {
  set_time_limit(300s)
  ware = each(Ware.ivory, Ware.sky)
  tab = start_search(:guided, ware: ware, number: 3, window: wide, is_still: true)
  crackle = cool(ware, 3).crackle
  start = starting_spot(crackle)
  expect is_unlit(tab, crackle, start)
  point_at(tab, pixel_of(tab, crackle, start))
  wait(time_to_paint)
  expect not is_unlit(tab, crackle, start) and color_of(tab, crackle, start) == red
}
