import test_tabs { BoundingBox, BrowserTab, TestColor, css, wait }
import vectors { vec2 }
import ../paint/probes { is_near }
import ../playing {
  blue, bowl_4242, first_bowl, gold, is_pin_at, next_older, on_1717, red, spot_past, start_search,
  tap_along, tap_at, tap_spot, text_of, wide, wind_to,
}
import ../rules/bowl { cool }
import ../rules/crackle { Crack, Crackle }
import ../rules/point { Vector, direction }
import ../rules/route { starting_spot }
import ../rules/thread { Spot }
import ../sight { Sight, canvas_size, color_at, glass }

with test_tabs

// Walks back as far as the crack of this rank, picks it, and returns the ranks on the way.
fn pick_crack(tab: BrowserTab, crackle: Crackle, goal: Int) -> List<Int> {
  var spot = starting_spot(crackle)
  var ranks: List<Int> = [spot.rank]
  while spot.rank != goal {
    spot = next_older(crackle, spot.rank)
    tap_spot(tab, crackle, spot)
    ranks.push(spot.rank)
  }

  tab.click("My pin is on the first crack")
  ranks
}

// Three quarters of the way along a crack, while the whole bowl shows.
fn pixel_on(tab: BrowserTab, crackle: Crackle, rank: Int) -> Vector {
  path = crackle.cracks[rank].path
  Sight.of_whole_bowl(tab).pixel_at(path[path.size * 3 / 4].place())
}

fn color_on(tab: BrowserTab, crackle: Crackle, rank: Int) -> TestColor {
  color_at(tab, pixel_on(tab, crackle, rank))
}

// The colors of some points of a crack, which has this number in the verdict.
fn colors_along(tab: BrowserTab, crackle: Crackle, number: Int, from: Int) -> List<TestColor> {
  (sight, path) = (Sight.of_whole_bowl(tab), crackle.cracks[number - 1].path)
  path[from..from + 20].map(point => color_at(tab, sight.pixel_at(point.place())))
}

// The way back is white dashes with dark edges.
fn is_dashed(colors: [TestColor]) -> Bool {
  colors.any(color => color.r == 255 and color.b == 255) and colors.any(color => color.g < 130)
}

// Whether there's red most of the way round the junction of the cracks that have these numbers.
fn is_ringed(tab: BrowserTab, crackle: Crackle, from: Int, to: Int) -> Bool {
  place = Junction { from: from - 1, to: to - 1 }.point(crackle).place()
  center = Sight.of_whole_bowl(tab).pixel_at(place)
  colors = List.filled_by(12, i => color_at(tab, center + direction(F64(i) / 2.0) * 13.0))
  colors.count(color => color.r > color.g + 60) >= 10
}

// Whether a tag's box comes within half a seam of a crack.
fn is_covered(tab: BrowserTab, tag: Str, crack: Crack, sight: Sight) -> Bool {
  (canvas, box) = (tab.bounding_box(glass()), tab.bounding_box(css("{tag} rect")))
  crack.path.any(point => {
    pixel = vec2(canvas.x, canvas.y) + sight.pixel_at(point.place())
    box.overlaps(BoundingBox { x: pixel.x - 3.5, y: pixel.y - 3.5, width: 7.0, height: 7.0 })
  })
}

// While the closest view is on a junction, the number of the crack that a tag points to.
fn number_tagged(tab: BrowserTab, crackle: Crackle, junction: Junction, tag: Str) -> Int? {
  tip = ["x1", "y1"].map(name => tab.attribute(css("{tag} line"), name)?.to_float() else -1.0)
  place = Sight.closest_on(tab, junction.point(crackle).place()).place_at(vec2(tip[0], tip[1]))
  ranks = [junction.from, junction.to].filter(rank => is_near(crackle, rank, place, 0.1))
  if ranks is [rank] { rank + 1 } else { none }
}

// Whether a short row of pixels, well away from the thread, has a line across it.
fn shows_fine_cracks(tab: BrowserTab) -> Bool {
  greens = List.filled_by(24, x => tab.color_at(glass(), 150.0 + F64(x), 250.0).g)
  (greens.max() else 0) - (greens.min() else 0) > 20
}

test "the right pick is confirmed, but not before the replay has shown it" {
  set_time_limit(120s)
  (tab, crackle) = (start_search(:guided), first_bowl())
  ranks = pick_crack(tab, crackle, 0)
  wait(4s)
  expect text_of(tab, ".note h2, .thread li") == "Back into the fire"
  expect text_of(tab, ".tags text") == "your pick"
  wait(2s)
  expect text_of(tab, ".tags text") == "the first crack"
  expect text_of(tab, ".note h2, .score dd") == "You found the first crack|5|0|0"
  expect text_of(tab, ".note p").ends_with("No way back has fewer junctions than yours.")
  expect text_of(tab, ".thread li") == ranks.map(rank => (rank + 1).with_commas()).join("|")
  expect text_of(tab, ".thread .opened") == "1"
  expect color_on(tab, crackle, 0) == gold and not shows_fine_cracks(tab)

  wind_to(tab, "23.5")
  tab.click("Play")
  wait(2s)
  expect text_of(tab, ".gauges span") == "20 °C|2,999 of 2,999 cracks" and shows_fine_cracks(tab)
  tab.click("Play")
  tab.click("Pause")
  wait(1s)
  expect text_of(tab, ".gauges span") == "1,260 °C|0 of 2,999 cracks"
  wind_to(tab, "3")
  expect text_of(tab, ".note h2") == "You found the first crack" and not shows_fine_cracks(tab)
}

test "a wrong pick is given its true place, and can't be changed afterward" {
  set_time_limit(120s)
  (tab, crackle) = (start_search(:guided), first_bowl())
  _ = pick_crack(tab, crackle, 2)
  wind_to(tab, "24")
  wait(2s)
  tap_at(tab, pixel_on(tab, crackle, 0))
  expect text_of(tab, ".note h2") == "Yours was crack no. 3"
  expect text_of(tab, ".note p").starts_with("The first, in gold, was 1 junction further back.")
  expect color_on(tab, crackle, 0) == gold and color_on(tab, crackle, 2) == red
}

test "by eye, she wins in spite of a misreading, which is marked once the first crack has shown" {
  set_time_limit(240s)
  (tab, crackle) = (start_search(:by_eye, number: 4242), bowl_4242())
  tap_along(tab, crackle, [1717, 1494, 76, 142, 29, 5, 3, 2, 1])
  tab.click("My pin is on the first crack")
  wind_to(tab, "4.5")
  wait(2s)
  expect text_of(tab, ".note h2, .score dd, .chain") == "Back into the fire"
  expect not is_ringed(tab, crackle, 76, 142)

  wind_to(tab, "5.5")
  expect text_of(tab, ".note h2") == "You found the first crack"
  expect text_of(tab, ".note p").ends_with("The shortest way back has 6 junctions.")
  expect text_of(tab, ".score dt, .score dd") == "Junctions|8|Misread|1|Search|By eye"
  expect text_of(tab, ".thread .crack") == "1,717|1,494|76|142|29|5|3|2|1"
  expect text_of(tab, ".misread, .misread + .crack") == "misread|142"
  expect tab.count(css(".way-back")) == 0
  expect is_ringed(tab, crackle, 76, 142) and not is_ringed(tab, crackle, 142, 29)

  tab.click("Play")
  tab.click("Junction from 76 to 142, misread")
  wait(2s)
  junction = Junction { from: 75, to: 141 }
  expect text_of(tab, ".magnification, .gauges span") == "×36.7|20 °C|2,999 of 2,999 cracks"
  expect text_of(tab, ".tag-older, .tag-younger") == "older|younger"
  expect number_tagged(tab, crackle, junction, ".tag-older") == 76
  expect number_tagged(tab, crackle, junction, ".tag-younger") == 142
  expect text_of(tab, ".reading") == "76 runs through, so it’s the older. 142 stops against it."
  expect color_at(tab, canvas_size(tab) / 2.0) == TestColor { r: 42, g: 33, b: 24, a: 255 }

  // By the keyboard, and at a junction that she read rightly.
  tab.press("tab")
  tab.press("enter")
  wait(2s)
  expect number_tagged(tab, crackle, Junction { from: 141, to: 28 }, ".tag-older") == 29

  tab.click("Show all")
  wait(1s)
  expect colors_along(tab, crackle, 3, 250).all(color => color == blue)
  expect color_on(tab, crackle, 0) == gold
  wind_to(tab, "10")
  expect text_of(tab, ".tags text") == "the first crack"
}

test "by eye, a misreading that she took back doesn't count" {
  set_time_limit(240s)
  (tab, crackle) = (start_search(:by_eye, number: 4242), bowl_4242())
  tap_along(tab, crackle, [1717, 1494, 76, 142])
  tab.click("Step back")
  wait(1s)
  expect is_pin_at(tab, crackle, spot_past(crackle, 1494, 76))
  expect text_of(tab, ".score dd") == "2|By eye"
  tap_along(tab, crackle, [76, 18, 3, 2, 1])
  tab.click("My pin is on the first crack")
  wind_to(tab, "24")
  expect text_of(tab, ".note h2, .score dd, .misread") == "You found the first crack|6|0|By eye"
}

test "by eye, a crack may be listed twice, and a wrong pick is shown the way back" {
  set_time_limit(240s)
  (tab, crackle) = (start_search(:by_eye, number: 4242), bowl_4242())
  tap_along(tab, crackle, [1717, 2793, 1717, 521])
  tab.click("My pin is on the first crack")
  wind_to(tab, "4.5")
  wait(2s)
  expect text_of(tab, ".note h2, .score dd, .chain") == "Back into the fire"
  expect not is_dashed(colors_along(tab, crackle, 3, 250))

  wind_to(tab, "5.5")
  expect is_dashed(colors_along(tab, crackle, 3, 250))
  expect is_ringed(tab, crackle, 1717, 2793)
  expect text_of(tab, ".note h2, .score dd") == "Yours was crack no. 521|3|1|By eye"
  expect text_of(tab, ".note p").starts_with("The first, in gold, was 6 junctions further back.")
  expect text_of(tab, ".thread .crack, .misread") == "1,717|misread|2,793|1,717|521"
  expect text_of(tab, ".thread .aside")
    == "Your thread. Cracks are numbered in the order in which they opened."
  expect text_of(tab, ".way-back .crack") == "521|142|29|5|3|2|1"
  expect text_of(tab, ".tags text") == "your pick|the first crack"
  expect not is_covered(tab, ".tag-first", crackle.cracks[0], Sight.of_whole_bowl(tab))
  expect not is_covered(tab, ".tag-pick", crackle.cracks[520], Sight.of_whole_bowl(tab))
}

test "after one tap along her own crack she can pick it, and is shown the whole way back" {
  set_time_limit(120s)
  tab = start_search(:guided, number: 4242, window: wide)
  expect tab.is_disabled("My pin is on the first crack")
  tap_at(tab, on_1717)
  expect text_of(tab, ".note h2, .score dd") == "Still the same crack|0|0|0"
  tab.click("My pin is on the first crack")
  wind_to(tab, "24")
  expect text_of(tab, ".note h2") == "Yours was crack no. 1,717"
  expect text_of(tab, ".thread .crack") == "1,717"
  expect text_of(tab, ".way-back .crack") == "1,717|1,494|76|18|3|2|1"
}

test "she can leap onto the first crack, follow it to the rim, and win" {
  set_time_limit(120s)
  (tab, crackle) = (start_search(:guided, number: 4242, window: wide), bowl_4242())
  tap_spot(tab, crackle, Spot { rank: 0, step: 100 })
  tab.click("Start a new thread there")
  expect text_of(tab, ".note h2") == "A new thread"
  tap_spot(tab, crackle, Spot { rank: 0, step: 1 })
  expect text_of(tab, ".note h2") == "This end meets the rim"
  tab.click("My pin is on the first crack")
  wind_to(tab, "24")
  expect text_of(tab, ".note h2") == "You found the first crack"
  expect text_of(tab, ".note p").ends_with("You leapt straight onto it.")
}

test "by eye, a short cut by a younger crack is named as one, and counts as a misreading" {
  set_time_limit(120s)
  (tab, crackle) = (start_search(:by_eye, number: 4242, window: wide), bowl_4242())
  tap_spot(tab, crackle, spot_past(crackle, 16, 5))
  tab.click("Start a new thread there")
  tap_along(tab, crackle, [5, 16, 1])
  tab.click("My pin is on the first crack")
  wind_to(tab, "24")
  expect text_of(tab, ".note p").ends_with(
    "You cut across by a younger crack. By older ones alone, the shortest way back has 3 junctions."
  )
  expect text_of(tab, ".score dt, .score dd") == "Junctions|2|Misread|1|Search|By eye"
  tab.click("Junction from 5 to 16, misread")
  expect text_of(tab, ".reading") == "5 runs through, so it’s the older. 16 stops against it."
}

// Whether all of it is in a phone's window.
fn is_on_screen(box: BoundingBox) -> Bool {
  box.x >= 0.0 and box.y >= 0.0 and box.x + box.width <= 390.5 and box.y + box.height <= 800.5
}

test "on a phone and the largest bowl, she can see the T and reach the whole way back" {
  set_time_limit(300s)
  tab = start_search(:guided, ware: :sky, number: 3, window: (390, 800), is_still: true)
  crackle = cool(:sky, 3).crackle
  expect tab.is_visible(css(".finish .tee")) and is_on_screen(tab.bounding_box(css(".finish .tee")))
  expect tab.bounding_boxes(css("button")).all(is_on_screen)
  tab.click("Hint")
  tab.click("My pin is on the first crack")
  wind_to(tab, "6")
  numbers = [14_377, 4_810, 410, 107, 19, 10, 3, 1]
  expect text_of(tab, ".way-back .crack") == "14,377|4,810|410|107|19|10|3|1"
  whole = Sight.of_whole_bowl(tab, ware: :sky)
  expect not is_covered(tab, ".tag-first", crackle.cracks[0], whole)
  expect not is_covered(tab, ".tag-pick", crackle.cracks[14_376], whole)

  for i in 1..numbers.size {
    (younger, older) = (numbers[i - 1], numbers[i])
    button = "Junction from {younger.with_commas()} to {older.with_commas()}"
    tab.click(button)
    wait(500ms)
    expect is_on_screen(tab.bounding_box(button))
    junction = Junction { from: younger - 1, to: older - 1 }
    for (tag, number) in [(".tag-older", older), (".tag-younger", younger)] {
      expect number_tagged(tab, crackle, junction, tag) == number
      close = Sight.closest_on(tab, junction.point(crackle).place())
      expect not is_covered(tab, tag, crackle.cracks[number - 1], close)
    }
  }

  for button in ["Fire another bowl", "Copy link", "Play", "Start over", "Show all"] {
    tab.hover(button)
    expect is_on_screen(tab.bounding_box(button))
  }

  expect not tab.overflows_horizontally(css(".panel"))
}
