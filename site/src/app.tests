import test_tabs { css, wait }
import vectors { vec2 }
import ./playing {
  blue, color_of, drag, first_bowl, gold, next_older, on_1494, open_bowl, pixel_of, press_at, red,
  start_search, tap_at, tap_spot, text_of, wide,
}
import ./rules/route { starting_spot }
import ./rules/thread { Spot }
import ./sight { Sight, canvas_size, color_at, glass, lens_center, lens_span }

with test_tabs

test "the page opens on a round, green bowl" {
  set_time_limit(120s)
  tab = open_bowl()
  expect canvas_size(tab) == vec2(532.0, 640.0)
  middle = color_at(tab, Sight.of_whole_bowl(tab).middle())
  expect middle.g > middle.r and middle.a == 255
  expect tab.color_at(glass(), 40.0, 40.0).a == 0
}

test "the example in README.md runs as it's shown" {
  set_time_limit(120s)
  tab = start_search(:guided, number: 4242, window: wide)
  expect text_of(tab, "hgroup p") == "Celadon bowl no. 4242"
  tap_at(tab, on_1494)
  expect text_of(tab, ".note h2, .score dd") == "Older!|1|0|0"
  tab.click("My pin is on the first crack")
  wait(6s)
  expect text_of(tab, ".note h2") == "Yours was crack no. 1,494"
  expect text_of(tab, ".way-back .crack") == "1,494|76|18|3|2|1"
}

test "the magnifier drops in close, and zooms by its buttons, the wheel and keys" {
  set_time_limit(120s)
  tab = start_search(:guided)
  expect text_of(tab, ".magnification") == "×13.2"
  tab.click("Zoom out")
  wait(1s)
  expect text_of(tab, ".magnification") == "×6.6"
  tab.press_in(glass(), "0")
  expect text_of(tab, ".magnification") == "×1.0" and tab.is_disabled("Zoom out")
  tab.scroll_by(glass(), 0.0, -200.0)
  expect tab.is_enabled("Zoom out")
}

test "gold follows her to an older crack, and going back is a misreading" {
  set_time_limit(120s)
  (tab, crackle) = (start_search(:guided), first_bowl())
  start = starting_spot(crackle)
  older = next_older(crackle, start.rank)
  expect color_of(tab, crackle, start) == red

  tap_spot(tab, crackle, older)
  wait(1s)
  expect text_of(tab, ".note h2, .score dd") == "Older!|1|0|0"
  expect color_of(tab, crackle, start) == gold and color_of(tab, crackle, older) == red

  tap_spot(tab, crackle, start)
  expect text_of(tab, ".note h2, .score dd") == "That one is younger|1|1|0"
  expect color_of(tab, crackle, start) == red and color_of(tab, crackle, older) == red
}

test "she can leap to a far crack, see all of it by a hint, and find her pin again" {
  set_time_limit(120s)
  (tab, crackle) = (start_search(:guided), first_bowl())
  far = Spot { rank: 1, step: 60 }
  tap_spot(tab, crackle, far)
  expect text_of(tab, ".note h2, .score dd") == "That one doesn’t meet yours|0|0|0"
  tab.click("Start a new thread there")
  tab.click("Hint")
  tab.click("Hint")
  wait(2s)
  expect text_of(tab, ".score dd") == "0|0|1"
  expect color_of(tab, crackle, Spot { rank: 1, step: crackle.cracks[1].path.size - 2 }) == blue
  tab.click("Find my pin")
  wait(2s)
  expect (lens_center(tab) - far.point(crackle).place()).length() < 0.01
  tab.press("right")
  expect lens_center(tab).x > far.point(crackle).place().x + 1.0
}

test "a drag, an interrupted touch and a click outside the lens choose nothing" {
  set_time_limit(120s)
  (tab, crackle) = (start_search(:guided), first_bowl())
  pixel = pixel_of(tab, crackle, next_older(crackle, starting_spot(crackle).rank))
  press_at(tab, pixel, hand: :finger)
  tab.cancel_touch()
  drag(tab, pixel, pixel + vec2(40.0, 0.0))
  for x in [150.0, 170.0, 190.0] { tap_at(tab, vec2(x, 30.0)) }
  expect text_of(tab, ".note h2") == "Among the finest cracks"
}

test "the keys alone can choose an older crack" {
  set_time_limit(120s)
  (tab, crackle) = (start_search(:guided), first_bowl())
  goal = next_older(crackle, starting_spot(crackle).rank).point(crackle).place()

  // She stops within half of a key's step.
  for _ in 0..4 {
    gap = goal - lens_center(tab)
    if gap.x.abs() > 0.7 {
      tab.press(if gap.x > 0.0 { "right" } else { "left" })
    }

    if gap.y.abs() > 0.8 {
      tab.press(if gap.y > 0.0 { "down" } else { "up" })
    }
  }

  tab.press("enter")
  expect text_of(tab, ".note h2") == "Older!"
}

test "the sound can be turned off, and stays so after a reload" {
  set_time_limit(120s)
  tab = open_bowl()
  expect tab.attribute("Sound", "aria-pressed") == "true"
  tab.click("Sound")
  expect tab.attribute("Sound", "aria-pressed") == "false"
  tab.reload()
  expect tab.attribute("Sound", "aria-pressed") == "false"
  tab.set_storage_full(true)
  tab.click("Sound")
  expect tab.attribute("Sound", "aria-pressed") == "true"
}

test "on a phone, she can tap and pinch, and can't pick before she has done anything" {
  set_time_limit(120s)
  (tab, crackle) = (start_search(:guided, window: (375, 667)), first_bowl())
  pick = tab.bounding_box("My pin is on the first crack")
  expect pick.y + pick.height <= 667.0 and not tab.overflows_horizontally(css("html"))
  expect tab.is_disabled("My pin is on the first crack") and tab.is_visible(css(".finish .tee"))

  pixel = pixel_of(tab, crackle, next_older(crackle, starting_spot(crackle).rank))
  tap_at(tab, pixel, hand: :finger)
  expect text_of(tab, ".note h2") == "Older!" and tab.is_enabled("My pin is on the first crack")

  span_before = lens_span(tab)
  tab.finger_down(glass(), 100.0, 170.0)
  tab.finger_down(glass(), 300.0, 170.0, finger: 2)
  tab.finger_move(glass(), 200.0, 170.0, finger: 2)
  tab.finger_up()
  tab.finger_up(finger: 2)
  expect text_of(tab, ".note h2") == "Older!" and lens_span(tab).is_near(2.0 * span_before, 0.02)
}

test "every crack under the lens is drawn where it lies" {
  set_time_limit(120s)
  (tab, crackle) = (start_search(:guided), first_bowl())
  wait(4s)
  middles = List.filled_by(crackle.cracks.size, rank => Spot {
    rank,
    step: crackle.cracks[rank].path.size / 2,
  })

  center = lens_center(tab)
  in_view = middles.filter(spot => (spot.point(crackle).place() - center).length() < 15.0)
  expect in_view.size >= 5
  var bare = 0
  for spot in in_view {
    pixel = pixel_of(tab, crackle, spot)
    expect color_at(tab, pixel).b < 145
    if color_at(tab, pixel + vec2(9.0, 0.0)).b >= 145 { bare += 1 }
  }

  // A little to one side there's usually bare glaze, so it isn't just dark all over.
  expect bare > in_view.size / 2
}

test "random clicks and keys never break the page" {
  set_time_limit(240s)
  start_search(:guided).run_random_steps(30)
}
