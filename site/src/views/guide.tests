import test_tabs { css, wait }
import ../playing {
  bowl_4242, color_of, gold, is_pin_at, red, spot_past, start_search, tap_along, tap_spot, text_of,
  thread_and_pin,
}
import ../rules/route { starting_spot }
import ../rules/thread { Spot }
import ../sight { glass, lens_center }

with test_tabs

test "guided, a step back keeps her misreadings and hints, and undoes a new thread" {
  set_time_limit(240s)
  (tab, crackle) = (start_search(:guided, number: 4242), bowl_4242())
  start = starting_spot(crackle)
  expect tab.is_disabled("Step back")
  tap_along(tab, crackle, [1717, 2793])
  expect text_of(tab, ".note h2, .score dd") == "That one is younger|0|1|0"
  expect is_pin_at(tab, crackle, start) and tab.is_disabled("Step back")
  tap_along(tab, crackle, [1717, 521])
  tab.click("Hint")
  tab.click("Step back")
  wait(1s)
  expect text_of(tab, ".note h2, .score dd") == "A step back|0|1|1"
  expect is_pin_at(tab, crackle, start) and tab.is_disabled("Step back")

  tap_along(tab, crackle, [1717, 1494, 76])
  (before, pin) = (thread_and_pin(tab), spot_past(crackle, 1494, 76))
  tap_spot(tab, crackle, Spot { rank: 0, step: 100 })
  tab.click("Start a new thread there")
  expect text_of(tab, ".score dd") == "0|1|1"
  tab.click("Step back")
  wait(1s)
  expect text_of(tab, ".score dd") == "2|1|1" and thread_and_pin(tab) == before
  expect (lens_center(tab) - pin.point(crackle).place()).length() < 0.01
}

test "Enter repeats a step back, and the arrow keys go on panning" {
  set_time_limit(120s)
  (tab, crackle) = (start_search(:guided, number: 4242), bowl_4242())
  tap_along(tab, crackle, [1717, 1494, 76, 18])
  tab.click("Step back")
  wait(1s)
  before = lens_center(tab)
  tab.press("right")
  expect lens_center(tab).x > before.x + 1.0 and tab.is_focused(glass())

  tab.press_in("Step back", "enter")
  tab.press("enter")
  expect tab.is_focused(glass())
  tab.press("enter")
  expect text_of(tab, ".note h2, .score dd") == "A step back|0|0|0"
}

test "by eye, an older crack and a younger one get the same words and marks" {
  set_time_limit(120s)
  crackle = bowl_4242()
  var screens = List<Text>()
  for number in [1494, 2793] {
    (tab, spot) = (start_search(:by_eye, number: 4242), spot_past(crackle, 1717, number))
    tap_along(tab, crackle, [1717, number])
    expect is_pin_at(tab, crackle, spot) and color_of(tab, crackle, spot) == red
    expect color_of(tab, crackle, starting_spot(crackle)) == gold
    expect text_of(tab, ".note h2, .score dt, .score dd")
      == "Through a junction|Junctions|1|Search|By eye"
    expect not tab.is_visible("Hint") and tab.count(css(".wrong")) == 0
    screens.push(tab.screen())
    tab.close()
  }

  expect screens[0] == screens[1]
}
