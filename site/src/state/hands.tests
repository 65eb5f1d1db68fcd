import test_tabs { wait }
import ../playing {
  Hand, first_bowl, next_older, open_bowl, pixel_of, point_at, press_at, release, tap_at, text_of,
}
import ../rules/route { starting_spot }
import ../sight { Sight, glass, lens_center }

with test_tabs

test "taps still work after a finger was on the bowl as another was fired" {
  set_time_limit(120s)
  (tab, crackle) = (open_bowl(), first_bowl())
  tab.click("Other bowls")
  tab.click("Celadon bowl")
  wait(1s)
  press_at(tab, Sight.of_whole_bowl(tab).middle(), hand: :finger)
  tab.back()
  release(tab, hand: :finger)
  wait(1s)
  tab.click("Take the magnifier")
  wait(3s)
  older = pixel_of(tab, crackle, next_older(crackle, starting_spot(crackle).rank))
  tap_at(tab, older, hand: :finger)
  expect text_of(tab, ".note h2") == "Older!"
}

test "whatever gesture was under way on the last bowl, the next one starts with none" {
  set_time_limit(240s)
  (tab, crackle) = (open_bowl(), first_bowl())
  (hand, is_pinch) = each((Hand.mouse, false), (Hand.finger, false), (Hand.finger, true))
  tab.click("Other bowls")
  tab.click("Celadon bowl")
  wait(1s)
  press_at(tab, vec2(200.0, 300.0), hand: hand)
  if is_pinch {
    tab.finger_down(glass(), 300.0, 300.0, finger: 2)
    tab.finger_move(glass(), 340.0, 300.0, finger: 2)
  }

  tab.back()
  wait(each(0s, 1s))
  release(tab, hand: hand)
  if is_pinch { tab.finger_up(finger: 2) }
  wait(1s)
  tab.click("Take the magnifier")
  wait(3s)

  start = starting_spot(crackle)
  point_at(tab, vec2(100.0, 320.0))
  tap_at(tab, pixel_of(tab, crackle, next_older(crackle, start.rank)), hand: hand)
  expect text_of(tab, ".note h2") == "Older!"
  expect (lens_center(tab) - start.point(crackle).place()).length() < 0.01
}
