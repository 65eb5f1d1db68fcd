import test_tabs { css, wait }
import ../playing {
  bowl_4242, color_of, first_bowl, next_older, progress, red, start_search, tap_along, tap_spot,
  text_of, wind_to,
}
import ../sight { glass }

with test_tabs

test "starting over asks only before her pick, and forgets only this bowl's search" {
  set_time_limit(240s)
  (tab, crackle) = (start_search(:guided), first_bowl())
  tap_spot(tab, crackle, next_older(crackle, route.starting_spot(crackle).rank))
  on_first_bowl = progress(tab)
  tab.visit("/?ware=celadon&number=4242")
  wait(1s)
  expect not tab.is_visible("Start over")
  tab.click("Search by eye")
  wait(3s)
  tap_along(tab, bowl_4242(), [1717, 2793, 1717, 521])
  searched = progress(tab)
  tab.click("Start over")
  tab.click("Keep searching")
  expect progress(tab) == searched

  tab.click("My pin is on the first crack")
  wind_to(tab, "24")
  tab.click("Start over")
  expect tab.count(css("dialog")) == 0 and not tab.is_visible("Copy link")
  expect tab.is_enabled("Take the magnifier") and tab.is_focused(css(".welcome"))
  tab.reload()
  wait(1s)
  expect tab.is_enabled("Take the magnifier") and tab.is_enabled("Search by eye")
  tab.visit("/?ware=celadon&number=1")
  wait(1s)
  expect progress(tab) == on_first_bowl
}

test "after starting over, before her pick or in the replay, the other search starts afresh" {
  set_time_limit(120s)
  (tab, crackle) = (start_search(:by_eye, number: 4242), bowl_4242())
  tap_along(tab, crackle, [1717, 2793])
  has_picked = each(false, true)
  if has_picked {
    tab.click("My pin is on the first crack")
    wait(1s)
  }

  tab.click("Start over")
  if not has_picked { tab.click("Forget it") }
  wait(2s)
  expect tab.color_at(glass(), 40.0, 40.0).a == 0
  tab.click("Take the magnifier")
  wait(3s)
  expect text_of(tab, ".note h2, .score dd, .magnification")
    == "×13.2|Among the finest cracks|0|0|0"
  expect color_of(tab, crackle, route.starting_spot(crackle)) == red
  expect tab.is_disabled("Step back")
}
