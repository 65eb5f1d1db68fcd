import test_tabs { open_tab, wait }
import ../playing { start_search, text_of }
import ../sight { Sight, color_at }

with test_tabs

test "an address that names no bowl gets one, which a reload keeps" {
  set_time_limit(120s)
  tab = open_tab(each("/", "/?ware=teapot&number=-4", "/?number=100000"))
  address = tab.address()
  number = address.strip_prefix("/?ware=celadon&number=")?.to_int() else panic("there's no number")
  expect 1 <= number <= 99_999
  tab.reload()
  expect text_of(tab, "hgroup p") == "Celadon bowl no. {number}"
}

test "another bowl starts afresh, even in the middle of a replay" {
  set_time_limit(120s)
  tab = start_search(:guided)
  tab.click("Hint")
  tab.click("Other bowls")
  tab.click("Keep this one")
  expect text_of(tab, ".score dd") == "0|0|1"

  tab.click("My pin is on the first crack")
  wait(6s)
  tab.click("Copy link")
  expect (tab.copied() else "").ends_with("/?ware=celadon&number=1")
  tab.click("Fire another bowl")
  tab.click("Ivory basin")
  wait(1s)
  middle = color_at(tab, Sight.of_whole_bowl(tab, ware: :ivory).middle())
  expect text_of(tab, ".lede strong") == "7,000 cells" and middle.r > middle.g
  tab.click("Take the magnifier")
  expect text_of(tab, ".note h2, .score dd") == "Among the finest cracks|0|0|0"
  expect not tab.is_visible("Copy link")

  tab.back()
  expect text_of(tab, "hgroup p, .lede strong") == "Celadon bowl no. 1|3,000 cells"
}
