import test_tabs { open_tab, wait }
import ../playing { start_search, text_of }
import ../sight { Sight, color_at }

with test_tabs

test "an address that names no bowl gets one, which a reload keeps" {
  set_time_limit(120s)
  (asked, ware, title) = each(
    ("/", "celadon", "Celadon bowl"),
    ("/?ware=teapot&number=-4", "celadon", "Celadon bowl"),
    ("/?number=100000", "celadon", "Celadon bowl"),
    ("/?ware=sky", "sky", "Sky charger"),
  )

  tab = open_tab(asked)
  address = tab.address()
  number = address.strip_prefix("/?ware={ware}&number=")?.to_int() else panic("there's no number")
  expect 1 <= number <= 99_999 and text_of(tab, "hgroup p") == "{title} no. {number}"
  tab.reload()
  expect text_of(tab, "hgroup p") == "{title} no. {number}"
}

test "an address with an unknown ware opens a celadon bowl, and the highest number is a bowl too" {
  set_time_limit(120s)
  (address, title) = each(
    ("/?ware=teapot&number=7", "Celadon bowl no. 7"),
    ("/?ware=ivory&number=99999", "Ivory basin no. 99999"),
  )

  tab = open_tab(address)
  wait(1s)
  expect text_of(tab, "hgroup p") == title and tab.is_enabled("Take the magnifier")
}

test "another bowl starts afresh, even in the middle of a replay" {
  set_time_limit(120s)
  tab = start_search(:guided)
  tab.click("Hint")
  tab.click("Other bowls")
  tab.click("Keep this one")
  expect text_of(tab, ".score dd") == "0|0|1"

  tab.click("My pin is on the first crack")
  wait(6s)
  tab.click("Copy link")
  expect (tab.copied() else "").ends_with("/?ware=celadon&number=1")
  tab.click("Fire another bowl")
  tab.click("Ivory basin")
  wait(1s)
  middle = color_at(tab, Sight.of_whole_bowl(tab, ware: :ivory).middle())
  expect text_of(tab, ".lede strong") == "7,000 cells" and middle.r > middle.g
  tab.click("Take the magnifier")
  expect text_of(tab, ".note h2, .score dd") == "Among the finest cracks|0|0|0"
  expect not tab.is_visible("Copy link")

  tab.back()
  expect text_of(tab, "hgroup p, .lede strong") == "Celadon bowl no. 1|3,000 cells"
}
