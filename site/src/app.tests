import test_tabs { BrowserTab, css, open_tab, wait }

with test_tabs

fn glass() -> Text { css("#glass") }

fn start_search() -> BrowserTab {
  tab = open_tab("/")
  tab.set_frame_rate(5)
  wait(1s)
  tab.click("Take the magnifier")
  wait(3s)
  tab
}

fn magnification(tab: BrowserTab) -> Text { tab.texts(css(".magnification")).join("") }

test "the page opens on a round, green bowl" {
  tab = open_tab("/")
  wait(1s)
  middle = tab.color_at(glass(), 456.0, 400.0)
  expect middle.g > middle.r and middle.a == 255
  expect tab.color_at(glass(), 40.0, 40.0).a == 0
}

test "the magnifier drops in close, and zooms by its buttons and keys" {
  tab = start_search()
  expect magnification(tab) == "×8.8"
  tab.click("Zoom out")
  wait(1s)
  expect magnification(tab) == "×4.4"
  tab.press_in(glass(), "0")
  expect magnification(tab) == "×1.0" and tab.is_disabled("Zoom out")
}
