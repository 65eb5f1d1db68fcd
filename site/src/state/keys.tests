import test_tabs { BrowserTab, css, role, wait }
import vectors { vec2 }
import ../playing {
  bowl_4242, first_bowl, is_pin_at, next_older, on_1494, on_76, open_bowl, pin_number, pixel_of,
  point_at, progress, start_search, tap_at, tap_spot, text_of, wide,
}
import ../rules/route { starting_spot }
import ../rules/thread { Spot }
import ../sight { glass, lens_center }

with test_tabs

test "pressing Enter twice for a hint isn't a misreading" {
  set_time_limit(120s)
  (tab, crackle) = (start_search(:guided), first_bowl())
  tap_spot(tab, crackle, next_older(crackle, starting_spot(crackle).rank))
  tab.press_in("Hint", "enter")
  wait(150ms)
  tab.press("enter")
  expect text_of(tab, ".note h2, .score dd") == "Here is your whole crack|1|0|1"
}

test "after any button that hands the keys to the bowl, a second Enter chooses nothing" {
  set_time_limit(240s)
  (tab, gap) = (open_bowl(), each(250ms, 3s))
  for button in ["Take the magnifier", "Hint", "Start a new thread there", "Find my pin"] {
    if button == "Start a new thread there" {
      tap_spot(tab, first_bowl(), Spot { rank: 1, step: 60 })
    }

    tab.press_in(button, "enter")
    after_one = progress(tab)
    wait(gap)
    tab.press("enter")
    expect tab.is_focused(glass()) and progress(tab) == after_one
    wait(3s)
  }
}

fn is_any_lit(tab: BrowserTab) -> Bool { tab.count(css("#glass.lit")) == 1 }

const along_76 = Spot { rank: 75, step: 26 }

test "after Step back, Enter chooses a lit crack, and with none lit it steps back again" {
  set_time_limit(120s)
  (tab, crackle) = (start_search(:guided, number: 4242, window: wide), bowl_4242())
  tap_at(tab, on_1494)
  tap_at(tab, on_76)
  tab.click("Step back")
  wait(1s)
  point_at(tab, pixel_of(tab, crackle, along_76))
  tab.press("enter")
  expect text_of(tab, ".score dd") == "2|0|0" and is_pin_at(tab, crackle, along_76)

  tab.click("Step back")
  tab.press("enter")
  expect text_of(tab, ".score dd") == "0|0|0"
}

test "a lit crack gets the keys after Sound and Zoom in, and tabbing to Hint puts it out" {
  set_time_limit(120s)
  (tab, crackle) = (start_search(:guided, number: 4242, window: wide), bowl_4242())
  tab.click("Sound")
  point_at(tab, on_1494)
  tab.press("enter")
  expect pin_number(tab, crackle) == 1494
    and tab.attribute(role(:button, "Sound"), "aria-pressed") == "false"

  tab.click("Zoom in")
  wait(1s)
  point_at(tab, pixel_of(tab, crackle, along_76))
  before = lens_center(tab)
  tab.press("left")
  expect (lens_center(tab) - before).x.is_near(-1.14, 0.01)

  while not tab.is_focused("Hint") { tab.press("tab") }
  expect not is_any_lit(tab)
  tab.press("enter")
  expect text_of(tab, ".score dd") == "1|0|1"
}

// This goes by the page's own order of tabbing, so it covers a button that's added later.
fn tab_to_control(tab: BrowserTab, index: Int) {
  tab.focus("Start over")
  for _ in 0..index { tab.press("tab") }
}

test "wherever the focus is, a lit crack gets the keys, and tabbing to a button puts it out" {
  set_time_limit(300s)
  (tab, crackle) = (start_search(:guided, number: 4242, window: wide), bowl_4242())
  tab.set_reduced_motion(true)

  // With a junction behind her, and after a crack that doesn't meet hers, every button is there.
  apart = Spot { rank: 141, step: 45 }
  tap_at(tab, on_1494)
  tap_spot(tab, crackle, apart)
  (pixel, screen) = (pixel_of(tab, crackle, apart), tab.screen())
  expect tab.count(css("button:enabled")) == 11
  for index in 0..=tab.count(css("button:enabled")) {
    point_at(tab, pixel + vec2(1.0, 0.0))
    tab_to_control(tab, index)
    expect not is_any_lit(tab)

    // Enter adds one choice to what's kept, and nothing else changes.
    kept = (tab.stored(:session, "moves") else "").strip_suffix("]}") else ""
    point_at(tab, pixel)
    expect is_any_lit(tab)
    tab.press("enter")
    expect tab.stored(:session, "moves") == kept + `,{"choose":[141,45]}]}`
    expect tab.screen() == screen

    // An arrow pans by one step.
    tab_to_control(tab, index)
    point_at(tab, pixel + vec2(0.0, 1.0))
    before = lens_center(tab)
    tab.press("left")
    expect (lens_center(tab) - before).x.is_near(-2.28, 0.01)
    tab.press("right")
  }
}

test "with nothing lit, Enter presses the focused button, even if the pointer is on the bowl" {
  set_time_limit(120s)
  tab = start_search(:guided, number: 4242, window: wide)
  tab.click("Sound")
  point_at(tab, on_1494)
  point_at(tab, vec2(20.0, 400.0))
  tab.press("enter")
  expect tab.attribute(role(:button, "Sound"), "aria-pressed") == "true"
  expect text_of(tab, ".note h2") == "Among the finest cracks"
}

test "with nothing lit, Sound keeps an arrow, and with a crack lit it keeps Space but not plus" {
  set_time_limit(120s)
  tab = start_search(:guided, number: 4242, window: wide)
  tab.click("Sound")
  (center, searched) = (lens_center(tab), progress(tab))
  tab.press("left")
  expect lens_center(tab) == center
    and tab.attribute(role(:button, "Sound"), "aria-pressed") == "false"

  point_at(tab, on_1494)
  expect is_any_lit(tab)
  tab.press("space")
  expect tab.attribute(role(:button, "Sound"), "aria-pressed") == "true"
  expect progress(tab) == searched and text_of(tab, ".magnification") == "×8.8"
  tab.press("+")
  expect text_of(tab, ".magnification") == "×17.6"
}

test "an Enter that's held down on a lit crack chooses once, and presses no button" {
  set_time_limit(120s)
  tab = start_search(:guided, number: 4242, window: wide)
  tab.click("Sound")
  point_at(tab, on_1494)
  tab.key_down("enter")
  for pixel in [on_76, vec2(20.0, 400.0)] {
    point_at(tab, pixel)
    tab.key_repeat("enter")
    expect text_of(tab, ".score dd") == "1|0|0"
      and tab.attribute(role(:button, "Sound"), "aria-pressed") == "false"
  }
}
