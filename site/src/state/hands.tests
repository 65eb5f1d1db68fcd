import math { tau }
import random
import test_tabs { BrowserTab, css, role, wait }
import ../playing {
  Hand, bowl_4242, bring_near, drag, first_bowl, is_pin_at, next_older, on_1494, on_76, open_bowl,
  pin_number, pixel_of, point_at, press_at, progress, release, start_search, tap_at, tap_spot,
  text_of, wide,
}
import ../rules/point { Vector, direction }
import ../rules/route { starting_spot }
import ../rules/thread { Spot }
import ../sight { Sight, glass, lens_center }

with test_tabs

test "a double click on an older crack is one step, even at the edge of the lens" {
  set_time_limit(120s)
  (tab, crackle) = (start_search(:guided), first_bowl())
  edge = vec2(266.0, 120.0)
  drag(tab, pixel_of(tab, crackle, next_older(crackle, starting_spot(crackle).rank)), edge)
  tab.set_frame_rate(20)
  wait(250ms)
  tap_at(tab, edge)
  wait(150ms)
  tap_at(tab, edge)
  expect text_of(tab, ".note h2, .score dd") == "Older!|1|0|0"
}

test "pressing Enter twice for a hint isn't a misreading" {
  set_time_limit(120s)
  (tab, crackle) = (start_search(:guided), first_bowl())
  tap_spot(tab, crackle, next_older(crackle, starting_spot(crackle).rank))
  tab.press_in("Hint", "enter")
  wait(150ms)
  tab.press("enter")
  expect text_of(tab, ".note h2, .score dd") == "Here is your whole crack|1|0|1"
}

test "anywhere in the lens, a double tap does just what its first tap did" {
  set_time_limit(240s)
  (tab, crackle) = (start_search(:guided), first_bowl())
  hand = each(Hand.mouse, Hand.finger)
  tab.set_reduced_motion(each(false, true))
  middle = Sight.of_search(tab).middle()
  var rng = random.new(Int(hand)), spot = starting_spot(crackle)
  while spot.rank != 0 {
    spot = next_older(crackle, spot.rank)
    pixel = middle + direction(tau * rng.float()) * (120.0 + 110.0 * rng.float())
    drag(tab, bring_near(tab, crackle, spot), pixel)
    tap_at(tab, pixel, hand: hand)
    after_one = progress(tab)
    expect after_one.starts_with("Older!")
    wait(250ms)
    tap_at(tab, pixel + direction(tau * rng.float()) * 3.0, hand: hand)
    expect progress(tab) == after_one
    wait(1s)
  }
}

test "after any button that hands the keys to the bowl, a second Enter chooses nothing" {
  set_time_limit(240s)
  (tab, gap) = (open_bowl(), each(250ms, 3s))
  for button in ["Take the magnifier", "Hint", "Start a new thread there", "Find my pin"] {
    if button == "Start a new thread there" {
      tap_spot(tab, first_bowl(), Spot { rank: 1, step: 60 })
    }

    tab.press_in(button, "enter")
    after_one = progress(tab)
    wait(gap)
    tab.press("enter")
    expect tab.is_focused(glass()) and progress(tab) == after_one
    wait(3s)
  }
}

test "taps still work after a finger was on the bowl as another was fired" {
  set_time_limit(120s)
  (tab, crackle) = (open_bowl(), first_bowl())
  tab.click("Other bowls")
  tab.click("Celadon bowl")
  wait(1s)
  press_at(tab, Sight.of_whole_bowl(tab).middle(), hand: :finger)
  tab.back()
  release(tab, hand: :finger)
  wait(1s)
  tab.click("Take the magnifier")
  wait(3s)
  older = pixel_of(tab, crackle, next_older(crackle, starting_spot(crackle).rank))
  tap_at(tab, older, hand: :finger)
  expect text_of(tab, ".note h2") == "Older!"
}

test "whatever gesture was under way on the last bowl, the next one starts with none" {
  set_time_limit(240s)
  (tab, crackle) = (open_bowl(), first_bowl())
  (hand, is_pinch) = each((Hand.mouse, false), (Hand.finger, false), (Hand.finger, true))
  tab.click("Other bowls")
  tab.click("Celadon bowl")
  wait(1s)
  press_at(tab, vec2(200.0, 300.0), hand: hand)
  if is_pinch {
    tab.finger_down(glass(), 300.0, 300.0, finger: 2)
    tab.finger_move(glass(), 340.0, 300.0, finger: 2)
  }

  tab.back()
  wait(each(0s, 1s))
  release(tab, hand: hand)
  if is_pinch { tab.finger_up(finger: 2) }
  wait(1s)
  tab.click("Take the magnifier")
  wait(3s)

  start = starting_spot(crackle)
  point_at(tab, vec2(100.0, 320.0))
  tap_at(tab, pixel_of(tab, crackle, next_older(crackle, start.rank)), hand: hand)
  expect text_of(tab, ".note h2") == "Older!"
  expect (lens_center(tab) - start.point(crackle).place()).length() < 0.01
}

test "a double tap that closes the shelf doesn't choose the crack behind it" {
  set_time_limit(120s)
  (tab, crackle) = (start_search(:guided, window: (1280, 640)), first_bowl())
  hand = each(Hand.mouse, Hand.finger)
  tab.click("Other bowls")
  wait(1s)
  (button, canvas) = (tab.bounding_box("Keep this one"), tab.bounding_box(glass()))
  behind = vec2(button.x + button.width / 2.0 - canvas.x, button.y + button.height / 2.0 - canvas.y)
  tab.click("Keep this one")
  wait(1s)
  drag(tab, pixel_of(tab, crackle, next_older(crackle, starting_spot(crackle).rank)), behind)

  tab.click("Other bowls")
  wait(1s)
  tab.click("Keep this one")
  wait(250ms)
  tap_at(tab, behind, hand: hand)
  expect text_of(tab, ".note h2") == "Among the finest cracks"
  wait(1s)
  tap_at(tab, behind, hand: hand)
  expect text_of(tab, ".note h2") == "Older!"
}

fn is_any_lit(tab: BrowserTab) -> Bool { tab.count(css("#glass.lit")) == 1 }

const along_76 = Spot { rank: 75, step: 26 }

test "after Step back, Enter chooses a lit crack, and with none lit it steps back again" {
  set_time_limit(120s)
  (tab, crackle) = (start_search(:guided, number: 4242, window: wide), bowl_4242())
  tap_at(tab, on_1494)
  tap_at(tab, on_76)
  tab.click("Step back")
  wait(1s)
  point_at(tab, pixel_of(tab, crackle, along_76))
  tab.press("enter")
  expect text_of(tab, ".score dd") == "2|0|0" and is_pin_at(tab, crackle, along_76)

  tab.click("Step back")
  tab.press("enter")
  expect text_of(tab, ".score dd") == "0|0|0"
}

test "a lit crack gets the keys after Sound and Zoom in, and tabbing to Hint puts it out" {
  set_time_limit(120s)
  (tab, crackle) = (start_search(:guided, number: 4242, window: wide), bowl_4242())
  tab.click("Sound")
  point_at(tab, on_1494)
  tab.press("enter")
  expect pin_number(tab, crackle) == 1494
    and tab.attribute(role(:button, "Sound"), "aria-pressed") == "false"

  tab.click("Zoom in")
  wait(1s)
  point_at(tab, pixel_of(tab, crackle, along_76))
  before = lens_center(tab)
  tab.press("left")
  expect (lens_center(tab) - before).x.is_near(-1.14, 0.01)

  while not tab.is_focused("Hint") { tab.press("tab") }
  expect not is_any_lit(tab)
  tab.press("enter")
  expect text_of(tab, ".score dd") == "1|0|1"
}

// This goes by the page's own order of tabbing, so it covers a button that's added later.
fn tab_to_control(tab: BrowserTab, index: Int) {
  tab.focus("Start over")
  for _ in 0..index { tab.press("tab") }
}

test "wherever the focus is, a lit crack gets the keys, and tabbing to a button puts it out" {
  set_time_limit(300s)
  (tab, crackle) = (start_search(:guided, number: 4242, window: wide), bowl_4242())
  tab.set_reduced_motion(true)

  // With a junction behind her, and after a crack that doesn't meet hers, every button is there.
  apart = Spot { rank: 141, step: 45 }
  tap_at(tab, on_1494)
  tap_spot(tab, crackle, apart)
  (pixel, screen) = (pixel_of(tab, crackle, apart), tab.screen())
  expect tab.count(css("button:enabled")) == 11
  for index in 0..=tab.count(css("button:enabled")) {
    point_at(tab, pixel + vec2(1.0, 0.0))
    tab_to_control(tab, index)
    expect not is_any_lit(tab)

    // Enter adds one choice to what's kept, and nothing else changes.
    kept = (tab.stored(:session, "moves") else "").strip_suffix("]}") else ""
    point_at(tab, pixel)
    expect is_any_lit(tab)
    tab.press("enter")
    expect tab.stored(:session, "moves") == kept + `,{"choose":[141,45]}]}`
    expect tab.screen() == screen

    // An arrow pans by one step.
    tab_to_control(tab, index)
    point_at(tab, pixel + vec2(0.0, 1.0))
    before = lens_center(tab)
    tab.press("left")
    expect (lens_center(tab) - before).x.is_near(-2.28, 0.01)
    tab.press("right")
  }
}

test "with nothing lit, Enter presses the focused button, even if the pointer is on the bowl" {
  set_time_limit(120s)
  tab = start_search(:guided, number: 4242, window: wide)
  tab.click("Sound")
  point_at(tab, on_1494)
  point_at(tab, vec2(20.0, 400.0))
  tab.press("enter")
  expect tab.attribute(role(:button, "Sound"), "aria-pressed") == "true"
  expect text_of(tab, ".note h2") == "Among the finest cracks"
}

test "with nothing lit, Sound keeps an arrow, and with a crack lit it keeps Space but not plus" {
  set_time_limit(120s)
  tab = start_search(:guided, number: 4242, window: wide)
  tab.click("Sound")
  (center, searched) = (lens_center(tab), progress(tab))
  tab.press("left")
  expect lens_center(tab) == center
    and tab.attribute(role(:button, "Sound"), "aria-pressed") == "false"

  point_at(tab, on_1494)
  expect is_any_lit(tab)
  tab.press("space")
  expect tab.attribute(role(:button, "Sound"), "aria-pressed") == "true"
  expect progress(tab) == searched and text_of(tab, ".magnification") == "×8.8"
  tab.press("+")
  expect text_of(tab, ".magnification") == "×17.6"
}

test "an Enter that's held down on a lit crack chooses once, and presses no button" {
  set_time_limit(120s)
  tab = start_search(:guided, number: 4242, window: wide)
  tab.click("Sound")
  point_at(tab, on_1494)
  tab.key_down("enter")
  for pixel in [on_76, vec2(20.0, 400.0)] {
    point_at(tab, pixel)
    tab.key_repeat("enter")
    expect text_of(tab, ".score dd") == "1|0|0"
      and tab.attribute(role(:button, "Sound"), "aria-pressed") == "false"
  }
}

test "a slowish double click on 76 is one junction" {
  set_time_limit(240s)
  (tab, crackle) = (start_search(:guided, number: 4242, window: wide), bowl_4242())
  (gap, pixel, is_still) = each(
    (400ms, on_76, false),
    (480ms, on_76, false),
    (400ms, on_76 + vec2(40.0, 0.0), false),
    (400ms, on_76, true),
  )

  tab.set_reduced_motion(is_still)
  tap_at(tab, on_1494)
  wait(1s)
  tab.set_frame_rate(10)
  tap_at(tab, pixel)
  wait(gap)
  tap_at(tab, pixel)
  expect text_of(tab, ".note h2, .score dd") == "Older!|2|0|0" and pin_number(tab, crackle) == 76
}

test "two quick clicks on different cracks both count" {
  set_time_limit(120s)
  tab = start_search(:guided, number: 4242, window: wide)
  tap_at(tab, on_1494)
  wait(300ms)
  tap_at(tab, on_76)
  expect text_of(tab, ".note h2, .score dd") == "Older!|2|0|0"
}

test "a drag between two quick clicks at one place makes them separate" {
  set_time_limit(120s)
  (tab, crackle) = (start_search(:guided, number: 4242, window: wide), bowl_4242())
  tap_at(tab, on_76)
  expect text_of(tab, ".note h2") == "That one doesn’t meet yours"
  kept = tab.stored(:session, "moves")
  wait(200ms)
  does_drag = each(true, false)
  if does_drag { drag(tab, on_1494, on_76) }
  wait(200ms)
  tap_at(tab, on_76)
  if does_drag {
    expect text_of(tab, ".note h2") == "Older!" and pin_number(tab, crackle) == 1494
  } else {
    expect tab.stored(:session, "moves") == kept
  }
}

// What the first tap of a pair falls on.
type Target = bowl | shelf_button | shelf_backdrop | question_button

// Gives that tap, and returns where on the canvas it was.
fn tap_first(tab: BrowserTab, hand: Hand, target: Target) -> Vector {
  canvas = tab.bounding_box(glass())
  if target == :bowl {
    tap_at(tab, on_76, hand: hand)
    return on_76
  }

  tab.click(if target == :question_button { "Start over" } else { "Other bowls" })
  wait(250ms)
  name = match target {
    :question_button => "Keep searching"
    :shelf_button => "Keep this one"
    else => css("dialog")
  }

  box = tab.bounding_box(name)
  (x, y) = (box.width + if target == :shelf_backdrop { 40.0 } else { -10.0 }, box.height / 2.0)
  if hand == :mouse {
    tab.point_at(name, x, y)
    tab.pointer_down()
  } else {
    tab.finger_down(name, x, y)
  }

  release(tab, hand: hand)
  expect tab.count(css("dialog")) == 0
  vec2(box.x + x - canvas.x, box.y + y - canvas.y)
}

fn does_choose(tab: BrowserTab, hand: Hand, pixel: Vector) -> Bool {
  kept = tab.stored(:session, "moves")
  tap_at(tab, pixel, hand: hand)
  tab.stored(:session, "moves") != kept
}

// From here, every pixel of the bowl is near a crack, and no choice moves the lens.
fn search_from_afar() -> BrowserTab {
  tab = start_search(:guided, number: 4242, window: wide)
  tab.click("Show all")
  wait(1s)
  tab
}

test "a tap chooses a crack unless it's within half a second and 24 pixels of the one before" {
  set_time_limit(300s)
  (tab, hand) = (search_from_afar(), each(Hand.mouse, Hand.finger))
  for target in Target.all {
    for (gap, pixels, chooses) in [
      (20ms, 0.0, false),
      (490ms, 22.0, false),
      (510ms, 0.0, true),
      (20ms, 26.0, true),
    ] {
      first = tap_first(tab, hand, target)
      wait(gap)
      expect does_choose(tab, hand, first + direction(F64(Int(target))) * pixels) == chooses
      wait(600ms)
    }
  }
}

test "a second press counts from when it starts, a third is no better, and Escape is no tap" {
  set_time_limit(120s)
  tab = search_from_afar()
  expect does_choose(tab, :mouse, on_76)
  kept = tab.stored(:session, "moves")
  for _ in 0..2 {
    wait(450ms)
    press_at(tab, on_76)
    wait(100ms)
    release(tab)
    expect tab.stored(:session, "moves") == kept
  }

  wait(1s)
  tab.press_in("Other bowls", "enter")
  tab.press("escape")
  expect does_choose(tab, :mouse, on_76)
}
