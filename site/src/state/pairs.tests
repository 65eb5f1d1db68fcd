import math { tau }
import random
import test_tabs { BrowserTab, css, wait }
import ../playing {
  Hand, bowl_4242, bring_near, drag, first_bowl, next_older, on_1494, on_76, pin_number, pixel_of,
  press_at, progress, release, start_search, tap_at, text_of, wide,
}
import ../rules/point { direction }
import ../rules/route { starting_spot }
import ../sight { Sight, glass }

with test_tabs

test "a double click on an older crack is one step, even at the edge of the lens" {
  set_time_limit(120s)
  (tab, crackle) = (start_search(:guided), first_bowl())
  edge = vec2(266.0, 120.0)
  drag(tab, pixel_of(tab, crackle, next_older(crackle, starting_spot(crackle).rank)), edge)
  tab.set_frame_rate(20)
  wait(250ms)
  tap_at(tab, edge)
  wait(150ms)
  tap_at(tab, edge)
  expect text_of(tab, ".note h2, .score dd") == "Older!|1|0|0"
}

test "anywhere in the lens, a double tap does just what its first tap did" {
  set_time_limit(240s)
  (tab, crackle) = (start_search(:guided), first_bowl())
  hand = each(Hand.mouse, Hand.finger)
  tab.set_reduced_motion(each(false, true))
  middle = Sight.of_search(tab).middle()
  var rng = random.new(Int(hand)), spot = starting_spot(crackle)
  while spot.rank != 0 {
    spot = next_older(crackle, spot.rank)
    pixel = middle + direction(tau * rng.float()) * (120.0 + 110.0 * rng.float())
    drag(tab, bring_near(tab, crackle, spot), pixel)
    tap_at(tab, pixel, hand: hand)
    after_one = progress(tab)
    expect after_one.starts_with("Older!")
    wait(250ms)
    tap_at(tab, pixel + direction(tau * rng.float()) * 3.0, hand: hand)
    expect progress(tab) == after_one
    wait(1s)
  }
}

test "a double tap that closes the shelf doesn't choose the crack behind it" {
  set_time_limit(120s)
  (tab, crackle) = (start_search(:guided, window: (1280, 640)), first_bowl())
  hand = each(Hand.mouse, Hand.finger)
  tab.click("Other bowls")
  wait(1s)
  (button, canvas) = (tab.bounding_box("Keep this one"), tab.bounding_box(glass()))
  behind = vec2(button.x + button.width / 2.0 - canvas.x, button.y + button.height / 2.0 - canvas.y)
  tab.click("Keep this one")
  wait(1s)
  drag(tab, pixel_of(tab, crackle, next_older(crackle, starting_spot(crackle).rank)), behind)

  tab.click("Other bowls")
  wait(1s)
  tab.click("Keep this one")
  wait(250ms)
  tap_at(tab, behind, hand: hand)
  expect text_of(tab, ".note h2") == "Among the finest cracks"
  wait(1s)
  tap_at(tab, behind, hand: hand)
  expect text_of(tab, ".note h2") == "Older!"
}

test "a slowish double click on 76 is one junction" {
  set_time_limit(240s)
  (tab, crackle) = (start_search(:guided, number: 4242, window: wide), bowl_4242())
  (gap, pixel, is_still) = each(
    (400ms, on_76, false),
    (480ms, on_76, false),
    (400ms, on_76 + vec2(40.0, 0.0), false),
    (400ms, on_76, true),
  )

  tab.set_reduced_motion(is_still)
  tap_at(tab, on_1494)
  wait(1s)
  tab.set_frame_rate(10)
  tap_at(tab, pixel)
  wait(gap)
  tap_at(tab, pixel)
  expect text_of(tab, ".note h2, .score dd") == "Older!|2|0|0" and pin_number(tab, crackle) == 76
}

test "two quick clicks on different cracks both count" {
  set_time_limit(120s)
  tab = start_search(:guided, number: 4242, window: wide)
  tap_at(tab, on_1494)
  wait(300ms)
  tap_at(tab, on_76)
  expect text_of(tab, ".note h2, .score dd") == "Older!|2|0|0"
}

test "a drag between two quick clicks at one place makes them separate" {
  set_time_limit(120s)
  (tab, crackle) = (start_search(:guided, number: 4242, window: wide), bowl_4242())
  tap_at(tab, on_76)
  expect text_of(tab, ".note h2") == "That one doesn’t meet yours"
  kept = tab.stored(:session, "moves")
  wait(200ms)
  does_drag = each(true, false)
  if does_drag { drag(tab, on_1494, on_76) }
  wait(200ms)
  tap_at(tab, on_76)
  if does_drag {
    expect text_of(tab, ".note h2") == "Older!" and pin_number(tab, crackle) == 1494
  } else {
    expect tab.stored(:session, "moves") == kept
  }
}

// What the first tap of a pair falls on.
type Target = bowl | shelf_button | shelf_backdrop | question_button

// Gives that tap, and returns where on the canvas it was.
fn tap_first(tab: BrowserTab, hand: Hand, target: Target) -> Vector {
  canvas = tab.bounding_box(glass())
  if target == :bowl {
    tap_at(tab, on_76, hand: hand)
    return on_76
  }

  tab.click(if target == :question_button { "Start over" } else { "Other bowls" })
  wait(250ms)
  name = match target {
    :question_button => "Keep searching"
    :shelf_button => "Keep this one"
    else => css("dialog")
  }

  box = tab.bounding_box(name)
  (x, y) = (box.width + if target == :shelf_backdrop { 40.0 } else { -10.0 }, box.height / 2.0)
  if hand == :mouse {
    tab.point_at(name, x, y)
    tab.pointer_down()
  } else {
    tab.finger_down(name, x, y)
  }

  release(tab, hand: hand)
  expect tab.count(css("dialog")) == 0
  vec2(box.x + x - canvas.x, box.y + y - canvas.y)
}

fn does_choose(tab: BrowserTab, hand: Hand, pixel: Vector) -> Bool {
  kept = tab.stored(:session, "moves")
  tap_at(tab, pixel, hand: hand)
  tab.stored(:session, "moves") != kept
}

// From here, every pixel of the bowl is near a crack, and no choice moves the lens.
fn search_from_afar() -> BrowserTab {
  tab = start_search(:guided, number: 4242, window: wide)
  tab.click("Show all")
  wait(1s)
  tab
}

test "a tap chooses a crack unless it's within half a second and 24 pixels of the one before" {
  set_time_limit(300s)
  (tab, hand) = (search_from_afar(), each(Hand.mouse, Hand.finger))
  for target in Target.all {
    for (gap, pixels, chooses) in [
      (20ms, 0.0, false),
      (490ms, 22.0, false),
      (510ms, 0.0, true),
      (20ms, 26.0, true),
    ] {
      first = tap_first(tab, hand, target)
      wait(gap)
      expect does_choose(tab, hand, first + direction(F64(Int(target))) * pixels) == chooses
      wait(600ms)
    }
  }
}

test "a second press counts from when it starts, a third is no better, and Escape is no tap" {
  set_time_limit(120s)
  tab = search_from_afar()
  expect does_choose(tab, :mouse, on_76)
  kept = tab.stored(:session, "moves")
  for _ in 0..2 {
    wait(450ms)
    press_at(tab, on_76)
    wait(100ms)
    release(tab)
    expect tab.stored(:session, "moves") == kept
  }

  wait(1s)
  tab.press_in("Other bowls", "enter")
  tab.press("escape")
  expect does_choose(tab, :mouse, on_76)
}
