// Helpers for playing a bowl in a page test. It's celadon no. 1, unless the test names another.
import test_tabs { BrowserTab, TestColor, css, open_tab, wait }
import vectors { vec2 }
import ./rules/bowl { Ware, cool }
import ./rules/crackle { Crackle }
import ./rules/point { Vector }
import ./rules/route
import ./rules/thread { Kind, Spot }
import ./sight { Sight, color_at, glass }

pub const gold = TestColor { r: 255, g: 200, b: 61, a: 255 }
pub const red = TestColor { r: 214, g: 64, b: 43, a: 255 }
pub const blue = TestColor { r: 33, g: 89, b: 201, a: 255 }

pub fn first_bowl() -> Crackle { cool(:celadon, 1).crackle }

// A small window and few frames keep the tests quick, since their canvas is drawn in software.
const small_window = (900, 640)

// In this one, a millimeter is 10 pixels where the magnifier drops.
pub const wide = (1280, 800)

// With `is_still`, she has asked for reduced motion, so the lens jumps and doesn't glide.
pub fn open_bowl(
  ware: Ware = :celadon,
  number: Int = 1,
  window: (Int, Int) = small_window,
  is_still: Bool = false,
) -> BrowserTab {
  tab = open_tab("/?ware={ware.name}&number={number}")
  tab.resize(window.0, window.1)
  tab.set_frame_rate(4)
  if is_still { tab.set_reduced_motion(true) }
  wait(1s)
  tab
}

// Opens a bowl, begins a search of it, and waits for the magnifier to drop.
pub fn start_search(
  kind: Kind,
  ware: Ware = :celadon,
  number: Int = 1,
  window: (Int, Int) = small_window,
  is_still: Bool = false,
) -> BrowserTab {
  tab = open_bowl(ware: ware, number: number, window: window, is_still: is_still)
  tab.click(if kind == :guided { "Take the magnifier" } else { "Search by eye" })
  wait(if is_still { 1s } else { 3s })
  tab
}

// Here she starts on crack 1,717, which ends on 1,494 and 521, and 2,793 ends on it.
pub fn bowl_4242() -> Crackle { cool(:celadon, 4242).crackle }

// Where four of its cracks are on the canvas as the magnifier drops, in the `wide` window. The
// canvas starts 368 pixels from the window's left edge.
pub const on_1717 = vec2(450.0, 409.0)
pub const on_1494 = vec2(483.0, 356.0)
pub const on_2793 = vec2(489.0, 386.0)
pub const on_76 = vec2(652.0, 370.0)

pub fn text_of(tab: BrowserTab, selector: Str) -> Text { tab.texts(css(selector)).join("|") }

// The news, the score, her thread and her pin.
pub fn progress(tab: BrowserTab) -> Text {
  text_of(tab, ".note h2, .score dd") + thread_and_pin(tab)
}

// Where the plan shows them.
pub fn thread_and_pin(tab: BrowserTab) -> Text {
  var lines = ""
  for leg in 1..=tab.count(css(".plan polyline")) {
    lines.add("|{tab.attribute(css(".plan polyline:nth-of-type({leg})"), "points") else ""}")
  }

  for axis in ["cx", "cy"] {
    lines.add("|{tab.attribute(css(".plan-pin"), axis) else ""}")
  }

  lines
}

pub fn is_pin_at(tab: BrowserTab, crackle: Crackle, spot: Spot) -> Bool {
  place = spot.point(crackle).place()
  thread_and_pin(tab).ends_with("|{place.x}|{place.y}")
}

// The crack that her pin is on, as the verdict numbers it. At a junction it's the older.
pub fn pin_number(tab: BrowserTab, crackle: Crackle) -> Int {
  pin = ["cx", "cy"].map(axis => (tab.attribute(css(".plan-pin"), axis) else "").to_float())
  rank = crackle.cracks.find_where(crack => {
    crack.path.any(point => pin[0] == point.place().x and pin[1] == point.place().y)
  })

  (rank else panic("her pin is on no crack")) + 1
}

pub fn pixel_of(tab: BrowserTab, crackle: Crackle, spot: Spot) -> Vector {
  Sight.of_search(tab).pixel_at(spot.point(crackle).place())
}

pub fn color_of(tab: BrowserTab, crackle: Crackle, spot: Spot) -> TestColor {
  color_at(tab, pixel_of(tab, crackle, spot))
}

pub type Hand = mouse | finger

// No time passes in any of these steps, so a test has to wait before it reads the canvas.
pub fn point_at(tab: BrowserTab, pixel: Vector) { tab.point_at(glass(), pixel.x, pixel.y) }

pub fn press_at(tab: BrowserTab, pixel: Vector, hand: Hand = :mouse) {
  match hand {
    :mouse => {
      point_at(tab, pixel)
      tab.pointer_down()
    }
    :finger => tab.finger_down(glass(), pixel.x, pixel.y)
  }
}

pub fn release(tab: BrowserTab, hand: Hand = :mouse) {
  if hand == :mouse { tab.pointer_up() } else { tab.finger_up() }
}

pub fn tap_at(tab: BrowserTab, pixel: Vector, hand: Hand = :mouse) {
  press_at(tab, pixel, hand: hand)
  release(tab, hand: hand)
}

pub fn drag(tab: BrowserTab, from: Vector, to: Vector) {
  press_at(tab, from)
  point_at(tab, to)
  release(tab)
}

// Drags a spot to near the middle of the lens, and returns the pixel that it's then at.
pub fn bring_near(tab: BrowserTab, crackle: Crackle, spot: Spot) -> Vector {
  middle = Sight.of_search(tab).middle()
  var pixel = pixel_of(tab, crackle, spot)
  while (pixel - middle).length() > 100.0 {
    half = (pixel - middle) * min(0.5, 170.0 / (pixel - middle).length())
    drag(tab, middle + half, middle - half)
    pixel = pixel_of(tab, crackle, spot)
  }

  pixel
}

pub fn tap_spot(tab: BrowserTab, crackle: Crackle, spot: Spot) {
  tap_at(tab, bring_near(tab, crackle, spot))
  wait(250ms)
}

pub fn wind_to(tab: BrowserTab, seconds: Str) {
  tab.type("Seconds into the replay", seconds)
  wait(500ms)
}

// A spot just past the junction at which a crack ends, on the shortest way to the first crack.
pub fn next_older(crackle: Crackle, rank: Int) -> Spot {
  counts = route.junctions_to_first(crackle)
  for anchor in [crackle.cracks[rank].start, crackle.cracks[rank].end] {
    if anchor.wall is :crack(older) and counts[older] < counts[rank] {
      is_early = anchor.step < crackle.cracks[older].path.size / 2
      return Spot { rank: older, step: anchor.step + if is_early { 1 } else { -1 } }
    }
  }

  panic("only the first crack has no older one")
}

// A spot two steps past the junction of two cracks, on the second. They're numbered from 1, as the
// verdict shows them.
pub fn spot_past(crackle: Crackle, from: Int, to: Int) -> Spot {
  (held, next) = (crackle.cracks[from - 1], crackle.cracks[to - 1])
  step = next.path.find_where(point => held.path.has(point)) else panic("the two don't meet")
  Spot { rank: to - 1, step: step + if step < next.path.size / 2 { 2 } else { -2 } }
}

// From the first of these cracks, taps each of the others in turn.
pub fn tap_along(tab: BrowserTab, crackle: Crackle, numbers: [Int]) {
  for i in 1..numbers.size {
    tap_spot(tab, crackle, spot_past(crackle, numbers[i - 1], numbers[i]))
    wait(1s)
  }
}
