// Where a place on the bowl is on the canvas. This is the tests' own sum. It stays apart from the
// page's Camera, so that a slip there can't move the tests with it.
import test_tabs { BrowserTab, TestColor, css }
import vectors { vec2 }
import ./rules/bowl { Ware }
import ./rules/point { Vector }

// The lens takes up this share of the canvas's shorter side.
const lens_share = 0.94

// How much lies across the lens: in radii of the bowl at the widest zoom, and in millimeters at the
// closest.
const widest_in_radii = 2.2
const closest_span = 18.0

// The canvas's size is in pixels. `center` and `span` are in millimeters, under the lens.
pub data Sight { canvas: Vector, center: Vector, span: F64 }

pub fn glass() -> Text { css("#glass") }

// It goes by the small plan of the bowl, so a test that uses it also finds if that's wrong.
pub fn Sight.of_search(tab: BrowserTab) -> Sight {
  Sight { canvas: canvas_size(tab), center: lens_center(tab), span: lens_span(tab) }
}

// The welcome and the replay have no plan. They show the whole bowl until she zooms.
pub fn Sight.of_whole_bowl(tab: BrowserTab, ware: Ware = :celadon) -> Sight {
  Sight { canvas: canvas_size(tab), center: vec2(0.0, 0.0), span: widest_in_radii * ware.radius }
}

pub fn Sight.closest_on(tab: BrowserTab, place: Vector) -> Sight {
  Sight { canvas: canvas_size(tab), center: place, span: closest_span }
}

pub fn Sight.middle(self) -> Vector { @canvas / 2.0 }

pub fn Sight.lens_radius(self) -> F64 { lens_share * min(@canvas.x, @canvas.y) / 2.0 }

// In pixels to the millimeter.
pub fn Sight.scale(self) -> F64 { 2.0 * @lens_radius() / @span }

pub fn Sight.pixel_at(self, place: Vector) -> Vector { @middle() + (place - @center) * @scale() }

pub fn Sight.place_at(self, pixel: Vector) -> Vector { @center + (pixel - @middle()) / @scale() }

pub fn color_at(tab: BrowserTab, pixel: Vector) -> TestColor {
  tab.color_at(glass(), pixel.x, pixel.y)
}

pub fn canvas_size(tab: BrowserTab) -> Vector {
  box = tab.bounding_box(glass())
  vec2(box.width, box.height)
}

pub fn lens_center(tab: BrowserTab) -> Vector {
  vec2(lens_number(tab, "cx"), lens_number(tab, "cy"))
}

pub fn lens_span(tab: BrowserTab) -> F64 { 2.0 * lens_number(tab, "r") }

fn lens_number(tab: BrowserTab, name: Str) -> F64 {
  (tab.attribute(css(".plan-lens"), name) else "").to_float() else panic("the plan has no lens")
}
