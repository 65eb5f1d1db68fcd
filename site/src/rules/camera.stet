// Which part of the bowl is under the magnifier, and where that is on the screen.
import vectors { vec2 }
import ./point { Vector }

// The magnifier never shows fewer millimeters than this.
pub const narrowest_span = 18.0

// The canvas, in CSS pixels.
pub data Frame { width: F64, height: F64 }

pub fn Frame.middle(self) -> Vector { vec2(@width, @height) / 2.0 }

// The room for the lens, less a margin for its ring.
pub fn Frame.lens_radius(self) -> F64 { 0.47 * min(@width, @height) }

// `span` is how many millimeters lie across the lens, so a camera suits a frame of any size.
pub data Camera { center: Vector, span: F64 }

// Shows all of a bowl that has this radius.
pub fn Camera.whole(radius: F64) -> Camera { Camera { center: vec2(0.0, 0.0), span: 2.2 * radius } }

pub fn Camera.pixels_per_millimeter(self, frame: Frame) -> F64 { 2.0 * frame.lens_radius() / @span }

pub fn Camera.to_screen(self, frame: Frame, place: Vector) -> Vector {
  frame.middle() + (place - @center) * @pixels_per_millimeter(frame)
}

pub fn Camera.to_bowl(self, frame: Frame, pixel: Vector) -> Vector {
  @center + (pixel - frame.middle()) / @pixels_per_millimeter(frame)
}

// What was under the pixel `from` comes under `to`, and grows about it by `zoom`.
pub fn Camera.moved(
  self,
  frame: Frame,
  from: Vector,
  to: Vector,
  zoom: F64,
  radius: F64,
) -> Camera {
  zoomed = Camera { ..self, span: @span / zoom }.kept_on(radius)
  center = zoomed.center + @to_bowl(frame, from) - zoomed.to_bowl(frame, to)
  Camera { ..zoomed, center }.kept_on(radius)
}

// The nearest camera that's over the bowl. As it pulls back, it's drawn to the middle.
pub fn Camera.kept_on(self, radius: F64) -> Camera {
  widest = Camera.whole(radius).span
  span = @span.clamp(narrowest_span, widest)
  reach = min(radius, widest - span)
  center = if @center.length() > reach { @center.normalize_or_zero() * reach } else { @center }
  Camera { center, span }
}

// This share of the way to `goal`. It zooms by equal ratios, and travels most while it's far out.
pub fn Camera.toward(self, goal: Camera, share: F64) -> Camera {
  span = @span * (goal.span / @span).pow(share)
  travel = if goal.span.is_near(@span, 0.01) { share } else { (span - @span) / (goal.span - @span) }
  Camera { center: @center.mix(goal.center, travel), span }
}

// Shows all of these places, and at least `least_span` millimeters.
pub fn Camera.around(places: [Vector], least_span: F64) -> Camera {
  require places.size > 0

  center = places[0].mix(places[places.size - 1], 0.5)
  furthest = places.map(place => (place - center).length()).max() else 0.0
  Camera { center, span: max(least_span, 2.5 * furthest) }
}
