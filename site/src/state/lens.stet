// Where the magnifier is, and how it moves.
import vectors { vec2 }
import extra/gestures { Motion }
import ../rules/camera { Camera, Frame, narrowest_span }
import ../rules/point { Vector }
import ./easing { ease }

// In pixels to the millimeter. It's near enough to read and tap the junctions of the finest cells.
const reading_scale = 10.0

var bowl_radius = 300.0
pub var frame = Frame { width: 800.0, height: 800.0 }
pub var is_measured = false
pub var sight = Camera.whole(300.0)

// From 0, where the magnifier is put away, to 1, where it's over the bowl.
pub var presence = 0.0

live reading_span = 2.0 * @frame.lens_radius() / reading_scale

pub live can_zoom_in = @sight.span > narrowest_span
pub live can_zoom_out = @sight.span < Camera.whole(@bowl_radius).span
pub live magnification = Camera.whole(@bowl_radius).span / @sight.span

pub fn resize(width: F64, height: F64) {
  @frame = Frame { width: max(1.0, width), height: max(1.0, height) }
  @is_measured = true
}

pub fn covers(pixel: Vector) -> Bool { (pixel - @frame.middle()).length() <= @frame.lens_radius() }

// Shows all of a new bowl at once.
pub fn reset(radius: F64) {
  glide.stop()
  fade_to.stop()
  @bowl_radius = radius
  @sight = Camera.whole(radius)
  @presence = 0.0
  @is_measured = false
}

pub fn follow(motion: Motion) {
  glide.stop()
  to = vec2(motion.x, motion.y)
  @sight = @sight.moved(@frame, to - vec2(motion.dx, motion.dy), to, motion.scale, @bowl_radius)
}

// A factor of 0 goes all the way out.
pub fn zoom_by(factor: F64) {
  glide(Camera { ..@sight, span: @sight.span / factor }, 300ms)
}

pub fn drop_onto(place: Vector) {
  fade_to(1.0)
  glide(Camera { center: place, span: @reading_span }, 2400ms)
}

pub fn put_away() {
  fade_to(0.0)
  glide(Camera.whole(@bowl_radius), 1400ms)
}

pub fn take_in(places: [Vector]) { glide(Camera.around(places, @reading_span), 900ms) }

pub fn close_in_on(place: Vector) {
  glide(Camera { center: place, span: narrowest_span }, 1200ms)
}

pub fn center_on(place: Vector) { glide(Camera { ..@sight, center: place }, 700ms) }

// Brings a place to the middle if it's near the lens's edge, so that she can tap her way along.
pub fn keep_in_view(place: Vector) {
  if (place - @sight.center).length() > 0.25 * @sight.span { center_on(place) }
}

action glide(goal: Camera, time: Duration) {
  restart if running

  (from, to) = (@sight, goal.kept_on(@bowl_radius))
  await ease(time, share => @sight = from.toward(to, share))
  @sight = to
}

action fade_to(goal: F64) {
  restart if running

  from = @presence
  await ease(1400ms, share => @presence = from + (goal - from) * share)
  @presence = goal
}
