// Tells the second press of a double click or tap from a new one. The first may have set the lens
// gliding or closed a dialog, so the second would fall on a crack by chance.
import vectors { vec2 }
import ../rules/point { Vector }

// A press that's this soon after a tap, and this near it, is the second of a pair.
const pair_milliseconds = 500.0
const pair_pixels = 24.0

// Where in the window a pointer was lifted, and when.
type Tap { pixel: Vector, time: F64 }

var last_tap: Tap? = none

// It's about the latest press on the bowl.
pub var is_second_press = false

pub fn note_press(event: PointerEvent) {
  @is_second_press = @last_tap is some(tap)
    and event.time_stamp - tap.time <= pair_milliseconds
    and (in_window(event) - tap.pixel).length() < pair_pixels
}

pub fn note_tap(event: PointerEvent) {
  @last_tap = Tap { pixel: in_window(event), time: event.time_stamp }
}

pub fn forget_tap() { @last_tap = none }

fn in_window(event: PointerEvent) -> Vector { vec2(event.client_x, event.client_y) }
