// Who gets a click or a tap, and what the mouse and fingers do on the bowl. A tap there chooses a
// crack, unless it's the second of a pair. A tap anywhere on the page may be the first of one.
import vectors { vec2 }
import extra/gestures
import ./game
import ./lens
import ./pairs
import ./parts { target_of }
import ./ring

// How many pixels from a crack a finger still counts as on it.
const finger_reach = 26.0

var pointers = gestures.Pointers()

pub live is_pressing = @pointers.count() > 0

// A canvas that has gone never hears its pointers lift, so each new one starts with this.
pub fn let_go() {
  @pointers = gestures.Pointers()
  ring.put_away()
}

pub fn press(event: PointerEvent) {
  ring.follow_pointer(event)
  pairs.note_press(event)
  if event.button == 0 { @pointers.press(event) }
}

pub fn move(event: PointerEvent) {
  if @pointers.move(event) is some(motion) {
    ring.put_away()
    lens.follow(motion)
  } else {
    ring.follow_pointer(event)
  }
}

pub fn lift(event: PointerEvent) {
  ring.follow_pointer(event)

  // A drag between two taps makes them separate.
  if not @pointers.lift(event) {
    pairs.forget_tap()
    return
  }

  pairs.note_tap(event)
  if pairs.is_second_press { return }
  reach = if event.touch { finger_reach } else { ring.mouse_reach }
  if game.light_at(vec2(event.x, event.y), reach) is some(light) { game.choose(light.ring) }
}

// The page hears every lift, but only `lift` can tell whether one on the bowl was a tap.
pub fn lift_anywhere(event: PointerEvent) {
  if target_of(event.handle) != :bowl { pairs.note_tap(event) }
}

pub fn cancel(event: PointerEvent) { @pointers.cancel(event) }

pub fn turn_wheel(event: PointerEvent) {
  ring.follow_pointer(event)
  lens.follow(gestures.wheel(event, always_zooms: true))
}
