// What the pointer, fingers and keys do on the canvas.
import vectors { vec2 }
import extra/gestures
import ../rules/light { Light }
import ../rules/point { Vector }
import ./game
import ./lens

// How many pixels from a crack still count as on it.
const mouse_reach = 16.0
const finger_reach = 26.0
const key_reach = 40.0

// A press that's this soon after a tap, and this near it, is the second of a pair. The first may
// have set the lens gliding or closed a dialog, so the second would fall on a crack by chance.
const pair_milliseconds = 500.0
const pair_pixels = 24.0

// Where in the window a pointer was lifted, and when.
type Tap { pixel: Vector, time: F64 }

type Aim = nowhere | mouse(pixel: Vector) | middle

var pointers = gestures.Pointers()
var last_tap: Tap? = none
var is_second_press = false
var aim = Aim.nowhere

// Its ring is the spot that a click, or Enter, would choose.
pub live light: Light? = match @aim {
  :nowhere => none
  :mouse(pixel) => game.light_at(pixel, mouse_reach)
  :middle => game.light_at(lens.frame.middle(), key_reach)
}

// A canvas that has gone never hears its pointers lift, so each new one starts with this.
pub fn let_go() {
  @pointers = gestures.Pointers()
  @aim = :nowhere
}

// A finger has no ring or light.
fn aim_with(event: PointerEvent) {
  @aim = if event.touch { :nowhere } else { :mouse(vec2(event.x, event.y)) }
}

// A press that's under way will go by its pointer, so the keys can't take the ring from that.
fn aim_with_keys() {
  if @pointers.count() == 0 { @aim = :middle }
}

pub fn press(event: PointerEvent) {
  aim_with(event)
  @is_second_press = follows_a_tap(event)
  if event.button == 0 { @pointers.press(event) }
}

pub fn move(event: PointerEvent) {
  if @pointers.move(event) is some(motion) {
    @aim = :nowhere
    lens.follow(motion)
  } else {
    aim_with(event)
  }
}

pub fn lift(event: PointerEvent) {
  // The page would take the end of a drag for a tap.
  event.stop_propagation()
  aim_with(event)
  if not @pointers.lift(event) {
    @last_tap = none
    return
  }

  note_tap(event)
  if @is_second_press { return }
  reach = if event.touch { finger_reach } else { mouse_reach }
  if game.light_at(vec2(event.x, event.y), reach) is some(light) { game.choose(light.ring) }
}

// A tap anywhere on the page may be the first of a pair.
pub fn note_tap(event: PointerEvent) {
  @last_tap = Tap { pixel: vec2(event.client_x, event.client_y), time: event.time_stamp }
}

fn follows_a_tap(event: PointerEvent) -> Bool {
  tap = @last_tap else return false
  event.time_stamp - tap.time <= pair_milliseconds
    and (vec2(event.client_x, event.client_y) - tap.pixel).length() < pair_pixels
}

pub fn cancel(event: PointerEvent) { @pointers.cancel(event) }

pub fn stop_aiming() { @aim = :nowhere }

pub fn turn_wheel(event: PointerEvent) {
  aim_with(event)
  lens.follow(gestures.wheel(event, always_zooms: true))
}

// Pointing doesn't move the focus, so a crack may be lit while a button has it, or nothing does.
pub fn pass_on_key_if_lit(event: KeyEvent) {
  if @light is not none { pass_on_key(event) }
}

// For a button that keeps the focus: a key that pans, zooms or chooses goes to the bowl all the
// same.
pub fn pass_on_key(event: KeyEvent) {
  chooses = event.key == "Enter" and @light is not none
  if not chooses and motion_for(event) is none { return }
  Window.focus("glass")
  press_key(event)
}

pub fn press_key(event: KeyEvent) {
  if motion_for(event) is some(motion) {
    use_up(event)
    aim_with_keys()

    // The usual step would carry the middle right over a small cell.
    lens.follow(gestures.Motion { ..motion, dx: motion.dx / 4.0, dy: motion.dy / 4.0 })
  } else if event.key == "Enter" {
    use_up(event)
    if event.repeat { return }

    // Enter only chooses a crack that she has seen ringed.
    if @light is some(light) { game.choose(light.ring) }
    if @aim == :nowhere { aim_with_keys() }
  }
}

// Left to itself, extra/gestures passes over a key that was pressed on some other element.
fn motion_for(event: KeyEvent) -> gestures.Motion? {
  gestures.key(KeyEvent { ..event, target_is_self: true }, lens.frame.width, lens.frame.height)
}

// The key then presses no button, and doesn't come round again by `pass_on_key_if_lit`.
fn use_up(event: KeyEvent) {
  event.prevent_default()
  event.stop_propagation()
}
