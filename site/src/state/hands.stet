// What the pointer, fingers and keys do on the canvas.
import vectors { vec2 }
import extra/gestures
import ../rules/light { Light }
import ../rules/point { Vector }
import ./game
import ./lens

// How many pixels from a crack still count as on it.
const mouse_reach = 16.0
const finger_reach = 26.0
const key_reach = 40.0

type Aim = nowhere | mouse(pixel: Vector) | middle

var pointers = gestures.Pointers()
var taps = gestures.Taps()
var aim = Aim.nowhere

// Its ring is the spot that a click, or Enter, would choose.
pub live light: Light? = match @aim {
  :nowhere => none
  :mouse(pixel) => game.light_at(pixel, mouse_reach)
  :middle => game.light_at(lens.frame.middle(), key_reach)
}

// A canvas that has gone never hears its pointers lift, so each new one starts with this.
pub fn let_go() {
  @pointers = gestures.Pointers()
  @aim = :nowhere
}

// When a tap takes away what lay over the bowl, the second tap of a pair would fall on a crack.
pub action ignore_second_tap() {
  restart if running

  await sleep(400ms)
}

// A finger has no ring or light.
fn aim_with(event: PointerEvent) {
  @aim = if event.touch { :nowhere } else { :mouse(vec2(event.x, event.y)) }
}

// A press that's under way will go by its pointer, so the keys can't take the ring from that.
fn aim_with_keys() {
  if @pointers.count() == 0 { @aim = :middle }
}

pub fn press(event: PointerEvent) {
  aim_with(event)
  if event.button == 0 { @pointers.press(event) }
}

pub fn move(event: PointerEvent) {
  if @pointers.move(event) is some(motion) {
    @aim = :nowhere
    lens.follow(motion)
  } else {
    aim_with(event)
  }
}

pub fn lift(event: PointerEvent) {
  aim_with(event)
  if not @pointers.lift(event) {
    @taps = gestures.Taps()
    return
  }

  // The first tap of two may set the lens gliding, so the second would fall on another crack.
  if @taps.is_double(event) or ignore_second_tap.running { return }
  reach = if event.touch { finger_reach } else { mouse_reach }
  if game.spot_at(vec2(event.x, event.y), reach) is some(spot) { game.choose(spot) }
}

pub fn cancel(event: PointerEvent) { @pointers.cancel(event) }

pub fn stop_aiming() { @aim = :nowhere }

pub fn turn_wheel(event: PointerEvent) {
  aim_with(event)
  lens.follow(gestures.wheel(event, always_zooms: true))
}

// Pointing doesn't move the focus, so a crack may be lit while a button has it, or nothing does.
pub fn pass_on_key_if_lit(event: KeyEvent) {
  if @light is not none { pass_on_key(event) }
}

// For a button that keeps the focus: a key that pans, zooms or chooses goes to the bowl all the
// same.
pub fn pass_on_key(event: KeyEvent) {
  chooses = event.key == "Enter" and @light is not none
  if not chooses and motion_for(event) is none { return }
  Window.focus("glass")
  press_key(event)
}

pub fn press_key(event: KeyEvent) {
  if motion_for(event) is some(motion) {
    use_up(event)
    aim_with_keys()

    // The usual step would carry the middle right over a small cell.
    lens.follow(gestures.Motion { ..motion, dx: motion.dx / 4.0, dy: motion.dy / 4.0 })
  } else if event.key == "Enter" {
    use_up(event)
    if event.repeat { return }

    // Enter only chooses a crack that she has seen ringed.
    if @light is some(light) { game.choose(light.ring) }
    if @aim == :nowhere { aim_with_keys() }
  }
}

// Left to itself, extra/gestures passes over a key that was pressed on some other element.
fn motion_for(event: KeyEvent) -> gestures.Motion? {
  gestures.key(KeyEvent { ..event, target_is_self: true }, lens.frame.width, lens.frame.height)
}

// The key then presses no button, and doesn't come round again by `pass_on_key_if_lit`.
fn use_up(event: KeyEvent) {
  event.prevent_default()
  event.stop_propagation()
}
