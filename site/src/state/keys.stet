// Who gets a key, and what it does on the bowl. Every key outside a dialog comes to `press`.
import extra/gestures { Motion }
import ./game
import ./hands
import ./lens
import ./parts { Part, target_of }
import ./ring

type Key = pan_or_zoom(Motion) | enter

// Pointing doesn't move the focus, so a crack may be lit while a button has it, or nothing does.
// Step back keeps the focus so that Enter repeats it, but the arrows should go on panning.
table goes_to_bowl(key: Key, is_lit: Bool, focused: Part?) -> Bool {
  _               | true  | _                => true
  _               | false | some(:bowl)      => true
  :pan_or_zoom(_) | false | some(:step_back) => true
  _               | false | _                => false
}

pub fn press(event: KeyEvent) {
  key = key_of(event) else return
  focused = target_of(event.handle)
  if not goes_to_bowl(key, ring.light is not none, focused) { return }

  // The key then presses no button, and scrolls nothing.
  event.prevent_default()
  if focused != :bowl { Part.bowl.focus() }
  match key {
    :pan_or_zoom(motion) => move_lens(motion)
    :enter => if not event.repeat { choose_lit_crack() }
  }
}

// It's none for a key that the bowl has no use for.
fn key_of(event: KeyEvent) -> Key? {
  if event.key == "Enter" { return :enter }

  // Left to itself, extra/gestures passes over a key that was pressed on some other element.
  as_if_on_bowl = KeyEvent { ..event, target_is_self: true }
  :pan_or_zoom(try gestures.key(as_if_on_bowl, lens.frame.width, lens.frame.height))
}

fn move_lens(motion: Motion) {
  take_ring()

  // The usual step would carry the middle right over a small cell.
  lens.follow(Motion { ..motion, dx: motion.dx / 4.0, dy: motion.dy / 4.0 })
}

// Enter only chooses a crack that she has seen ringed.
fn choose_lit_crack() {
  if ring.light is some(light) { game.choose(light.ring) }
  if ring.is_put_away { take_ring() }
}

// A press that's under way will go by its pointer, so the keys can't take the ring from that.
fn take_ring() {
  if not hands.is_pressing { ring.put_in_middle() }
}
