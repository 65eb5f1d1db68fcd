// Where the ring is. It marks the spot that a click or Enter would choose, and lights that crack.
import vectors { vec2 }
import ../rules/light { Light }
import ../rules/point { Vector }
import ./game
import ./lens
import ./parts { target_of }

// How many pixels from a crack still count as on it.
pub const mouse_reach = 16.0
const key_reach = 40.0

type Place = nowhere | pointer(pixel: Vector) | middle

var place = Place.nowhere

// It's none while there's no crack within reach, wherever the ring has been put.
pub live light: Light? = match @place {
  :nowhere => none
  :pointer(pixel) => game.light_at(pixel, mouse_reach)
  :middle => game.light_at(lens.frame.middle(), key_reach)
}

pub live is_put_away = @place == :nowhere

pub fn put_away() { @place = :nowhere }

pub fn put_in_middle() { @place = :middle }

// A finger has no ring or light.
pub fn follow_pointer(event: PointerEvent) {
  @place = if event.touch { :nowhere } else { :pointer(vec2(event.x, event.y)) }
}

// The light goes out when anything but the bowl takes the focus, so that Enter then presses that.
pub fn follow_focus(event: BasicEvent) {
  if target_of(event.handle) != :bowl { put_away() }
}
