// Keeps the canvas up to date with the page's state.
import browser
import ../paint/scene { Scene }
import ../paint/tiles { Tiles }
import ../state/diary
import ../state/game
import ../state/kiln
import ../state/lens
import ../state/replay
import ../state/ring

// More pixels than this would cost many more tiles, for no gain that can be seen.
const most_density = 2.0

// A browser may wipe every canvas, tiles and all, as it does when its GPU restarts.
var was_wiped = false

// Each bowl gets a canvas of its own, and so tiles of its own.
pub fn keep_painted(canvas: HTMLCanvasElement) {
  pen = canvas.get_context("2d") else return
  bowl = kiln.cooled else return
  var painted = Tiles(bowl.value), shown: Scene? = none
  canvas.on_contextrestored(_ => @was_wiped = true)
  loop {
    _ = await Window.next_frame()
    if @was_wiped {
      @was_wiped = false
      painted = Tiles(bowl.value)
      shown = none
    }

    lens.resize(F64(canvas.client_width), F64(canvas.client_height))
    wanted = current_scene()
    if shown == wanted and not painted.is_behind() { continue }
    fit(canvas, wanted)
    wanted.paint(pen, bowl.value, edit painted)
    shown = wanted
  }
}

fn current_scene() -> Scene {
  Scene {
    frame: lens.frame,
    density: min(window.device_pixel_ratio, most_density),
    sight: lens.sight,
    lens_presence: lens.presence,
    search: game.search,
    way_back: game.way_back,
    studied: replay.studied,
    light: ring.light,
    ripple: game.ripple,
    has_picked: diary.has_picked,
    replay_seconds: replay.seconds,
  }
}

fn fit(canvas: HTMLCanvasElement, wanted: Scene) {
  width = (wanted.frame.width * wanted.density).to_int_clamped()
  height = (wanted.frame.height * wanted.density).to_int_clamped()
  if canvas.width != width { canvas.width = width }
  if canvas.height != height { canvas.height = height }
}
