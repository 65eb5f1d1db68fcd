// The canvas, and the gestures on it.
import browser
import extra/gestures
import extra/zoomable/buttons
import ../paint/scene { Scene }
import ../paint/tiles { Tiles }
import ../state/game
import ../state/kiln
import ../state/lens

// More pixels than this would cost many more tiles, for no gain that can be seen.
const most_density = 2.0

pub view Stage() {
  <div class="stage">
    if kiln.cooled is none {
      <div class="ember" role="status">"Cooling…"</div>
    } else {
      <Glass/>
    }
    if game.search is not none {
      <output class="magnification" aria-label="Magnification" aria-live="off">
        "×{lens.magnification.to_fixed(1)}"
      </output>
      <buttons.Buttons
        can_zoom_in={lens.can_zoom_in}
        can_zoom_out={lens.can_zoom_out}
        on.zoom={lens.zoom_by(value)}
      />
    }
  </div>
}

view Glass() {
  var pointers = gestures.Pointers()

  <canvas
    id="glass"
    tabindex="0"
    role="application"
    aria-label="The bowl. The arrow keys pan, and plus and minus zoom."
    on.mount={await keep_painted(element)}
    on.pointerdown={if event.button == 0 { @pointers.press(event) }}
    on.pointermove={if @pointers.move(event) is some(motion) { lens.follow(motion) }}
    on.pointerup={@pointers.lift(event)}
    on.pointercancel={@pointers.cancel(event)}
    on.wheel.prevent={lens.follow(gestures.wheel(event, always_zooms: true))}
    on.keydown={press(event)}
  ></canvas>
}

fn press(event: KeyEvent) {
  motion = gestures.key(event, lens.frame.width, lens.frame.height) else return
  event.prevent_default()
  lens.follow(motion)
}

// Each bowl gets a canvas of its own, and so tiles of its own.
fn keep_painted(canvas: HTMLCanvasElement) {
  pen = canvas.get_context("2d") else return
  bowl = kiln.cooled else return
  var painted = Tiles(), shown: Scene? = none
  loop {
    _ = await Window.next_frame()
    lens.resize(F64(canvas.client_width), F64(canvas.client_height))
    wanted = current_scene()
    if shown == wanted and not painted.is_behind() { continue }
    fit(canvas, wanted)
    wanted.paint(pen, bowl.value, edit painted)
    shown = wanted
  }
}

fn current_scene() -> Scene {
  Scene {
    frame: lens.frame,
    density: min(window.device_pixel_ratio, most_density),
    sight: lens.sight,
    lens_presence: lens.presence,
  }
}

fn fit(canvas: HTMLCanvasElement, wanted: Scene) {
  width = (wanted.frame.width * wanted.density).to_int_clamped()
  height = (wanted.frame.height * wanted.density).to_int_clamped()
  if canvas.width != width { canvas.width = width }
  if canvas.height != height { canvas.height = height }
}
