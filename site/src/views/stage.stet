// The canvas, and the controls that lie over it.
import browser
import extra/zoomable/buttons
import ../state/diary
import ../state/game
import ../state/hands
import ../state/kiln
import ../state/lens
import ../state/parts { Part }
import ../state/ring
import ./labels { Labels }
import ./painter
import ./plan { Plan }

pub view Stage() {
  <div class="stage">
    if kiln.cooled is none {
      <div class="ember" role="status">"Cooling…"</div>
    } else {
      <Glass/>
    }
    if game.search is not none {
      <output class="magnification" aria-label="Magnification" aria-live="off">
        "×{lens.magnification.to_fixed(1)}"
      </output>
      if diary.has_picked { <Labels/> } else { <Plan/> }
      <buttons.Buttons
        can_zoom_in={lens.can_zoom_in}
        can_zoom_out={lens.can_zoom_out}
        on.zoom={lens.zoom_by(value)}
      />
    }
  </div>
}

// Its keys are heard by the page, which may also give it those pressed elsewhere.
view Glass() {
  <canvas
    id={Part.bowl.id}
    class.lit={ring.light is not none}
    tabindex="0"
    role="application"
    aria-label="The bowl. The arrow keys pan, plus and minus zoom, and Enter chooses a crack."
    on.mount={
      hands.let_go()
      await painter.keep_painted(element)
    }
    on.pointerdown={hands.press(event)}
    on.pointermove={hands.move(event)}
    on.pointerup={hands.lift(event)}
    on.pointercancel={hands.cancel(event)}
    on.pointerleave={ring.put_away()}
    on.blur={ring.put_away()}
    on.wheel.prevent={hands.turn_wheel(event)}
  ></canvas>
}
