// What the viewer reads before she starts.
import icons { Icon }
import ../state/game
import ../state/kiln
import ../state/parts { Part }

pub view Welcome() {
  <section class="welcome" id={Part.welcome.id} tabindex="-1">
    <p class="lede">
      "As this bowl cooled, its glaze broke into "
      <strong>"{kiln.ware.cell_count.with_commas()} cells"</strong>
      ", one crack at a time. Can you find the crack that came first?"
    </p>
    <Lesson/>
    <div class="choice">
      <p class="aside">
        "The magnifier marks each tap at once. By eye, only the replay does, and there are no hints."
      </p>
      <div class="pair">
        <button class="primary" disabled={kiln.cooled is none} on.click={game.begin(:guided)}>
          <Icon name={icons.search}/>"Take the magnifier"
        </button>
        <button disabled={kiln.cooled is none} on.click={game.begin(:by_eye)}>
          <Icon name={icons.eye}/>"Search by eye"
        </button>
      </div>
    </div>
  </section>
}

pub view Lesson() {
  <figure class="lesson">
    <Tee/>
    <figcaption>
      "A crack stops when it meets an older one. So at every T, "
      <strong>"the line that runs through is the older."</strong>
    </figcaption>
  </figure>
}

pub view Tee() {
  <svg
    class="tee"
    viewBox="0 0 120 104"
    role="img"
    aria-label="A younger crack stops against an older one, in a T"
  >
    <rect width="120" height="104" rx="10"/>
    <path d="M0 36 L18 32 L40 34 L62 31 L85 33 L104 28 L120 29 M40 34 L41 50 L37 68 L39 86 L34 104"/>
    <text x="58" y="22">"older"</text>
    <text x="47" y="74">"younger"</text>
  </svg>
}
