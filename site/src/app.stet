// The First Crack: read the junctions in a bowl's glaze, to find the crack that opened first.
import icons { Icon }
import widgets/dialog
import widgets/toasts
import widgets/tooltips
import ./rules/crackle { Crackle }
import ./rules/glaze { Glaze }
import ./state/diary
import ./state/game
import ./state/hands
import ./state/keys
import ./state/kiln
import ./state/pings
import ./state/replay
import ./state/returns  // It has only tasks, which start with the page.
import ./state/ring
import ./views/guide { Guide }
import ./views/shelf { Shelf }
import ./views/stage { Stage }
import ./views/verdict { Verdict }
import ./views/welcome { Welcome }

// Every crack on the page was opened by a Glaze, and so in the cell under the most stress.
claim never uses Crackle.add except [Glaze.open]

var is_choosing = false

view Page() {
  <main
    class="dark"
    on.keydown={keys.press(event)}
    on.focusin={ring.follow_focus(event)}
    on.pointerup={hands.lift_anywhere(event)}
  >
    <Masthead/>
    <Stage/>
    <div class="panel">
      match game.search {
        none => <Welcome/>
        some(search) if diary.has_picked => <Verdict search={search}/>
        some(search) => <Guide search={search}/>
      }
      if replay.has_shown_first {
        <div class="pair">
          <button on.click={shelf.copy_link()}><Icon name={icons.link}/>"Copy link"</button>
          <button class="primary" on.click={@is_choosing = true}>"Fire another bowl"</button>
        </div>
      }
    </div>
    if @is_choosing { <Shelf on.close={@is_choosing = false}/> }
    <dialog.ConfirmDialog/>
    <toasts.ToastList/>
    <tooltips.Tooltips/>
  </main>
}

view Masthead() {
  <header>
    <hgroup>
      <h1>"The First Crack"</h1>
      <p>"{kiln.ware.title} no. {kiln.number}"</p>
    </hgroup>
    // It's well away from her pick's button, so that a double tap there can't lose the verdict.
    if game.search is not none {
      <button class="ghost small start-over" on.click={game.ask_to_start_over()}>
        "Start over"
      </button>
    }
    <button
      class="ghost icon"
      aria-label="Sound"
      data-tip="Sound"
      aria-pressed={pings.is_on}
      on.click={pings.toggle()}
    >
      <Icon name={if pings.is_on { icons.volume_2 } else { icons.volume_x }}/>
    </button>
    <button
      class="ghost icon"
      aria-label="Other bowls"
      data-tip="Other bowls"
      on.click={@is_choosing = true}
    >
      <Icon name={icons.shuffle}/>
    </button>
  </header>
}
