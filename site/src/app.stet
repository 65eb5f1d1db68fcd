// The First Crack: read the junctions in a bowl's glaze, to find the crack that opened first.
import ./state/game
import ./state/kiln
import ./views/stage { Stage }
import ./views/welcome { Welcome }
import ./views/guide { Guide }

task fire_first_bowl { kiln.fire(:celadon, 1) }

view Page() {
  <main class="dark">
    <div class="panel">
      <header>
        <h1>"The First Crack"</h1>
      </header>
      if game.search is some(search) { <Guide search={search}/> } else { <Welcome/> }
    </div>
    <Stage/>
  </main>
}
