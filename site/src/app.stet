// The First Crack: read the junctions in a bowl's glaze, to find the crack that opened first.
import ./state/game
import ./state/kiln
import ./state/replay
import ./views/verdict { Verdict }
import ./views/stage { Stage }
import ./views/welcome { Welcome }
import ./views/guide { Guide }

task fire_first_bowl { kiln.fire(:celadon, 1) }

view Page() {
  <main class="dark">
    <div class="panel">
      <header>
        <h1>"The First Crack"</h1>
      </header>
      match game.search {
        none => <Welcome/>
        some(search) if replay.is_on => <Verdict search={search}/>
        some(search) => <Guide search={search}/>
      }
    </div>
    <Stage/>
  </main>
}
