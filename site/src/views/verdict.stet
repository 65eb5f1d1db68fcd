// What the viewer reads while the replay tests her pick.
import icons { Icon }
import ../rules/search { Search }
import ../rules/thread { Junction, Leg, junctions_along }
import ../rules/timeline
import ../state/game
import ../state/replay
import ./guide { Score }

pub view Verdict(search: Search) {
  live pick = search.thread.pin.rank

  <section class="verdict">
    <div class="note" class.wrong={replay.has_shown_first and @pick != 0} role="status">
      if not replay.has_shown_first {
        <h2>"Back into the fire"</h2>
        <p>"The bowl will cool just as it did before. Will it crack along your dotted line?"</p>
      } else if game.way_back is some(way) {
        <h2>"Yours was crack no. {number_of(@pick)}"</h2>
        <p>
          "The first, in gold, was {junctions_along(way).size.with_noun("junction", "junctions")} further back. "
          "It’s the only one that meets the rim at both ends."
        </p>
      } else {
        <h2><strong>"You found the first crack"</strong></h2>
        <p>
          "It ran from rim to rim, with nothing to stop it. {praise(search.junction_count(), game.fewest_junctions)}"
        </p>
      }
    </div>
    <Controls/>
    if replay.has_shown_first {
      <Score search={search}/>
      <Chain
        class="thread"
        legs={search.thread.legs}
        title="Your thread. Cracks are numbered in the order in which they opened."
      />
      if game.way_back is some(way) {
        <Chain class="way-back" legs={way} title="The shortest way back from your pick"/>
      }
      <p class="aside reading" role="status">
        if replay.studied is some(junction) {
          "{number_of(junction.older())} runs through, so it’s the older. "
          "{number_of(junction.younger())} stops against it."
        } else {
          "Choose a junction to see its T up close."
        }
      </p>
    }
  </section>
}

fn praise(junctions: Int, fewest: Int) -> Text {
  if junctions == 0 { return "You leapt straight onto it." }
  if junctions == fewest { return "No way back has fewer junctions than yours." }
  if junctions < fewest {
    return "You cut across by a younger crack. By older ones alone, the shortest way back has {fewest} junctions."
  }

  "The shortest way back has {fewest.with_noun("junction", "junctions")}."
}

expect praise(0, 0) == "You leapt straight onto it."
expect praise(7, 5) == "The shortest way back has 5 junctions."
expect praise(4, 5).starts_with("You cut across by a younger crack.")

view Controls() {
  <div class="replay">
    <p class="gauges">
      <span>"{replay.temperature.with_commas()} °C"</span>
      <span>"{replay.opened.with_commas()} of {replay.crack_count.with_commas()} cracks"</span>
    </p>
    <button
      class="icon"
      aria-label={if replay.is_playing { "Pause" } else { "Play" }}
      autofocus
      on.click={if replay.is_playing { replay.pause() } else { replay.play() }}
    >
      <Icon name={if replay.is_playing { icons.pause } else { icons.play }}/>
    </button>
    <input
      type="range"
      aria-label="Seconds into the replay"
      min="0"
      max={timeline.seconds_long}
      step="0.05"
      value={replay.seconds}
      on.input={replay.wind_to(value)}
    />
  </div>
}

// The cracks of a thread or a way back. Each lights up when the replay reaches it.
view Chain(legs: [Leg], title: Str, ...div) {
  live junctions = junctions_along(legs)

  <div class="chain" ...>
    <p class="aside"><span class="swatch"></span>{title}</p>
    <ol aria-label={title}>
      for i, leg in legs key i {
        <li class.opened={leg.rank < replay.opened}>
          if @junctions.get(i - 1) is some(junction) { <Link junction={junction}/> }
          <span class="crack">{number_of(leg.rank)}</span>
        </li>
      }
    </ol>
  </div>
}

view Link(junction: Junction) {
  live name = "Junction from {number_of(junction.from)} to {number_of(junction.to)}"

  <button
    class="junction"
    class.misread={junction.is_misread()}
    aria-label={if junction.is_misread() { "{@name}, misread" } else { @name }}
    aria-current={replay.studied == junction}
    on.click={game.study(junction)}
  >
    if junction.is_misread() { "misread" }
    <Icon name={icons.arrow_right}/>
  </button>
}

fn number_of(rank: Int) -> Text { (rank + 1).with_commas() }
