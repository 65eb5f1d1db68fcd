// Her moves on each bowl. The tab keeps them, so they outlast a reload, or Back and Forward, and a
// link still opens an unmarked bowl elsewhere.
import storage
import widgets/toasts
import ../rules/moves { Move }
import ../rules/thread { Kind }
import ./kiln

// Back or Forward can bring this page out of the browser's cache, after another page of the tab has
// written here.
pub var outside_changes = 0

live by_bowl = storage.slot(
  "moves",
  Map<Text, List<Move>>(),
  area: :session,
  shows_notice: false,
  on.outside_change: @outside_changes += 1,
)

live bowl_name = "{kiln.ware.name} {kiln.number}"

// It's none until she takes the magnifier to the bowl that's on the table.
pub live moves_made: List<Move>? = @by_bowl.value.get(@bowl_name)

// Nothing else says whether she has picked, so the verdict can't be at odds with her search.
pub live has_picked = @moves_made is some(made) and made.has(:pick)

// The slot's own notice would lie over her pick's button on a phone.
task warn_if_unsaved {
  run while @by_bowl.has_failed

  toasts.show("This browser won’t keep your thread, so a reload would lose it.")
}

pub fn begin(kind: Kind) {
  name = @bowl_name
  @by_bowl.change(it => it[name] = if kind == :by_eye { [:go_by_eye] } else { [] })
}

pub fn record(move: Move) {
  name = @bowl_name
  @by_bowl.change(it => it.get_or_insert(name, []).push(move))
}

pub fn forget() {
  name = @bowl_name
  @by_bowl.change(it => it.retain((other, _) => other != name))
}
