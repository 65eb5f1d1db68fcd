// A glaze that's cooling. It decides which cell cracks next, and its caller says only how.
import ./cell { Cell, Corner, Cut, Tension, leads_inward, split, stress_of }
import ./chart { Chart }
import ./crackle { Anchor, Crack, Crackle }
import ./point { Point }
import ./segment { Segment }

pub type Glaze { pub readonly crackle: Crackle, cells: Heap<Cell>, tension: Tension, walls: Chart }
  // Each crack makes two cells of one.
  claim @cells.size == @crackle.cracks.size + 1
  // A cell's stress is never out of date.
  claim every piece in @cells.items() { piece.stress == stress_of(piece.outline, @tension) }
  claim is_heap(@cells.items(), is_more_stressed)
  // A cell's corners are real points of the rim and the cracks.
  claim every piece in @cells.items() { lies_on(piece.outline, @crackle) }
  // No step of the rim or of a crack is missing from the chart.
  claim every step in 0..@crackle.rim.size { @walls.has(Segment.of_loop(@crackle.rim, step)) }
  claim every crack in @crackle.cracks { @walls.has_path(crack.path) }

spec fn lies_on(outline: [Corner], crackle: Crackle) -> Bool {
  opaque
  every corner in outline { crackle.has_point(corner.anchor, corner.point) }
}

fn is_more_stressed(a: Cell, b: Cell) -> Bool { a.stress > b.stress }

fn cell_within(take outline: List<Corner>, tension: Tension) -> Cell {
  stress = stress_of(outline, tension)
  Cell { outline, stress }
}

// A glaze that's still in one piece.
pub fn Glaze.new(rim: [Point], tension: Tension) -> Glaze {
  claim result.crackle.cracks.is_empty()

  outline = List.filled_by(rim.size, step => Corner {
    point: rim[step],
    anchor: Anchor { wall: :rim, step },
  })

  var cells = Heap<Cell>()
  cells.push(cell_within(outline, tension), is_more_stressed)
  var walls = Chart()
  for step in 0..rim.size { walls.add(Segment.of_loop(rim, step)) }
  Glaze { crackle: Crackle(rim), cells, tension, walls }
}

pub fn Glaze.most_stressed(self) -> read Cell {
  claim @cells.items().has(result)
  claim every other in @cells.items() {
    stress_of(other.outline, @tension) <= stress_of(result.outline, @tension)
  }

  @cells.peek() else panic("a glaze has at least one cell")
}

// Whether the cut joins two corners of the most stressed cell from inside, makes a clear T at each,
// and touches no wall on the way.
pub fn Glaze.allows(self, cut: Cut) -> Bool {
  outline = @most_stressed().outline
  cut.to < outline.size
    and @crackle.plan(outline[cut.from].anchor, cut.between, outline[cut.to].anchor) is some(crack)
    and leads_inward(outline, cut.from, crack.path[1])
    and leads_inward(outline, cut.to, crack.path[crack.path.size - 2])
    and @walls.is_clear(crack.path)
}

// Opens the next crack.
pub fn Glaze.open(edit self, cut: Cut) {
  proved require @allows(cut)
  spec rank = old @crackle.cracks.size
  spec broken = old @most_stressed()

  // It runs between two corners of the cell that was under the most stress.
  claim @crackle.cracks.size == rank + 1
  claim @crackle.cracks[rank].start == broken.outline[cut.from].anchor
  claim @crackle.cracks[rank].end == broken.outline[cut.to].anchor

  // Both of its ends lead into that cell, and the Crackle's claims say that it crosses no wall.
  claim @crackle.cracks[rank] is Crack { path, .. }
    and path[0] == broken.outline[cut.from].point
    and path[path.size - 1] == broken.outline[cut.to].point
    and leads_inward(broken.outline, cut.from, path[1])
    and leads_inward(broken.outline, cut.to, path[path.size - 2])

  // The glaze on each side of it becomes a cell.
  spec halves = split(broken.outline, cut, rank)
  claim any piece in @cells.items() { piece.outline == halves.0 }
  claim any piece in @cells.items() { piece.outline == halves.1 }

  // No other cell changes, and nor does any older crack.
  claim every other in old @cells.items() { other == broken or @cells.items().has(other) }
  claim every older, crack in old @crackle.cracks { @crackle.cracks[older] == crack }

  Cell { outline, .. } = @cells.pop(is_more_stressed) else panic("a glaze has at least one cell")
  prove outline == broken.outline
  (one_side, other_side) = split(outline, cut, @crackle.cracks.size)
  @crackle.add(outline[cut.from].anchor, cut.between, outline[cut.to].anchor)
  prove every piece in old @cells.items() { lies_on(piece.outline, @crackle) } by {
    stays_on(piece.outline, old @crackle, @crackle)
  }

  proof half_lies_on(one_side, outline, cut, rank, @crackle)
  proof half_lies_on(other_side, outline, cut, rank, @crackle)
  proof tips_are_corners(outline, cut, rank, @crackle)
  @walls.add_path(@crackle.cracks[@crackle.cracks.size - 1].path)
  @cells.push(cell_within(one_side, @tension), is_more_stressed)
  @cells.push(cell_within(other_side, @tension), is_more_stressed)
}

proof fn stays_on(outline: [Corner], before: Crackle, after: Crackle) {
  require lies_on(outline, before) and after.rim == before.rim
  require after.cracks.size >= before.cracks.size
  require every rank, crack in before.cracks { after.cracks[rank] == crack }
  claim lies_on(outline, after)
}

proof fn half_lies_on(half: [Corner], whole: [Corner], cut: Cut, rank: Int, crackle: Crackle) {
  require lies_on(whole, crackle) and cell.is_made_of(half, whole, cut, rank)
  require crackle.cracks.get(rank) is some(crack)
    and crack.path[1..crack.path.size - 1] == cut.between
  claim lies_on(half, crackle)
}

proof fn tips_are_corners(outline: [Corner], cut: Cut, rank: Int, crackle: Crackle) {
  require lies_on(outline, crackle) and cut.to < outline.size and 0 <= rank < crackle.cracks.size

  spec crack = crackle.cracks[rank]

  require crack.start == outline[cut.from].anchor and crack.end == outline[cut.to].anchor

  claim crack.path[0] == outline[cut.from].point
  claim crack.path[crack.path.size - 1] == outline[cut.to].point
}
