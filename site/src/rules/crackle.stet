// The cracks of a bowl, in the order that they opened, and how they meet.
import ./point { Point }
import ./segment { Segment, keeps_off }
import ./tee { is_tee_at, runs_through }

// A junction stays this many steps from the tip of its wall, so that its T has two arms.
const shortest_arm = 2

// A junction has to look like a T whether she goes by one step of each arm, or by up to this many.
const longest_arm = 3

// What a crack can end on. A crack is known by its rank, which is how many opened before it.
pub type Wall = rim | crack(rank: Int)

// One of a wall's points.
pub data Anchor { wall: Wall, step: Int }

pub data Crack { path: List<Point>, start: Anchor, end: Anchor }

pub fn Crack.ends_on(self, wall: Wall) -> Bool { @start.wall == wall or @end.wall == wall }

// The step at which a crack meets a wall that it ends on.
pub fn Crack.tip_on(self, wall: Wall) -> Int {
  if @start.wall == wall { 0 } else { @path.size - 1 }
}

pub fn Crack.spans_bowl(self) -> Bool { @start.wall == :rim and @end.wall == :rim }

pub type Crackle {
  pub readonly rim: List<Point>,
  pub readonly cracks: List<Crack>,
  // Where each crack starts and ends.
  anchors: Set<Anchor>,
}
  // Each tip of a crack is exactly on the rim, or on the side of an older crack.
  claim every rank, crack in @cracks {
    crack.path.size >= 2
      and is_older(crack.start.wall, rank)
      and is_older(crack.end.wall, rank)
      and point_at(@rim, @cracks, crack.start) == crack.path[0]
      and point_at(@rim, @cracks, crack.end) == crack.path[crack.path.size - 1]
  }
  // Each tip makes a T, in which the wall is the line that runs through.
  claim every crack in @cracks {
    makes_tees(
      crack,
      path_of(@rim, @cracks, crack.start.wall),
      path_of(@rim, @cracks, crack.end.wall),
    )
  }
  // Between its tips, a crack touches neither the rim nor any older crack.
  claim every crack in @cracks { keeps_off_rim(crack.path, @rim) }
  claim every later in 0..@cracks.size {
    every earlier in 0..later { keeps_off_crack(@cracks[later].path, @cracks[earlier].path) }
  }
  // The puzzle has one answer: the first crack runs from rim to rim, and no other does.
  claim every rank, crack in @cracks { crack.spans_bowl() == (rank == 0) }
  // No two cracks end at the same point of a wall, or at neighboring points.
  claim every later in 0..@cracks.size {
    every earlier in 0..later {
      is_clear_of(@cracks[earlier], @cracks[later].start)
        and is_clear_of(@cracks[earlier], @cracks[later].end)
    }
  }
  claim every crack in @cracks { @anchors.has(crack.start) and @anchors.has(crack.end) }

pub spec fn is_older(wall: Wall, rank: Int) -> Bool {
  if wall is :crack(other) { 0 <= other < rank } else { true }
}

spec fn keeps_off_rim(path: [Point], rim: [Point]) -> Bool {
  every step in 0..rim.size { keeps_off(path, Segment.of_loop(rim, step)) }
}

spec fn keeps_off_crack(path: [Point], older: [Point]) -> Bool {
  every step in 1..older.size { keeps_off(path, Segment.of(older, step)) }
}

spec fn is_clear_of(crack: Crack, anchor: Anchor) -> Bool {
  are_apart(crack.start, anchor) and are_apart(crack.end, anchor)
}

spec fn are_apart(a: Anchor, b: Anchor) -> Bool {
  a.wall != b.wall or a.step - b.step > 1 or b.step - a.step > 1
}

// Returns none if there's no such point, or if it's too near the wall's tip to make a T.
pub fn point_at(rim: [Point], cracks: [Crack], anchor: Anchor) -> Point? {
  inner_point(path_of(rim, cracks, anchor.wall), anchor.step)
}

// A crack that hasn't opened has no points.
fn path_of(rim: [Point], cracks: [Crack], wall: Wall) -> [Point] {
  match wall {
    :rim => rim
    :crack(rank) => if 0 <= rank < cracks.size { cracks[rank].path } else { [] }
  }
}

fn inner_point(path: [Point], step: Int) -> Point? {
  claim if result is some(point) { 0 < step < path.size - 1 and point == path[step] }

  if shortest_arm <= step < path.size - shortest_arm { path[step] } else { none }
}

fn makes_tees(crack: Crack, start_wall: [Point], end_wall: [Point]) -> Bool {
  claim if result {
    crack.path.size > 3 and every reach in 1..=3 {
      runs_through(start_wall, crack.start.step, reach, crack.path[reach])
        and runs_through(end_wall, crack.end.step, reach, crack.path[crack.path.size - 1 - reach])
    }
  }

  Crack { path, start, end } = crack
  path.size > longest_arm and every reach in 1..=longest_arm {
    is_tee_at(start_wall, start.step, reach, path[reach])
      and is_tee_at(end_wall, end.step, reach, path[path.size - 1 - reach])
  }
}

pub fn Crackle.new(take rim: List<Point>) -> Crackle { Crackle { rim, cracks: [], anchors: Set() } }

// The anchor names this very point.
pub spec fn Crackle.has_point(self, anchor: Anchor, point: Point) -> Bool {
  path_of(@rim, @cracks, anchor.wall).get(anchor.step) == point
}

// Whether a crack ends here.
pub fn Crackle.has_junction(self, anchor: Anchor) -> Bool { @anchors.has(anchor) }

// Whether a new crack could end here. Two Ts that were side by side would read as a crossing.
pub fn Crackle.has_room_at(self, anchor: Anchor) -> Bool {
  point_at(@rim, @cracks, anchor) is not none
    and not @anchors.has(anchor)
    and not @anchors.has(Anchor { ..anchor, step: anchor.step - 1 })
    and not @anchors.has(Anchor { ..anchor, step: anchor.step + 1 })
}

// Only the first crack may return to the wall that it left. A second one from rim to rim would
// meet it nowhere, so no junction could say which of the two was older.
pub fn Crackle.can_join(self, start: Anchor, end: Anchor) -> Bool {
  (@cracks.is_empty() or start.wall != end.wall) and @has_room_at(start) and @has_room_at(end)
}

// The crack that would run from `start` through the points `between` to `end`. It's none if they
// can't be joined, or if it wouldn't make a T at each.
pub fn Crackle.plan(self, start: Anchor, between: [Point], end: Anchor) -> Crack? {
  if not @can_join(start, end) { return none }
  var path = List<Point>()
  path.push(try point_at(@rim, @cracks, start))
  path.extend(between)
  path.push(try point_at(@rim, @cracks, end))
  crack = Crack { path, start, end }
  if not makes_tees(crack, path_of(@rim, @cracks, start.wall), path_of(@rim, @cracks, end.wall)) {
    return none
  }

  crack
}

// Adds that crack, as the youngest. The caller looks for crossings, since that takes a Chart, which
// a finished bowl has no use for.
pub fn Crackle.add(edit self, start: Anchor, between: [Point], end: Anchor) {
  proved require if @plan(start, between, end) is some(crack) {
    keeps_off_rim(crack.path, @rim)
      and every older in @cracks { keeps_off_crack(crack.path, older.path) }
  }

  // The new crack takes the last place in the order, and every other keeps its own.
  claim @cracks.size == old @cracks.size + 1 and @rim == old @rim
  claim every rank, crack in old @cracks { @cracks[rank] == crack }
  claim @cracks.last() is some(crack)
    and crack.start == start
    and crack.end == end
    and crack.path[1..crack.path.size - 1] == between
  claim @cracks.last() == old @plan(start, between, end)

  @cracks.push(@plan(start, between, end) else panic("only a crack that fits is added"))
  @anchors.add(start)
  @anchors.add(end)
}
