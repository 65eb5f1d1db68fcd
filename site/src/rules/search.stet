// One search for the first crack: the thread so far, the score, and what happened last.
import ./crackle { Crackle }
import ./thread { Kind, Spot, Thread }

// Within this many steps of a crack's tip, she has followed it to its end.
const near_tip = 4

pub type Event =
  | dropped
  | went_along
  | reached_rim
  | went_older(meeting: Spot)
  | crossed
  | chose_younger(spot: Spot, meeting: Spot)
  | chose_apart(spot: Spot)
  | leapt
  | took_hint
  | stepped_back

pub type Search {
  pub readonly thread: Thread,
  pub readonly latest: Event = :dropped,
  // These hold ranks, so that a crack counts once however often it's clicked or asked about.
  pub readonly misread: Set<Int> = Set(),
  pub readonly hinted: Set<Int> = Set(),
  // Her thread and pin as they were just before each junction or leap that she hasn't taken back.
  pub readonly earlier: List<Thread> = [],
}
  // There's a step back for every junction, so she can always get back to her thread's start.
  claim @thread.legs.size - 1 <= @earlier.size
  claim every i, thread in @earlier { thread.legs.size - 1 <= i and thread.kind == @thread.kind }
  // By eye, there's no news and no count that could tell her a crack's age, or where it ends.
  claim if @thread.kind == :by_eye {
    @latest is :dropped | :went_along | :crossed | :chose_apart(_) | :leapt | :stepped_back
      and @misread.is_empty()
      and @hinted.is_empty()
  }

pub fn Search.new(start: Spot, kind: Kind) -> Search { Search { thread: Thread(start, kind) } }

pub fn Search.is_by_eye(self) -> Bool { @thread.kind == :by_eye }

pub fn Search.junction_count(self) -> Int { @thread.legs.size - 1 }

pub fn Search.choose(edit self, crackle: Crackle, spot: Spot) {
  require @thread.pin.is_on(crackle) and spot.is_on(crackle)

  // She's never marked wrong for a crack that isn't younger than her own.
  claim if spot.rank <= old @thread.pin.rank { identical(@misread, old @misread) }

  // A tap on her own crack, or on one that hers ends on, moves her pin there. By eye, so does a tap
  // on one that ends on hers. No other tap does.
  spec held = old @thread.pin.rank
  spec is_way_back = crackle.cracks[held].ends_on(:crack(spot.rank))
  spec is_younger = crackle.cracks[spot.rank].ends_on(:crack(held))
  spec is_crossing = is_way_back or (is_younger and old @is_by_eye())
  claim @thread.kind == old @thread.kind
  claim if (old @thread).is_on(crackle) { @thread.is_on(crackle) }
  claim if spot.rank == held or is_crossing { @thread.pin == spot } else { @thread == old @thread }
  claim @junction_count() == old @junction_count() + if is_crossing { 1 } else { 0 }
  claim @earlier == if is_crossing { old @earlier + [old @thread] } else { old @earlier }

  // By eye, the news is the same whichever of the two is older.
  claim if is_crossing {
    if @is_by_eye() { @latest == :crossed } else { @latest is :went_older(_) }
  }

  // Guided, the misreadings are just the cracks that she has chosen and that stop against her own.
  spec is_misread = is_younger and not old @is_by_eye()
  claim (@latest is :chose_younger(_, _)) == is_misread
  claim every rank: Int {
    @misread.has(rank) == ((old @misread).has(rank) or (is_misread and rank == spot.rank))
  }

  // The end that she's told meets the rim is the one that she's nearer, and it really does.
  spec own = crackle.cracks[spot.rank]
  spec steps_left = own.path.size - 1 - spot.step
  claim if @latest == :reached_rim {
    @thread.pin == spot
      and ((spot.step < steps_left and own.start.wall == :rim)
        or (steps_left < spot.step and own.end.wall == :rim))
  }

  // Choosing the same spot twice, as with Enter, shouldn't take away the news of the first time.
  if spot == @thread.pin and @latest is :went_older(_) | :crossed { return }
  before = copy @thread
  reading = @thread.follow(crackle, spot)
  if @thread.legs.size > before.legs.size { @earlier.push(before) }
  @latest = match reading {
    :same if not @is_by_eye() and is_at_rim(crackle, spot) => :reached_rim
    :same => :went_along
    :older(_) | :younger(_) if @is_by_eye() => :crossed
    :older(meeting) => :went_older(meeting)
    :younger(meeting) => {
      @misread.add(spot.rank)
      :chose_younger(spot, meeting)
    }
    :apart => :chose_apart(spot)
  }
}

fn is_at_rim(crackle: Crackle, spot: Spot) -> Bool {
  crack = crackle.cracks[spot.rank]
  steps_left = crack.path.size - 1 - spot.step
  (crack.start.wall == :rim and spot.step < min(near_tip, steps_left))
    or (crack.end.wall == :rim and steps_left < min(near_tip, spot.step))
}

// Gives up the thread, and starts another on the unconnected crack that she has just chosen.
pub fn Search.leap(edit self) {
  claim if (old @latest) is :chose_apart(spot) {
    @thread == Thread(spot, old @thread.kind) and @earlier == old @earlier + [old @thread]
  } else {
    identical(self, old self)
  }

  :chose_apart(spot) = @latest else return
  fresh = Thread(spot, @thread.kind)
  @earlier.push(replace(edit @thread, fresh))
  @latest = :leapt
}

pub fn Search.can_step_back(self) -> Bool { not @earlier.is_empty() }

// Takes back her latest junction or leap.
pub fn Search.step_back(edit self) {
  claim if old @can_step_back() {
    old @earlier == @earlier + [@thread]
  } else {
    identical(self, old self)
  }

  claim identical(@misread, old @misread) and identical(@hinted, old @hinted)

  @thread = @earlier.pop() else return
  @latest = :stepped_back
}

pub fn Search.take_hint(edit self) {
  claim @thread == old @thread and @earlier == old @earlier

  if @is_by_eye() { return }
  @hinted.add(@thread.pin.rank)
  @latest = :took_hint
}
