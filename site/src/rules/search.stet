// One search for the first crack: the thread so far, the score, and what happened last.
import ./crackle { Crackle }
import ./trail { Kind, Spot, Trail }

// Within this many steps of a crack's tip, she has followed it to its end.
const near_tip = 4

pub type Event =
  | dropped
  | went_along
  | reached_rim
  | went_older(junction: Spot)
  | crossed
  | chose_younger(spot: Spot, junction: Spot)
  | chose_apart(spot: Spot)
  | leapt
  | took_hint
  | stepped_back

pub type Search {
  pub readonly trail: Trail,
  pub readonly latest: Event = :dropped,
  // These hold ranks, so that a crack counts once however often it's clicked or asked about.
  pub readonly misread: Set<Int> = Set(),
  pub readonly hinted: Set<Int> = Set(),
  // Her thread and pin as they were just before each junction or leap that she hasn't taken back.
  pub readonly earlier: List<Trail> = [],
}
  // There's a step back for every junction, so she can always get back to her thread's start.
  claim @trail.legs.size - 1 <= @earlier.size
  claim every i, trail in @earlier { trail.legs.size - 1 <= i and trail.kind == @trail.kind }
  // By eye, there's no news and no count that could tell her a crack's age, or where it ends.
  claim if @trail.kind == :by_eye {
    @latest is :dropped | :went_along | :crossed | :chose_apart(_) | :leapt | :stepped_back
      and @misread.is_empty()
      and @hinted.is_empty()
  }

pub fn Search.new(start: Spot, kind: Kind) -> Search { Search { trail: Trail(start, kind) } }

pub fn Search.is_by_eye(self) -> Bool { @trail.kind == :by_eye }

pub fn Search.junction_count(self) -> Int { @trail.legs.size - 1 }

pub fn Search.choose(edit self, crackle: Crackle, spot: Spot) {
  require @trail.pin.is_on(crackle) and spot.is_on(crackle)

  // She's never marked wrong for a crack that isn't younger than her own.
  claim if spot.rank <= old @trail.pin.rank { identical(@misread, old @misread) }

  // A tap on her own crack, or on one that hers ends on, moves her pin there. By eye, so does a tap
  // on one that ends on hers. No other tap does.
  spec held = old @trail.pin.rank
  spec is_way_back = crackle.cracks[held].ends_on(:crack(spot.rank))
  spec is_younger = crackle.cracks[spot.rank].ends_on(:crack(held))
  spec is_crossing = is_way_back or (is_younger and old @is_by_eye())
  claim @trail.kind == old @trail.kind
  claim if (old @trail).is_on(crackle) { @trail.is_on(crackle) }
  claim if spot.rank == held or is_crossing { @trail.pin == spot } else { @trail == old @trail }
  claim @junction_count() == old @junction_count() + if is_crossing { 1 } else { 0 }
  claim @earlier == if is_crossing { old @earlier + [old @trail] } else { old @earlier }

  // By eye, the news is the same whichever of the two is older.
  claim if is_crossing {
    if @is_by_eye() { @latest == :crossed } else { @latest is :went_older(_) }
  }

  // Guided, the misreadings are just the cracks that she has chosen and that stop against her own.
  spec is_misread = is_younger and not old @is_by_eye()
  claim (@latest is :chose_younger(_, _)) == is_misread
  claim every rank: Int {
    @misread.has(rank) == ((old @misread).has(rank) or (is_misread and rank == spot.rank))
  }

  // The end that she's told meets the rim is the one that she's nearer, and it really does.
  spec own = crackle.cracks[spot.rank]
  spec steps_left = own.path.size - 1 - spot.step
  claim if @latest == :reached_rim {
    @trail.pin == spot
      and ((spot.step < steps_left and own.start.wall == :rim)
        or (steps_left < spot.step and own.end.wall == :rim))
  }

  // Choosing the same spot twice, as with Enter, shouldn't take away the news of the first time.
  if spot == @trail.pin and @latest is :went_older(_) | :crossed { return }
  before = copy @trail
  reading = @trail.follow(crackle, spot)
  if @trail.legs.size > before.legs.size { @earlier.push(before) }
  @latest = match reading {
    :same if not @is_by_eye() and is_at_rim(crackle, spot) => :reached_rim
    :same => :went_along
    :older(_) | :younger(_) if @is_by_eye() => :crossed
    :older(junction) => :went_older(junction)
    :younger(junction) => {
      @misread.add(spot.rank)
      :chose_younger(spot, junction)
    }
    :apart => :chose_apart(spot)
  }
}

fn is_at_rim(crackle: Crackle, spot: Spot) -> Bool {
  crack = crackle.cracks[spot.rank]
  steps_left = crack.path.size - 1 - spot.step
  (crack.start.wall == :rim and spot.step < min(near_tip, steps_left))
    or (crack.end.wall == :rim and steps_left < min(near_tip, spot.step))
}

// Gives up the thread, and starts another on the unconnected crack that she has just chosen.
pub fn Search.leap(edit self) {
  claim if (old @latest) is :chose_apart(spot) {
    @trail == Trail(spot, old @trail.kind) and @earlier == old @earlier + [old @trail]
  } else {
    identical(self, old self)
  }

  :chose_apart(spot) = @latest else return
  fresh = Trail(spot, @trail.kind)
  @earlier.push(replace(edit @trail, fresh))
  @latest = :leapt
}

pub fn Search.can_step_back(self) -> Bool { not @earlier.is_empty() }

// Takes back her latest junction or leap.
pub fn Search.step_back(edit self) {
  claim if old @can_step_back() {
    old @earlier == @earlier + [@trail]
  } else {
    identical(self, old self)
  }

  claim identical(@misread, old @misread) and identical(@hinted, old @hinted)

  @trail = @earlier.pop() else return
  @latest = :stepped_back
}

pub fn Search.take_hint(edit self) {
  claim @trail == old @trail and @earlier == old @earlier

  if @is_by_eye() { return }
  @hinted.add(@trail.pin.rank)
  @latest = :took_hint
}
