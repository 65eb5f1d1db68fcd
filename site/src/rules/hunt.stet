// One search for the first crack: the thread so far, the score, and what happened last.
import ./crackle { Crackle }
import ./trail { Spot, Trail }

// Within this many steps of a crack's tip, she has followed it to its end.
const near_tip = 4

pub type Event =
  | dropped
  | went_along
  | reached_rim
  | went_older(junction: Spot)
  | chose_younger(spot: Spot, junction: Spot)
  | chose_apart(spot: Spot)
  | leapt
  | took_hint

pub type Hunt {
  pub readonly trail: Trail,
  pub readonly latest: Event = :dropped,
  // These hold ranks, so that a crack counts once however often it's clicked or asked about.
  pub readonly misread: Set<Int> = Set(),
  pub readonly hinted: Set<Int> = Set(),
}

pub fn Hunt.new(start: Spot) -> Hunt { Hunt { trail: Trail(start) } }

pub fn Hunt.junction_count(self) -> Int { @trail.legs.size - 1 }

pub fn Hunt.choose(edit self, crackle: Crackle, spot: Spot) {
  require @trail.pin.is_on(crackle) and spot.is_on(crackle)

  // She's never marked wrong for a crack that isn't younger than her own.
  claim if spot.rank <= old @trail.pin.rank { identical(@misread, old @misread) }

  // A tap on her own crack, or on one that hers ends on, moves her pin there. No other tap does.
  spec held = old @trail.pin.rank
  spec is_way_back = crackle.cracks[held].ends_on(:crack(spot.rank))
  claim if spot.rank == held or is_way_back { @trail.pin == spot } else { @trail == old @trail }
  claim @junction_count() == old @junction_count() + if is_way_back { 1 } else { 0 }
  claim if is_way_back { @latest is :went_older(_) }

  // The misreadings are just the cracks that she has chosen and that stop against her own.
  spec is_misread = crackle.cracks[spot.rank].ends_on(:crack(held))
  claim (@latest is :chose_younger(_, _)) == is_misread
  claim every rank: Int {
    @misread.has(rank) == ((old @misread).has(rank) or (is_misread and rank == spot.rank))
  }

  // The end that she's told meets the rim is the one that she's nearer, and it really does.
  spec own = crackle.cracks[spot.rank]
  spec steps_left = own.path.size - 1 - spot.step
  claim if @latest == :reached_rim {
    @trail.pin == spot
      and ((spot.step < steps_left and own.start.wall == :rim)
        or (steps_left < spot.step and own.end.wall == :rim))
  }

  // Choosing the same spot twice, as with Enter, shouldn't take away the news of the first time.
  if spot == @trail.pin and @latest is :went_older(_) { return }
  @latest = match @trail.follow(crackle, spot) {
    :same => if is_at_rim(crackle, spot) { :reached_rim } else { :went_along }
    :older(junction) => :went_older(junction)
    :younger(junction) => {
      @misread.add(spot.rank)
      :chose_younger(spot, junction)
    }
    :apart => :chose_apart(spot)
  }
}

fn is_at_rim(crackle: Crackle, spot: Spot) -> Bool {
  crack = crackle.cracks[spot.rank]
  steps_left = crack.path.size - 1 - spot.step
  (crack.start.wall == :rim and spot.step < min(near_tip, steps_left))
    or (crack.end.wall == :rim and steps_left < min(near_tip, spot.step))
}

// Gives up the thread, and starts another on the unconnected crack that she has just chosen.
pub fn Hunt.leap(edit self) {
  :chose_apart(spot) = @latest else return
  @trail = Trail(spot)
  @latest = :leapt
}

pub fn Hunt.take_hint(edit self) {
  @hinted.add(@trail.pin.rank)
  @latest = :took_hint
}
