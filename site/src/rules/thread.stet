// The thread that the viewer draws behind her, and the spots, legs and junctions that it's made of.
import ./crackle { Crack, Crackle }
import ./point { Point }

// One of a crack's points.
pub data Spot { rank: Int, step: Int }

pub fn Spot.is_on(self, crackle: Crackle) -> Bool {
  crackle.cracks.get(@rank) is some(crack) and 0 <= @step < crack.path.size
}

pub fn Spot.point(self, crackle: Crackle) -> Point { crackle.cracks[@rank].path[@step] }

// The part of one crack that her thread or a way back covers, from one of its steps to a later one.
pub data Leg { rank: Int, from: Int, to: Int }

pub fn Leg.between(rank: Int, one: Int, other: Int) -> Leg {
  Leg { rank, from: min(one, other), to: max(one, other) }
}

pub fn Leg.points(self, crackle: Crackle) -> [Point] { crackle.cracks[@rank].path[@from..=@to] }

// Where her thread or a way back leaves the crack of rank `from` for that of rank `to`. Two cracks
// meet only once.
pub data Junction { from: Int, to: Int }

pub fn Junction.is_misread(self) -> Bool { @to > @from }

pub fn Junction.older(self) -> Int { min(@from, @to) }

pub fn Junction.younger(self) -> Int { max(@from, @to) }

// Where it is on the older crack.
pub fn Junction.spot(self, crackle: Crackle) -> Spot {
  meeting_spot(crackle.cracks[@younger()], @older()) else panic("a thread's cracks meet")
}

pub fn Junction.point(self, crackle: Crackle) -> Point { @spot(crackle).point(crackle) }

// The two lines of its T, with arms of up to `reach` steps: the one that runs through, and the
// stem.
pub fn Junction.tee(self, crackle: Crackle, reach: Int) -> (Leg, Leg) {
  tip = crackle.cracks[@younger()].tip_on(:crack(@older()))
  (
    @spot(crackle).around(crackle, reach),
    Spot { rank: @younger(), step: tip }.around(crackle, reach),
  )
}

fn Spot.around(self, crackle: Crackle, reach: Int) -> Leg {
  last = crackle.cracks[@rank].path.size - 1
  Leg { rank: @rank, from: max(0, @step - reach), to: min(last, @step + reach) }
}

pub fn junctions_along(legs: [Leg]) -> List<Junction> {
  require legs.size > 0
  claim result.size == legs.size - 1
  claim every i, junction in result {
    junction.from == legs[i].rank and junction.to == legs[i + 1].rank
  }

  List.filled_by(legs.size - 1, i => Junction { from: legs[i].rank, to: legs[i + 1].rank })
}

// What a junction says about another crack, compared with the one that she's on. `meeting` is the
// spot of the older crack at which the younger one stops.
pub type Reading = same | older(meeting: Spot) | younger(meeting: Spot) | apart

// A guided search only lets her onto older cracks. By eye, she may go either way at a junction.
pub type Kind = guided | by_eye

// Whether a tap on the crack `tapped` takes someone who's on `held` through a junction.
pub fn Kind.crosses(self, crackle: Crackle, held: Int, tapped: Int) -> Bool {
  is_older = crackle.cracks[held].ends_on(:crack(tapped))
  match self {
    :guided => is_older
    :by_eye => is_older or crackle.cracks[tapped].ends_on(:crack(held))
  }
}

pub type Thread {
  pub readonly kind: Kind,
  pub readonly legs: List<Leg>,
  pub readonly pin: Spot,
  // The step at which she came onto the crack that she's on.
  entry: Int,
}
  claim @legs.size > 0 and @legs[@legs.size - 1].rank == @pin.rank
  // A guided thread only ever goes back in time, so it can't lead her in a circle.
  claim @kind == :by_eye or every later in 0..@legs.size {
    every earlier in 0..later { @legs[later].rank < @legs[earlier].rank }
  }

pub fn Thread.new(start: Spot, kind: Kind) -> Thread {
  leg = Leg.between(start.rank, start.step, start.step)
  Thread { kind, legs: [leg], pin: start, entry: start.step }
}

// Her pin is on the bowl, and each crack of the thread meets the next at a junction.
pub spec fn Thread.is_on(self, crackle: Crackle) -> Bool {
  @pin.is_on(crackle) and every i in 1..@legs.size {
    ends_on(crackle, @legs[i - 1].rank, @legs[i].rank)
      or ends_on(crackle, @legs[i].rank, @legs[i - 1].rank)
  }
}

pub spec fn ends_on(crackle: Crackle, stem: Int, wall: Int) -> Bool {
  crackle.cracks.get(stem) is some(crack) and crack.ends_on(:crack(wall))
}

pub fn Thread.misreadings(self) -> List<Junction> {
  junctions_along(@legs).filter(junction => junction.is_misread())
}

// A junction is marked exactly when the glaze shows that she went the wrong way: the crack that she
// went on to is the one that stops there.
pub proof fn marks_are_fair(crackle: Crackle, thread: Thread) {
  require thread.is_on(crackle)
  claim every junction in junctions_along(thread.legs) {
    junction.is_misread() == ends_on(crackle, junction.to, junction.from)
      and ends_on(crackle, junction.younger(), junction.older())
  }

  claim thread.misreadings()
    == junctions_along(thread.legs).filter(junction => ends_on(crackle, junction.to, junction.from))
}

pub fn read_junction(crackle: Crackle, held: Int, spot: Spot) -> Reading {
  require 0 <= held < crackle.cracks.size and spot.is_on(crackle)
  claim (result is :older(_)) == crackle.cracks[held].ends_on(:crack(spot.rank))
  claim (result is :younger(_)) == crackle.cracks[spot.rank].ends_on(:crack(held))

  // A junction never lies about which crack came first.
  claim match result {
    :same => spot.rank == held
    :older(_) => spot.rank < held
    :younger(_) => spot.rank > held
    :apart => spot.rank != held
  }

  // The junction that she's shown is the very point where the younger crack stops.
  claim if result is :older(meeting) {
    meeting.rank == spot.rank and stops_at(crackle, held, meeting)
  }

  claim if result is :younger(meeting) {
    meeting.rank == held and stops_at(crackle, spot.rank, meeting)
  }

  if spot.rank == held { return :same }
  if meeting_spot(crackle.cracks[held], spot.rank) is some(meeting) { return :older(meeting) }
  if meeting_spot(crackle.cracks[spot.rank], held) is some(meeting) { return :younger(meeting) }
  :apart
}

spec fn stops_at(crackle: Crackle, rank: Int, meeting: Spot) -> Bool {
  crackle.cracks.get(rank) is some(stem)
    and meeting.is_on(crackle)
    and stem.path.get(stem.tip_on(:crack(meeting.rank))) == meeting.point(crackle)
}

// The spot of the crack of this rank at which `stem` stops, if it does.
pub fn meeting_spot(stem: Crack, rank: Int) -> Spot? {
  if stem.start.wall == :crack(rank) { return Spot { rank, step: stem.start.step } }
  if stem.end.wall == :crack(rank) { return Spot { rank, step: stem.end.step } }
  none
}

// Moves the pin to a spot, if that's on her own crack or on one that she may cross to.
pub fn Thread.follow(edit self, crackle: Crackle, spot: Spot) -> Reading {
  require @pin.is_on(crackle) and spot.is_on(crackle)
  claim result == read_junction(crackle, old @pin.rank, spot)
  claim @kind == old @kind
  claim if (old self).is_on(crackle) { @is_on(crackle) }

  // The thread gains the crack that she crosses to, and keeps those that it had.
  claim @legs.size == old @legs.size + if @pin.rank == old @pin.rank { 0 } else { 1 }
  claim every i, leg in old @legs { @legs[i].rank == leg.rank }
  claim if result is :same | :older(_) or (result is :younger(_) and @kind == :by_eye) {
    @pin == spot
  } else {
    identical(self, old self)
  }

  reading = read_junction(crackle, @pin.rank, spot)
  if spot.rank == @pin.rank {
    @go_along(spot)
  } else if @kind.crosses(crackle, @pin.rank, spot.rank) {
    @cross(crackle, spot)
  }

  reading
}

fn Thread.go_along(edit self, spot: Spot) {
  proved require spot.rank == @pin.rank

  last = @legs.size - 1
  Leg { rank, from, to } = @legs[last]
  @legs[last] = Leg { rank, from: min(from, spot.step), to: max(to, spot.step) }
  @pin = spot
}

// Leaves her crack where it meets the one that `spot` is on.
fn Thread.cross(edit self, crackle: Crackle, spot: Spot) {
  proved require @kind == :by_eye or spot.rank < @pin.rank

  exit = step_where_met(crackle, @pin.rank, spot.rank)
  entry = step_where_met(crackle, spot.rank, @pin.rank)
  last = @legs.size - 1
  @legs[last] = Leg.between(@pin.rank, @entry, exit)
  @legs.push(Leg.between(spot.rank, entry, spot.step))
  @entry = entry
  @pin = spot
}

// The step of one crack at which it meets another, whichever of the two stops there.
fn step_where_met(crackle: Crackle, rank: Int, other: Int) -> Int {
  meeting_spot(crackle.cracks[other], rank)?.step else crackle.cracks[rank].tip_on(:crack(other))
}
