// The viewer's search of the bowl that's on the table.
import widgets/dialog
import ../rules/aim
import ../rules/bowl { Ware }
import ../rules/light { Light }
import ../rules/moves { search_after }
import ../rules/point { Vector }
import ../rules/route
import ../rules/search { Search }
import ../rules/thread { Junction, Kind, Leg, Spot }
import ./diary
import ./easing { ease }
import ./kiln
import ./lens
import ./parts { Part }
import ./pings
import ./replay

live start: Spot? = kiln.cooled.map(bowl => route.starting_spot(bowl.crackle))

// It's none until she takes the magnifier. It follows from the diary, so none of it goes unsaved.
pub live search: Search? = match (kiln.cooled, @start, diary.moves_made) {
  (some(bowl), some(spot), some(made)) => search_after(bowl.crackle, spot, made)
  else => none
}

// Where her pin is on the bowl, in millimeters.
pub live pin_place: Vector? = match (kiln.cooled, @search) {
  (some(bowl), some(search)) => search.thread.pin.point(bowl.crackle).place()
  else => none
}

live junction_count = @search?.junction_count() else 0

// How far the ripple from her latest junction has spread, from 0 to 1.
pub var ripple = 1.0

live junctions_to_first = if kiln.cooled is some(bowl) {
  route.junctions_to_first(bowl.crackle)
} else {
  List<Int>()
}

// It's from where her thread starts.
pub live fewest_junctions = if @search is some(search) {
  @junctions_to_first[search.thread.legs[0].rank]
} else {
  0
}

// It's none unless the replay has shown that her pick was wrong.
pub live way_back: List<Leg>? = match (kiln.cooled, @search) {
  (some(bowl), some(search)) if replay.has_shown_first and search.thread.pin.rank != 0 => {
    route.way_back(bowl.crackle, search.thread.pin)
  }
  else => none
}

pub fn set_table(ware: Ware, number: Int) {
  replay.clear()
  kiln.fire(ware, number)
}

pub fn begin(kind: Kind) { diary.begin(kind) }

// Its ring is the spot that a tap on this pixel would choose. There's none outside the lens, or
// after her pick.
pub fn light_at(pixel: Vector, reach_in_pixels: F64) -> Light? {
  if diary.has_picked or not lens.covers(pixel) { return none }
  bowl = try kiln.cooled
  thread = try @search?.thread
  place = lens.sight.to_bowl(lens.frame, pixel)
  reach = reach_in_pixels / lens.sight.pixels_per_millimeter(lens.frame)
  ring = try aim.spot_near(bowl.crackle, thread.pin.rank, place, reach, thread.kind)
  Light.around(bowl.crackle, ring, place, thread.kind)
}

pub fn choose(spot: Spot) {
  junctions_before = @junction_count
  diary.record(:choose(spot.rank, spot.step))
  if @search?.thread.pin == spot and @pin_place is some(place) { lens.keep_in_view(place) }
  if @junction_count > junctions_before {
    spread_ripple()
    pings.junction(@junction_count)
  }
}

action spread_ripple() {
  restart if running

  await ease(700ms, share => @ripple = share)
  @ripple = 1.0
}

pub fn leap() { diary.record(:leap) }

pub fn step_back() {
  diary.record(:step_back)
  if @pin_place is some(place) { lens.center_on(place) }
}

pub fn take_hint() {
  diary.record(:take_hint)
  if (kiln.cooled, @search) is (some(bowl), some(search)) {
    lens.take_in(bowl.crackle.cracks[search.thread.pin.rank].path.map(point => point.place()))
  }
}

pub fn return_to_pin() {
  if @pin_place is some(place) { lens.take_in([place]) }
}

// Her pick is the crack that her pin is on.
pub fn make_pick() {
  diary.record(:pick)
  lens.put_away()
  replay.play()
}

pub fn study(junction: Junction) {
  bowl = kiln.cooled else return
  replay.study(junction)
  lens.close_in_on(junction.point(bowl.crackle).place())
}

pub action ask_to_start_over() {
  skip if running

  is_sure = diary.has_picked
    or await dialog.confirm(
      "Forget this search?",
      detail: "Your thread and score on this bowl will be lost. Other bowls keep theirs.",
      accept: "Forget it",
      decline: "Keep searching",
      is_destructive: true,
    )

  if not is_sure { return }
  diary.forget()
  replay.clear()
  lens.put_away()
  Part.welcome.focus()
}
