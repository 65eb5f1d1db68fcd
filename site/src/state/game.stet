// The viewer's search of the bowl that's on the table.
import ../rules/aim
import ../rules/bowl { Ware }
import ../rules/search { Search }
import ../rules/light { Light }
import ../rules/moves { search_after }
import ../rules/point { Vector }
import ../rules/route
import ../rules/timeline
import ../rules/thread { Junction, Kind, Leg, Spot }
import ./diary
import ./easing { ease }
import ./kiln
import ./lens
import ./pings
import ./replay

live start: Spot? = kiln.cooled.map(bowl => route.starting_spot(bowl.crackle))

// It's none until she takes the magnifier. It follows from the diary, so none of it goes unsaved.
pub live search: Search? = match (kiln.cooled, @start, diary.moves_made) {
  (some(bowl), some(spot), some(made)) => search_after(bowl.crackle, spot, made)
  else => none
}

// How far the ripple from her latest junction has spread, from 0 to 1.
pub var ripple = 1.0

live junctions_to_first = if kiln.cooled is some(bowl) {
  route.junctions_to_first(bowl.crackle)
} else {
  List<Int>()
}

// It's from where her thread starts.
pub live fewest_junctions = if @search is some(search) {
  @junctions_to_first[search.thread.legs[0].rank]
} else {
  0
}

// It's none unless the replay has shown that her pick was wrong.
pub live way_back: List<Leg>? = match (kiln.cooled, @search) {
  (some(bowl), some(search)) if replay.has_shown_first and search.thread.pin.rank != 0 => {
    route.way_back(bowl.crackle, search.thread.pin)
  }
  else => none
}

pub fn set_table(ware: Ware, number: Int) {
  replay.clear()
  kiln.fire(ware, number)
}

// What was shown of one search mustn't linger over another.
task clear_table {
  restart on diary.outside_changes

  replay.clear()
  lens.reset(kiln.ware.radius)
}

// A search is taken up when she begins it, and again whenever she comes back to its bowl.
task take_up_search {
  run while @search is not none
  restart on diary.outside_changes

  bowl = kiln.cooled else return
  current = @search else return
  if diary.has_picked {
    replay.wind_to(timeline.seconds_long)
  } else {
    Window.focus("glass")

    // How close the lens drops depends on the canvas, which may have only just appeared.
    await until lens.is_measured
    lens.drop_onto(current.thread.pin.point(bowl.crackle).place())
  }
}

pub fn begin(kind: Kind) { diary.begin(kind) }

// The spot that a tap on this pixel would choose. There's none outside the lens, or after her pick.
pub fn spot_at(pixel: Vector, reach_in_pixels: F64) -> Spot? {
  bowl = try kiln.cooled
  current = try @search
  if replay.is_on or not lens.covers(pixel) { return none }
  reach = reach_in_pixels / lens.sight.pixels_per_millimeter(lens.frame)
  place = lens.sight.to_bowl(lens.frame, pixel)
  aim.spot_near(bowl.crackle, current.thread.pin.rank, place, reach, current.thread.kind)
}

// The light on the spot that a tap on this pixel would choose.
pub fn light_at(pixel: Vector, reach_in_pixels: F64) -> Light? {
  ring = try spot_at(pixel, reach_in_pixels)
  bowl = try kiln.cooled
  current = try @search
  Light.around(bowl.crackle, ring, lens.sight.to_bowl(lens.frame, pixel), current.thread.kind)
}

pub fn choose(spot: Spot) {
  bowl = kiln.cooled else return
  junctions_before = (@search else return).junction_count()
  diary.record(:choose(spot.rank, spot.step))
  current = @search else return
  if current.thread.pin == spot { lens.keep_in_view(spot.point(bowl.crackle).place()) }
  if current.junction_count() > junctions_before {
    spread_ripple()
    pings.junction(current.junction_count())
  }
}

action spread_ripple() {
  restart if running

  await ease(700ms, share => @ripple = share)
  @ripple = 1.0
}

pub fn leap() { diary.record(:leap) }

pub fn step_back() {
  bowl = kiln.cooled else return
  diary.record(:step_back)
  current = @search else return
  lens.center_on(current.thread.pin.point(bowl.crackle).place())
}

pub fn take_hint() {
  bowl = kiln.cooled else return
  current = @search else return
  diary.record(:take_hint)
  lens.take_in(bowl.crackle.cracks[current.thread.pin.rank].path.map(point => point.place()))
}

pub fn return_to_pin() {
  bowl = kiln.cooled else return
  current = @search else return
  lens.take_in([current.thread.pin.point(bowl.crackle).place()])
}

// Her pick is the crack that her pin is on.
pub fn make_pick() {
  diary.record(:pick)
  lens.put_away()
  replay.play()
}

pub fn study(junction: Junction) {
  bowl = kiln.cooled else return
  replay.study(junction)
  lens.close_in_on(junction.point(bowl.crackle).place())
}

pub fn start_over() {
  diary.forget()
  replay.clear()
  lens.put_away()
}
