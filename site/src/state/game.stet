// The viewer's search of the bowl that's on the table.
import ../rules/aim
import ../rules/bowl { Ware }
import ../rules/hunt { Hunt }
import ../rules/point { Vector }
import ../rules/route
import ../rules/trail { Spot }
import ./easing { ease }
import ./kiln
import ./lens
import ./pings
import ./replay

// It's none until she takes the magnifier.
pub var search: Hunt? = none

// How far the ripple from her latest junction has spread, from 0 to 1.
pub var ripple = 1.0

live junctions_to_first = if kiln.cooled is some(bowl) {
  route.junctions_to_first(bowl.crackle)
} else {
  List<Int>()
}

// These are from where her thread starts, and from where it ends.
pub live fewest_junctions = if @search is some(search) {
  @junctions_to_first[search.trail.legs[0].rank]
} else {
  0
}

pub live junctions_left = if @search is some(search) {
  @junctions_to_first[search.trail.pin.rank]
} else {
  0
}

pub fn set_table(ware: Ware, number: Int) {
  @search = none
  replay.clear()
  kiln.fire(ware, number)
}

pub fn begin() {
  bowl = kiln.cooled else return
  start = route.starting_spot(bowl.crackle)
  @search = Hunt(start)
  lens.drop_onto(start.point(bowl.crackle).place())
}

// The spot that a tap on this pixel would choose. There's none outside the lens, or after her pick.
pub fn spot_at(pixel: Vector, reach_in_pixels: F64) -> Spot? {
  bowl = try kiln.cooled
  held = (try @search).trail.pin.rank
  if replay.is_on or not lens.covers(pixel) { return none }
  reach = reach_in_pixels / lens.sight.pixels_per_millimeter(lens.frame)
  aim.spot_near(bowl.crackle, held, lens.sight.to_bowl(lens.frame, pixel), reach)
}

pub fn choose(spot: Spot) {
  bowl = kiln.cooled else return
  var current = @search else return
  junctions_before = current.junction_count()
  current.choose(bowl.crackle, spot)
  if current.trail.pin == spot { lens.keep_in_view(spot.point(bowl.crackle).place()) }
  if current.junction_count() > junctions_before {
    spread_ripple()
    pings.step_back(current.junction_count())
  }

  @search = current
}

action spread_ripple() {
  restart if running

  await ease(700ms, share => @ripple = share)
  @ripple = 1.0
}

pub fn leap() {
  if edit @search is some(current) { current.leap() }
}

pub fn take_hint() {
  bowl = kiln.cooled else return
  var current = @search else return
  current.take_hint()
  lens.take_in(bowl.crackle.cracks[current.trail.pin.rank].path.map(point => point.place()))
  @search = current
}

pub fn return_to_pin() {
  bowl = kiln.cooled else return
  current = @search else return
  lens.take_in([current.trail.pin.point(bowl.crackle).place()])
}

// Her pick is the crack that her pin is on.
pub fn make_pick() {
  lens.put_away()
  replay.play()
}
