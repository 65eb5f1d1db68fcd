// The bowl that's on the table.
import worker
import ../rules/bowl { Bowl, Ware, cool }
import ./lens

pub var ware = Ware.celadon
pub var number = 1

// It's none while the bowl is cooling.
pub var cooled: Frozen<Bowl>? = none

pub action fire(next_ware: Ware, next_number: Int) {
  restart if running

  @ware = next_ware
  @number = next_number
  @cooled = none
  lens.reset(next_ware.radius)

  // A worker keeps the page awake meanwhile, but the page can do without one.
  fired = await worker.run(() => cool(next_ware, next_number))
  @cooled = Frozen.of(fired else cool(next_ware, next_number))
}
