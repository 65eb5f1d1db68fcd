// A small plan of the bowl, which shows where the magnifier is and where the thread has been.
import ../rules/point { Point }
import ../state/game
import ../state/kiln
import ../state/lens

pub view Plan() {
  live radius = kiln.ware.radius

  <svg
    class="plan"
    viewBox="{-1.12 * @radius} {-1.12 * @radius} {2.24 * @radius} {2.24 * @radius}"
    role="img"
    aria-label="Where the magnifier is on the bowl"
  >
    <circle class="plan-bowl" r={@radius}/>
    <ThreadAndPin/>
    <circle
      class="plan-lens"
      cx={lens.sight.center.x}
      cy={lens.sight.center.y}
      r={lens.sight.span / 2.0}
    />
  </svg>
}

view ThreadAndPin() {
  bowl = kiln.cooled else return
  search = game.search else return

  for i, leg in search.thread.legs key i {
    <polyline points={coordinates(leg.points(bowl.crackle))}/>
  }

  pin = search.thread.pin.point(bowl.crackle).place()

  <circle class="plan-pin" cx={pin.x} cy={pin.y} r={bowl.ware.radius / 20.0}/>
}

fn coordinates(points: [Point]) -> Text {
  points.map(point => "{point.place().x},{point.place().y}").join(" ")
}
