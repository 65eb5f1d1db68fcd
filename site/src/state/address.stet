// The address names the bowl, so a link gives a friend the very same cracks.
import router
import ../rules/bowl { Ware }
import ./game
import ./kiln

const highest_number = 99_999

task follow_address {
  restart on router.url

  ware = Ware.from_name(router.query("ware") else "") else :celadon
  if router.query("number")?.to_int() is some(number) and 1 <= number <= highest_number {
    game.set_table(ware, number)
  } else {
    router.replace("?ware={ware.name}&number={another_number()}")
  }
}

pub fn go_to_new_bowl(ware: Ware) { router.push("?ware={ware.name}&number={another_number()}") }

// Any number but that of the bowl on the table.
fn another_number() -> Int {
  (kiln.number + Random.below(highest_number - 1)) % highest_number + 1
}
