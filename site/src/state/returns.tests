import random { Rng }
import test_tabs { BrowserTab, css, wait }
import ../playing {
  bowl_4242, color_of, first_bowl, is_pin_at, next_older, open_bowl, progress, red, spot_past,
  start_search, tap_along, tap_spot, text_of, wind_to,
}
import ../rules/crackle { Crackle }
import ../rules/route
import ../rules/thread { Spot }
import ../sight { glass, lens_center }

with test_tabs

type Deed = go_older | go_along | misread | tap_afar | leap | take_hint
type Absence = reload | other_bowl | fragment

// Does each deed once, in any order.
fn wander(tab: BrowserTab, crackle: Crackle, edit rng: Rng) {
  var deeds: List<Deed> = Deed.all, held = route.starting_spot(crackle).rank
  rng.shuffle(edit deeds)
  for deed in deeds {
    match deed {
      :go_older => {
        older = next_older(crackle, held)
        tap_spot(tab, crackle, older)
        held = older.rank
      }
      :go_along => tap_spot(tab, crackle, middle_of(crackle, held))
      :misread => if crackle.cracks.find_where(crack => crack.ends_on(:crack(held))) is some(rank) {
        tap_spot(tab, crackle, middle_of(crackle, rank))
      }
      :tap_afar => tap_spot(tab, crackle, middle_of(crackle, 2000 + rng.below(999)))
      :leap => {
        held = 100 + rng.below(400)
        tap_spot(tab, crackle, middle_of(crackle, held))
        tab.click("Start a new thread there")
      }
      :take_hint => tab.click("Hint")
    }

    wait(1s)
  }
}

fn middle_of(crackle: Crackle, rank: Int) -> Spot {
  Spot { rank, step: crackle.cracks[rank].path.size / 2 }
}

fn leave_and_return(tab: BrowserTab, absence: Absence) {
  match absence {
    :reload => tab.reload()
    :other_bowl => {
      tab.click("Other bowls")
      tab.click("Celadon bowl")
      wait(1s)
      tab.click("Take the magnifier")
      expect text_of(tab, ".note h2, .score dd") == "Among the finest cracks|0|0|0"
      tab.back()
    }
    :fragment => tab.visit("{tab.address()}#a")
  }

  wait(1s)
}

test "a reload keeps her thread" {
  set_time_limit(120s)
  (tab, crackle) = (start_search(:guided), first_bowl())
  tap_spot(tab, crackle, next_older(crackle, route.starting_spot(crackle).rank))
  tab.reload()
  wait(1s)
  expect text_of(tab, ".note h2, .score dd, .lede strong") == "Older!|1|0|0"
}

test "whatever she has done, and however she leaves, she comes back to it" {
  set_time_limit(240s)
  (tab, crackle) = (start_search(:guided), first_bowl())
  absence = each(Absence.reload, Absence.other_bowl, Absence.fragment)
  var rng = random.new(Int(absence))
  wander(tab, crackle, edit rng)
  searched = progress(tab)
  leave_and_return(tab, absence)
  expect tab.is_visible("Hint") and progress(tab) == searched

  tab.click("My pin is on the first crack")
  wind_to(tab, "24")
  verdict = text_of(tab, ".note, .score dd, .thread li, .gauges")
  leave_and_return(tab, absence)
  expect text_of(tab, ".note, .score dd, .thread li, .gauges") == verdict
}

test "after a reload, the lens is on her pin and the keys are on the bowl" {
  set_time_limit(120s)
  (tab, crackle) = (start_search(:guided), first_bowl())
  far = Spot { rank: 1, step: 60 }
  tap_spot(tab, crackle, far)
  tab.click("Start a new thread there")
  tab.reload()
  wait(4s)
  expect (lens_center(tab) - far.point(crackle).place()).length() < 0.01
  expect text_of(tab, ".magnification") == "×13.2"
  expect color_of(tab, crackle, far) == red and tab.is_focused(glass())

  // Another tab has the bowl unmarked.
  expect open_bowl().is_enabled("Take the magnifier")
}

test "she can play if nothing can be saved, or if what was saved can't be read" {
  set_time_limit(120s)
  (tab, crackle) = (open_bowl(), first_bowl())
  is_full = each(true, false)
  if is_full {
    tab.set_storage_full(true)
  } else {
    tab.store(:session, "moves", "[1, 2")
    tab.reload()
    wait(1s)
  }

  tab.click("Take the magnifier")
  wait(3s)
  expect tab.has_text(css("body"), "a reload would lose it") == is_full
  older = next_older(crackle, route.starting_spot(crackle).rank)
  tap_spot(tab, crackle, older)
  tab.click("Hint")
  wait(1s)
  tap_spot(tab, crackle, next_older(crackle, older.rank))
  expect text_of(tab, ".note h2, .score dd") == "Older!|2|0|1"
}

test "a reload keeps a search by eye, its steps back and the sound's switch" {
  set_time_limit(120s)
  (tab, crackle) = (start_search(:by_eye, number: 4242), bowl_4242())
  tab.click("Sound")
  tap_along(tab, crackle, [1717, 1494, 76, 142])
  tab.click("Step back")
  tab.reload()
  wait(1s)
  expect text_of(tab, ".score dd") == "2|By eye"
    and tab.attribute("Sound", "aria-pressed") == "false"
  expect is_pin_at(tab, crackle, spot_past(crackle, 1494, 76))
  for _ in 0..2 { tab.click("Step back") }
  expect is_pin_at(tab, crackle, route.starting_spot(crackle)) and tab.is_disabled("Step back")
}

test "a search that was saved before there were two kinds opens as guided" {
  set_time_limit(120s)
  tab = open_bowl(number: 4242)
  tab.store(
    :session,
    "moves",
    `{"celadon 4242":[{"choose":[2792,3]},{"choose":[1493,4]},"take_hint"]}`,
  )
  tab.reload()
  wait(1s)
  expect text_of(tab, ".note h2, .score dd") == "Here is your whole crack|1|1|1"
  tab.click("Step back")
  expect text_of(tab, ".score dd") == "0|1|1"
}
