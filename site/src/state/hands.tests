import test_tabs { wait }
import ../playing { click_spot, drag, first_bowl, next_older, pixel_of, start_search, text_of }
import ../rules/route { starting_spot }

with test_tabs

test "a double click on an older crack is one step, even at the edge of the lens" {
  set_time_limit(120s)
  (tab, crackle) = (start_search(), first_bowl())
  edge = vec2(266.0, 120.0)
  drag(tab, pixel_of(tab, crackle, next_older(crackle, starting_spot(crackle).rank)), edge)
  tab.set_frame_rate(20)
  wait(250ms)
  drag(tab, edge, edge)
  wait(150ms)
  drag(tab, edge, edge)
  expect text_of(tab, ".note h2, .score dd") == "Older!|1|0|0"
}

test "pressing Enter twice for a hint isn't a misreading" {
  set_time_limit(120s)
  (tab, crackle) = (start_search(), first_bowl())
  click_spot(tab, crackle, next_older(crackle, starting_spot(crackle).rank))
  tab.press_in("Hint", "enter")
  wait(150ms)
  tab.press("enter")
  expect text_of(tab, ".note h2, .score dd") == "Here is your whole crack|1|0|1"
}
