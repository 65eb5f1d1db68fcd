import test_tabs { wait }
import ../playing { click_spot, first_bowl, next_older, start_search, text_of }

with test_tabs

test "a reload keeps her thread" {
  set_time_limit(120s)
  (tab, crackle) = (start_search(), first_bowl())
  click_spot(tab, crackle, next_older(crackle, route.starting_spot(crackle).rank))
  tab.reload()
  wait(1s)
  expect text_of(tab, ".note h2, .score dd, .lede strong") == "Older!|1|0|0"
}
