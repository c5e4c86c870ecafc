import test_tabs { BrowserTab, css, wait }
import ../driver { listed, number_in, stock, use_tool }
import ../viewer { open_map }

with test_tabs

fn open_running() -> BrowserTab {
  tab = open_map(900, 600).tab
  tab.set_frame_rate(4)
  tab
}

fn glass_in(tab: BrowserTab) -> Int { number_in(stock(tab)[0].replace(" km", "")) }

fn counts_in(tab: BrowserTab) -> List<Int> { tab.texts(css(".tally dd")).map(it => number_in(it)) }

// The first tab has been in a rush for 40 seconds when the second opens.
fn open_late(first: BrowserTab) -> BrowserTab {
  first.click("Rush")
  wait(40s)
  second = open_running()
  wait(3s)
  expect counts_in(second)[0] < counts_in(first)[0]
  second
}

test "a second tab that goes to a puzzle leaves the first its glass and its counts" {
  set_time_limit(8m)
  tab = open_running()
  other = open_late(tab)
  before = (glass_in(tab), counts_in(tab))
  other.click("The knot")
  expect (glass_in(tab), counts_in(tab)) == before
}

test "a fiber that's laid in a second tab costs the first just its price, and starting over clears both" {
  set_time_limit(8m)
  tab = open_running()
  other = open_late(tab)
  (glass, counts) = (glass_in(tab), counts_in(tab))
  use_tool(other, "Fiber", ["Farrow", "Halden"])
  expect listed(tab).has("Remove the fiber between Farrow and Halden")
  expect (glass_in(tab), counts_in(tab)) == (glass - 320, counts)

  for button in ["Start over", "Clear it"] { other.click(button) }
  expect (glass_in(tab), counts_in(tab)) == (700, [0, 0, 0])
}
