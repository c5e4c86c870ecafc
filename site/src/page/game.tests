import random
import test_tabs { BrowserTab, css, wait }
import ../driver { find, listed, number_in, stock, use_tool }
import ../viewer { open_map }

with test_tabs

fn open_running() -> BrowserTab {
  tab = open_map(900, 600).tab
  tab.set_frame_rate(4)
  tab
}

fn glass_in(tab: BrowserTab) -> Int { number_in(stock(tab)[0].replace(" km", "")) }

fn counts_in(tab: BrowserTab) -> List<Int> { tab.texts(css(".tally dd")).map(it => number_in(it)) }

// The first tab has been in a rush for 40 seconds when the second opens.
fn open_late(first: BrowserTab) -> BrowserTab {
  first.click("Rush")
  wait(40s)
  second = open_running()
  wait(3s)
  expect counts_in(second)[0] < counts_in(first)[0]
  second
}

test "a second tab that goes to a puzzle leaves the first its glass and its counts" {
  set_time_limit(8m)
  tab = open_running()
  other = open_late(tab)
  before = (glass_in(tab), counts_in(tab))
  other.click("The knot")
  expect (glass_in(tab), counts_in(tab)) == before
}

test "a fiber that's laid in a second tab costs the first just its price, and starting over clears both" {
  set_time_limit(8m)
  tab = open_running()
  other = open_late(tab)
  (glass, counts) = (glass_in(tab), counts_in(tab))
  use_tool(other, "Fiber", ["Farrow", "Halden"])
  expect listed(tab).has("Remove the fiber between Farrow and Halden")
  expect (glass_in(tab), counts_in(tab)) == (glass - 320, counts)

  for button in ["Start over", "Clear it"] { other.click(button) }
  expect (glass_in(tab), counts_in(tab)) == (700, [0, 0, 0])
}

test "starting over reaches a tab that has never saved, and one that's away in another scene" {
  set_time_limit(8m)
  (tab, other) = (open_running(), open_running())
  is_away = each(false, true)
  wait(10s)
  expect glass_in(tab) > 700
  if is_away { tab.click("The knot") }
  for button in ["Start over", "Clear it"] { other.click(button) }
  if is_away {
    other.click("Off")
    tab.click("Islands")
  }

  expect (glass_in(tab), counts_in(tab)) == (700, [0, 0, 0])
}

// ## Any deeds in any tabs

// What the tabs have shown of one scene since it was started over. `counts` has each tab's latest,
// and `best` the highest of any.
data Watched {
  counts: Map<Int, List<Int>> = Map(),
  best: List<Int> = [0, 0, 0],
  has_fiber: Bool = false,
}

// `has_run` is whether there has been any time for new calls since the last look.
fn Watched.look(edit self, tab: BrowserTab, scene: Scene, has_run: Bool) {
  now = counts_in(tab)
  earlier = @counts.get(tab.number) else [0, 0, 0]
  for i in 0..3 {
    expect now[i] >= earlier[i]
    if not has_run { expect now[i] <= @best[i] }
  }

  expect glass_in(tab) == scene.glass + 4 * now[0] - (if @has_fiber { 320 } else { 0 })
  @best = List.filled_by(3, i => max(@best[i], now[i]))
  @counts[tab.number] = now
}

test "whatever is done in three tabs, no count falls, and glass goes only on fibers" {
  set_time_limit(60m)
  var rng = random.new(each(0..3))
  var tabs = List.filled_by(3, _ => (open_running(), Scene.islands))
  var watched = Map.of([Scene.islands, Scene.bare_map], scene => (scene, Watched {}))
  for (open, shown) in tabs { watched[shown].look(open, shown, has_run: true) }
  for _ in 0..60 {
    at = rng.below(3)
    (tab, scene) = copy tabs[at]
    deed = rng.below(16)
    match deed {
      0..=4 => {
        // A hidden tab has no frames, so it falls behind the others.
        tab.hide()
        wait(5s)
        tab.show()
      }
      5..=7 => {
        tabs[at].1 = if scene == :islands { :bare_map } else { :islands }
        tab.click(tabs[at].1.title)
      }
      8..=10 => {
        if watched[scene].has_fiber {
          find(tab, "Remove the fiber between Farrow and Halden")
        } else {
          use_tool(tab, "Fiber", ["Farrow", "Halden"])
        }

        watched[scene].has_fiber = not watched[scene].has_fiber
      }
      11 => use_tool(tab, "Connect", ["Farrow", "Halden"])
      12 => tab.click("Retuning")
      13 | 14 => tab.click("Rush")
      else => {
        for button in ["Start over", "Clear it"] { tab.click(button) }
        watched[scene] = Watched {}
      }
    }

    for (open, shown) in tabs { watched[shown].look(open, shown, has_run: deed <= 4) }
  }
}
