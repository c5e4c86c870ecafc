import random
import test_tabs { BrowserTab, wait }
import ../driver { clear_scene, find, glass_in, listed, running_counts, use_tool }
import ../viewer { open_running }

with test_tabs

// The first tab has been in a rush for 40 seconds when the second opens.
fn open_late(first: BrowserTab) -> BrowserTab {
  first.click("Rush")
  wait(40s)
  second = open_running()
  wait(3s)
  expect running_counts(second)[0] < running_counts(first)[0]
  second
}

test "a second tab that goes to a puzzle leaves the first its glass and its counts" {
  set_time_limit(8m)
  tab = open_running()
  other = open_late(tab)
  before = (glass_in(tab), running_counts(tab))
  other.click("The knot")
  expect (glass_in(tab), running_counts(tab)) == before
}

test "a fiber that's laid in a second tab costs the first just its price, and starting over clears both" {
  set_time_limit(8m)
  tab = open_running()
  other = open_late(tab)
  (glass, counts) = (glass_in(tab), running_counts(tab))
  use_tool(other, "Fiber", ["Farrow", "Halden"])
  expect listed(tab).has("Remove the fiber between Farrow and Halden")
  expect (glass_in(tab), running_counts(tab)) == (glass - 320, counts)

  clear_scene(other)
  expect (glass_in(tab), running_counts(tab)) == (700, [0, 0, 0])
}

test "starting over reaches a tab that has never saved, and one that's away in another scene" {
  set_time_limit(8m)
  (tab, other) = (open_running(), open_running())
  is_away = each(false, true)
  wait(10s)
  expect glass_in(tab) > 700
  if is_away { tab.click("The knot") }
  clear_scene(other)
  if is_away {
    other.click("Off")
    tab.click("Islands")
  }

  expect (glass_in(tab), running_counts(tab)) == (700, [0, 0, 0])
}

// ## Any deeds in any tabs

// What the tabs have shown of one scene since it was started over. `counts` has each tab's latest,
// and `best` the highest of any.
data Watched {
  counts: Map<Int, List<Int>> = Map(),
  best: List<Int> = [0, 0, 0],
  has_fiber: Bool = false,
}

// `has_run` is whether there has been any time for new calls since the last look.
fn Watched.look(edit self, tab: BrowserTab, scene: Scene, has_run: Bool) {
  now = running_counts(tab)
  earlier = @counts.get(tab.number) else [0, 0, 0]
  for i in 0..3 {
    expect now[i] >= earlier[i]
    if not has_run { expect now[i] <= @best[i] }
  }

  expect glass_in(tab) == scene.glass + 4 * now[0] - (if @has_fiber { 320 } else { 0 })
  @best = List.filled_by(3, i => max(@best[i], now[i]))
  @counts[tab.number] = now
}

test "whatever is done in three tabs, no count falls, and glass goes only on fibers" {
  set_time_limit(60m)
  var rng = random.new(each(0..3))
  var tabs = List.filled_by(3, _ => (open_running(), Scene.islands))
  var watched = Map.of([Scene.islands, Scene.bare_map], scene => (scene, Watched {}))
  for (open, shown) in tabs { watched[shown].look(open, shown, has_run: true) }
  for _ in 0..60 {
    at = rng.below(3)
    (tab, scene) = copy tabs[at]
    deed = rng.below(16)
    match deed {
      0..=4 => {
        // A hidden tab has no frames, so it falls behind the others.
        tab.hide()
        wait(5s)
        tab.show()
      }
      5..=7 => {
        tabs[at].1 = if scene == :islands { :bare_map } else { :islands }
        tab.click(tabs[at].1.title)
      }
      8..=10 => {
        if watched[scene].has_fiber {
          find(tab, "Remove the fiber between Farrow and Halden")
        } else {
          use_tool(tab, "Fiber", ["Farrow", "Halden"])
        }

        watched[scene].has_fiber = not watched[scene].has_fiber
      }
      11 => use_tool(tab, "Connect", ["Farrow", "Halden"])
      12 => tab.click("Retuning")
      13 | 14 => tab.click("Rush")
      else => {
        clear_scene(tab)
        watched[scene] = Watched {}
      }
    }

    for (open, shown) in tabs { watched[shown].look(open, shown, has_run: deed <= 4) }
  }
}
