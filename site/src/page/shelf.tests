import random
import test_tabs { BrowserTab, becomes_true, css, open_tab, wait }
import ../driver {
  clear_scene, cure_the_knot, find, glass_in, listed, listed_as_yours, running_counts, stock,
  table_in, use_tool, verdict_on,
}
import ../viewer { open_running }

with test_tabs

// The Islands, with one more fiber and a converter.
fn open_and_build() -> BrowserTab {
  tab = open_tab("/")
  use_tool(tab, "Fiber", ["Farrow", "Halden"])
  use_tool(tab, "Converter", ["Alder"])
  tab
}

test "what's built is still there after an arrow key has gone to the next scene and back" {
  tab = open_and_build()
  tab.press_in("Islands", "right")
  expect stock(tab) == ["0 km", "3 left"]
  tab.press("left")
  expect stock(tab) == ["380 km", "2 left"]
}

test "what's built is still there after a reload" {
  tab = open_and_build()
  tab.reload()
  expect stock(tab) == ["380 km", "2 left"]
}

type Change =
  | lay_fiber
  | remove_fiber
  | place_converter
  | remove_converter
  | request
  | hang_up
  | take_cure
  | set_pace
  | set_retuning

// Each of these ends with the change that it's named for, in the knot.
fn carry_out(tab: BrowserTab, change: Change) {
  match change {
    :lay_fiber => {
      carry_out(tab, :remove_fiber)
      use_tool(tab, "Fiber", ["Kestrel", "Alder"])
    }
    :remove_fiber => find(tab, "Remove the fiber between Alder and Kestrel")
    :place_converter => use_tool(tab, "Converter", ["Corra"])
    :remove_converter => {
      cure_the_knot(tab)
      carry_out(tab, :place_converter)
      use_tool(tab, "Remove", ["Larkin"])
    }
    :request => use_tool(tab, "Connect", ["Alder", "Kestrel"])
    :hang_up => {
      find(tab, "green beam")
      tab.click("Hang up")
    }
    :take_cure => cure_the_knot(tab)
    :set_pace => tab.click("Calm")
    :set_retuning => tab.click("Retuning")
  }
}

fn all_that_was_made(tab: BrowserTab) -> (List<Text>, List<Text>, List<Text>, Bool) {
  (
    listed(tab),
    stock(tab),
    tab.texts(css(".settings [aria-pressed=true]")),
    tab.is_checked("Retuning"),
  )
}

test "whatever a person does last is kept, for another tab, a reload and a return to the scene" {
  set_time_limit(120s)
  (tab, other) = (open_tab("/"), open_tab("/"))
  for it in [tab, other] { it.click("The knot") }
  fresh = all_that_was_made(tab)
  carry_out(tab, Change.all[each(0..Change.all.size)])
  made = all_that_was_made(tab)
  expect made != fresh and all_that_was_made(other) == made

  // Work in another scene doesn't write over it.
  other.click("Make room")
  other.click("Rush")
  tab.reload()
  for scene in ["The knot", "Bare map", "The knot"] { tab.click(scene) }
  expect all_that_was_made(tab) == made
}

test "what the cities' calls have earned is saved when you leave the scene, and when one lights up" {
  set_time_limit(8m)
  tab = open_running()
  wait(10s)
  earned = (running_counts(tab), stock(tab))
  expect earned.0[0] != 0 and earned.1[0] != "700 km"
  for scene in ["The knot", "Islands"] { tab.click(scene) }
  expect (running_counts(tab), stock(tab)) == earned

  clear_scene(tab)
  expect becomes_true(3m, () => tab.has_text(css("body"), "Marlow has lit up"))
  tab.reload()
  expect tab.is_visible("Marlow")
  expect glass_in(tab) >= 940
}

test "starting over asks first, and is then for good" {
  tab = open_and_build()
  tab.click("Start over")
  expect stock(tab) == ["380 km", "2 left"]
  tab.click("Keep it")
  expect stock(tab) == ["380 km", "2 left"]

  clear_scene(tab)
  expect stock(tab) == ["700 km", "3 left"]
  tab.reload()
  expect stock(tab) == ["700 km", "3 left"]
}

test "what's built survives a change of scene though the browser's storage is full" {
  tab = open_tab("/")
  tab.set_storage_full(true)
  use_tool(tab, "Converter", ["Alder"])
  for scene in ["The knot", "Islands"] { tab.click(scene) }
  expect stock(tab) == ["700 km", "2 left"]
}

test "the card and the keyboard's list say which beam is yours, wherever you've been since" {
  tab = open_tab("/")
  tab.click("The knot")
  find(tab, "green beam")
  expect tab.is_visible("Hang up") and not tab.has_text(css(".report"), "yours")

  cure_the_knot(tab)
  expect tab.has_text(css(".report"), "It's yours until you hang up.")
  tab.reload()
  for scene in ["The knot", "Make room", "The knot"] { tab.click(scene) }
  expect listed_as_yours(tab)
    == ["Show the violet beam from Alder to Esker, by Kestrel, Larkin, Farrow (yours)"]

  find(tab, "(yours)")
  expect tab.has_text(css(".report"), "It's yours until you hang up.")
}

test "a scene that was saved before calls had owners opens, and none of its calls is yours" {
  tab = open_tab("/")
  calls = [("red", true), ("blue", false)].map(
    ((color, will_end)) => `{"beam":{"from":"alder","to":"brae",`
      + `"hops":[{"from":"alder","to":"brae","color":"`
      + color
      + `"}]},"will_end":`
      + "{will_end}\}"
  )
  saved = `{"worlds":[["islands",{"cities":["alder","brae"],"converters":[],"glass":5,`
    + `"fibers":[{"first":"alder","second":"brae"}],"calls":[`
    + calls.join(",")
    + `],`
    + `"tally":{"connected":0,"retuned":0,"refused":0},"pace":"off","may_retune":true}]]}`
  tab.store(:local, "worlds", saved)
  tab.reload()
  expect listed(tab) == [
    "Show the blue beam from Alder to Brae",
    "Show the red beam from Alder to Brae",
    "Remove the fiber between Alder and Brae",
  ]
}

// An earlier version of the page saved these. The Islands had been started over, and then given a
// fiber from Farrow to Halden, a converter in Ivel, a beam from Kestrel to Larkin and a survey.
const earlier_worlds: Str = embed "samples/worlds.json"
const earlier_surveys: Str = embed "samples/surveys.json"

test "a scene and a result that an earlier version saved open as they were" {
  tab = open_tab("/")
  tab.store(:local, "worlds", earlier_worlds)
  tab.store(:local, "surveys", earlier_surveys)
  tab.reload()
  expect stock(tab) == ["380 km", "2 left"]
  expect listed_as_yours(tab) == ["Show the violet beam from Kestrel to Larkin (yours)"]
  expect table_in(tab).chunks(3).map(row => row.join(" ")) == [
    "Through at once 4,513 4,715",
    "Through by retuning 335 0",
    "Refused 3.0% 5.7%",
    "Mismatched gaps 73 276",
    "Full fiber 79 9",
    "No route 0 0",
  ]
  expect tab.texts(css(".rankings li"))
    == ["Ivel–Juniper 13", "Kestrel–Larkin 12", "Alder–Juniper 9", "Alder 13", "Corra 6", "Esker 6"]
  expect not tab.is_visible("Out of date")
}

test "a scene whose saved world is damaged opens afresh" {
  tab = open_and_build()
  saved = tab.stored(:local, "worlds") else panic("nothing was saved")
  tab.store(:local, "worlds", each("[", saved.replace(`"red"`, `"blue"`)))
  tab.reload()
  expect stock(tab) == ["700 km", "3 left"]
}

// ## Several tabs

test "a city that lights up in another tab doesn't take your card away" {
  tab = open_tab("/")
  tab.click("Off")
  use_tool(tab, "Connect", ["Kestrel", "Larkin"])
  wanted = each("Connected", "Refused")
  while verdict_on(tab)[1] != wanted { carry_out(tab, :request) }
  card = verdict_on(tab)
  saved = tab.stored(:local, "worlds") else panic("nothing was saved")
  tab.store(:local, "worlds", saved.replace(`"larkin"],"fibers"`, `"larkin","marlow"],"fibers"`))
  expect tab.is_visible("Marlow") and verdict_on(tab) == card
}

// The first tab has been in a rush for 40 seconds when the second opens.
fn open_late(first: BrowserTab) -> BrowserTab {
  first.click("Rush")
  wait(40s)
  second = open_running()
  wait(3s)
  expect running_counts(second)[0] < running_counts(first)[0]
  second
}

test "a second tab that goes to a puzzle leaves the first its glass and its counts" {
  set_time_limit(8m)
  tab = open_running()
  other = open_late(tab)
  before = (glass_in(tab), running_counts(tab))
  other.click("The knot")
  expect (glass_in(tab), running_counts(tab)) == before
}

test "a fiber that's laid in a second tab costs the first just its price, and starting over clears both" {
  set_time_limit(8m)
  tab = open_running()
  other = open_late(tab)
  (glass, counts) = (glass_in(tab), running_counts(tab))
  use_tool(other, "Fiber", ["Farrow", "Halden"])
  expect listed(tab).has("Remove the fiber between Farrow and Halden")
  expect (glass_in(tab), running_counts(tab)) == (glass - 320, counts)

  clear_scene(other)
  expect (glass_in(tab), running_counts(tab)) == (700, [0, 0, 0])
}

test "starting over reaches a tab that has never saved, and one that's away in another scene" {
  set_time_limit(8m)
  (tab, other) = (open_running(), open_running())
  is_away = each(false, true)
  wait(10s)
  expect glass_in(tab) > 700
  if is_away { tab.click("The knot") }
  clear_scene(other)
  if is_away {
    other.click("Off")
    tab.click("Islands")
  }

  expect (glass_in(tab), running_counts(tab)) == (700, [0, 0, 0])
}

// ## Any deeds in any tabs

// A deed is drawn in proportion to its `weight`.
table Deed        | weight: Size {
  fall_behind     | 5
  change_scene    | 3
  toggle_fiber    | 3
  request         | 1
  toggle_retuning | 1
  rush            | 2
  start_over      | 1
}

const weighted_deeds: List<Deed> = Deed.all.flat_map(it => List.filled(it.weight, it))

// What the tabs have shown of one scene since it was started over. `counts` has each tab's latest,
// and `best` the highest of any.
data Watched {
  counts: Map<Int, List<Int>> = Map(),
  best: List<Int> = [0, 0, 0],
  has_fiber: Bool = false,
}

// `has_run` is whether there has been any time for new calls since the last look.
fn Watched.look(edit self, tab: BrowserTab, scene: Scene, has_run: Bool) {
  now = running_counts(tab)
  earlier = @counts.get(tab.number) else [0, 0, 0]
  for i in 0..3 {
    expect now[i] >= earlier[i]
    if not has_run { expect now[i] <= @best[i] }
  }

  expect glass_in(tab) == scene.glass + 4 * now[0] - (if @has_fiber { 320 } else { 0 })
  @best = List.filled_by(3, i => max(@best[i], now[i]))
  @counts[tab.number] = now
}

test "whatever is done in three tabs, no count falls, and glass goes only on fibers" {
  set_time_limit(60m)
  var rng = random.new(each(0..3))
  var tabs = List.filled_by(3, _ => (open_running(), Scene.islands))
  var watched = Map.of([Scene.islands, Scene.bare_map], scene => (scene, Watched {}))
  for (open, shown) in tabs { watched[shown].look(open, shown, has_run: true) }
  for _ in 0..60 {
    at = rng.below(3)
    (tab, scene) = copy tabs[at]
    deed = weighted_deeds[rng.below(weighted_deeds.size)]
    match deed {
      :fall_behind => {
        // A hidden tab has no frames, so it falls behind the others.
        tab.hide()
        wait(5s)
        tab.show()
      }
      :change_scene => {
        tabs[at].1 = if scene == :islands { :bare_map } else { :islands }
        tab.click(tabs[at].1.title)
      }
      :toggle_fiber => {
        if watched[scene].has_fiber {
          find(tab, "Remove the fiber between Farrow and Halden")
        } else {
          use_tool(tab, "Fiber", ["Farrow", "Halden"])
        }

        watched[scene].has_fiber = not watched[scene].has_fiber
      }
      :request => use_tool(tab, "Connect", ["Farrow", "Halden"])
      :toggle_retuning => tab.click("Retuning")
      :rush => tab.click("Rush")
      :start_over => {
        clear_scene(tab)
        watched[scene] = Watched {}
      }
    }

    for (open, shown) in tabs {
      watched[shown].look(open, shown, has_run: deed == :fall_behind)
    }
  }
}
