import test_tabs { BrowserTab, becomes_true, css, open_tab, wait }
import ./driver {
  clear_scene, cure_the_knot, find, glass_in, listed, listed_as_yours, running_counts, stock,
  use_tool, verdict_on,
}
import ./viewer { open_map, open_running }

with test_tabs

test "the tally counts the cities' calls, and stops when traffic is off" {
  set_time_limit(8m)
  viewer = open_map(900, 600)
  tally = viewer.freeze_after(53).tally
  expect Set.of([tally.connected, tally.retuned, tally.refused]).size == 3
  wait(10s)
  expect running_counts(viewer.tab) == [tally.connected, tally.retuned, tally.refused]
}

test "each scene has its own cities, and a browser without WebGPU is told so" {
  tab = open_tab("/")
  expect tab.count(css(".label")) == 12 and tab.count(css(".label.unlinked")) == 0
  expect tab.is_visible("This page needs WebGPU to draw its map.")

  tab.click("The knot")
  expect tab.texts(css(".label"))
    == ["Alder", "Corra", "Dunlin", "Esker", "Farrow", "Kestrel", "Larkin"]

  tab.click("Bare map")
  expect tab.count(css(".label.unlinked")) == 12
}

// ## Keeping what's built

// The Islands, with one more fiber and a converter.
fn open_and_build() -> BrowserTab {
  tab = open_tab("/")
  use_tool(tab, "Fiber", ["Farrow", "Halden"])
  use_tool(tab, "Converter", ["Alder"])
  tab
}

test "what's built is still there after an arrow key has gone to the next scene and back" {
  tab = open_and_build()
  tab.press_in("Islands", "right")
  expect stock(tab) == ["0 km", "3 left"]
  tab.press("left")
  expect stock(tab) == ["380 km", "2 left"]
}

test "what's built is still there after a reload" {
  tab = open_and_build()
  tab.reload()
  expect stock(tab) == ["380 km", "2 left"]
}

type Deed =
  | lay_fiber
  | remove_fiber
  | place_converter
  | remove_converter
  | request
  | hang_up
  | take_cure
  | set_pace
  | set_retuning

// Each of these ends with the change that it's named for, in the knot.
fn carry_out(tab: BrowserTab, deed: Deed) {
  match deed {
    :lay_fiber => {
      carry_out(tab, :remove_fiber)
      use_tool(tab, "Fiber", ["Kestrel", "Alder"])
    }
    :remove_fiber => find(tab, "Remove the fiber between Alder and Kestrel")
    :place_converter => use_tool(tab, "Converter", ["Corra"])
    :remove_converter => {
      cure_the_knot(tab)
      carry_out(tab, :place_converter)
      use_tool(tab, "Remove", ["Larkin"])
    }
    :request => use_tool(tab, "Connect", ["Alder", "Kestrel"])
    :hang_up => {
      find(tab, "green beam")
      tab.click("Hang up")
    }
    :take_cure => cure_the_knot(tab)
    :set_pace => tab.click("Calm")
    :set_retuning => tab.click("Retuning")
  }
}

fn all_that_was_made(tab: BrowserTab) -> (List<Text>, List<Text>, List<Text>, Bool) {
  (
    listed(tab),
    stock(tab),
    tab.texts(css(".settings [aria-pressed=true]")),
    tab.is_checked("Retuning"),
  )
}

test "whatever a person does last is kept, for another tab, a reload and a return to the scene" {
  set_time_limit(120s)
  (tab, other) = (open_tab("/"), open_tab("/"))
  for it in [tab, other] { it.click("The knot") }
  fresh = all_that_was_made(tab)
  carry_out(tab, Deed.all[each(0..Deed.all.size)])
  made = all_that_was_made(tab)
  expect made != fresh and all_that_was_made(other) == made

  // Work in another scene doesn't write over it.
  other.click("Make room")
  other.click("Rush")
  tab.reload()
  for scene in ["The knot", "Bare map", "The knot"] { tab.click(scene) }
  expect all_that_was_made(tab) == made
}

test "what the cities' calls have earned is saved when you leave the scene, and when one lights up" {
  set_time_limit(8m)
  tab = open_running()
  wait(10s)
  earned = (running_counts(tab), stock(tab))
  expect earned.0[0] != 0 and earned.1[0] != "700 km"
  for scene in ["The knot", "Islands"] { tab.click(scene) }
  expect (running_counts(tab), stock(tab)) == earned

  clear_scene(tab)
  expect becomes_true(3m, () => tab.has_text(css("body"), "Marlow has lit up"))
  tab.reload()
  expect tab.is_visible("Marlow")
  expect glass_in(tab) >= 940
}

test "a city that lights up in another tab doesn't take your card away" {
  tab = open_tab("/")
  tab.click("Off")
  use_tool(tab, "Connect", ["Kestrel", "Larkin"])
  wanted = each("Connected", "Refused")
  while verdict_on(tab)[1] != wanted { carry_out(tab, :request) }
  card = verdict_on(tab)
  saved = tab.stored(:local, "worlds") else panic("nothing was saved")
  tab.store(:local, "worlds", saved.replace(`"larkin"],"fibers"`, `"larkin","marlow"],"fibers"`))
  expect tab.is_visible("Marlow") and verdict_on(tab) == card
}

test "starting over asks first, and is then for good" {
  tab = open_and_build()
  tab.click("Start over")
  expect stock(tab) == ["380 km", "2 left"]
  tab.click("Keep it")
  expect stock(tab) == ["380 km", "2 left"]

  clear_scene(tab)
  expect stock(tab) == ["700 km", "3 left"]
  tab.reload()
  expect stock(tab) == ["700 km", "3 left"]
}

test "what's built survives a change of scene though the browser's storage is full" {
  tab = open_tab("/")
  tab.set_storage_full(true)
  use_tool(tab, "Converter", ["Alder"])
  for scene in ["The knot", "Islands"] { tab.click(scene) }
  expect stock(tab) == ["700 km", "2 left"]
}

test "the card and the keyboard's list say which beam is yours, wherever you've been since" {
  tab = open_tab("/")
  tab.click("The knot")
  find(tab, "green beam")
  expect tab.is_visible("Hang up") and not tab.has_text(css(".report"), "yours")

  cure_the_knot(tab)
  expect tab.has_text(css(".report"), "It's yours until you hang up.")
  tab.reload()
  for scene in ["The knot", "Make room", "The knot"] { tab.click(scene) }
  expect listed_as_yours(tab)
    == ["Show the violet beam from Alder to Esker, by Kestrel, Larkin, Farrow (yours)"]

  find(tab, "(yours)")
  expect tab.has_text(css(".report"), "It's yours until you hang up.")
}

test "a scene that was saved before calls had owners opens, and none of its calls is yours" {
  tab = open_tab("/")
  calls = [("red", true), ("blue", false)].map(
    ((color, will_end)) => `{"beam":{"from":"alder","to":"brae",`
      + `"hops":[{"from":"alder","to":"brae","color":"`
      + color
      + `"}]},"will_end":`
      + "{will_end}\}"
  )
  saved = `{"worlds":[["islands",{"cities":["alder","brae"],"converters":[],"glass":5,`
    + `"fibers":[{"first":"alder","second":"brae"}],"calls":[`
    + calls.join(",")
    + `],`
    + `"tally":{"connected":0,"retuned":0,"refused":0},"pace":"off","may_retune":true}]]}`
  tab.store(:local, "worlds", saved)
  tab.reload()
  expect listed(tab) == [
    "Show the blue beam from Alder to Brae",
    "Show the red beam from Alder to Brae",
    "Remove the fiber between Alder and Brae",
  ]
}

test "a scene whose saved world is damaged opens afresh" {
  tab = open_and_build()
  saved = tab.stored(:local, "worlds") else panic("nothing was saved")
  tab.store(:local, "worlds", each("[", saved.replace(`"red"`, `"blue"`)))
  tab.reload()
  expect stock(tab) == ["700 km", "3 left"]
}

test "with the sound on, a new city lights up after a while and asks for a fiber" {
  set_time_limit(8m)
  tab = open_running()
  tab.click("Sound")
  expect tab.attribute("Sound", "aria-pressed") == "true"
  expect becomes_true(3m, () => tab.is_visible("Marlow"))
  wait(500ms)
  expect tab.texts(css(".label.unlinked")) == ["Marlow"]
  expect tab.has_text(css(".toast"), "Marlow has lit up, and wants a fiber.")
}
