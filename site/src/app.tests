import test_tabs { BrowserTab, becomes_true, css, open_tab, wait }
import ./driver {
  clear_scene, cure_the_knot, find, glass_in, listed, listed_as_yours, pick, running_counts, stock,
  use_tool, verdict_on,
}
import ./page/viewport { point }
import ./rules/optics { Fiber }
import ./viewer { open_map, open_running }
import ./world/places { place_of }
import ./world/ribbons { Ribbon }
import ./world/scenes { Scene }
import ./world/world { World }

with test_tabs

test "the tally counts the cities' calls, and stops when traffic is off" {
  set_time_limit(8m)
  viewer = open_map(900, 600)
  tally = viewer.freeze_after(53).tally
  expect Set.of([tally.connected, tally.retuned, tally.refused]).size == 3
  wait(10s)
  expect running_counts(viewer.tab) == [tally.connected, tally.retuned, tally.refused]
}

test "each scene has its own cities, and a browser without WebGPU is told so" {
  tab = open_tab("/")
  expect tab.count(css(".label")) == 12 and tab.count(css(".label.unlinked")) == 0
  expect tab.is_visible("This page needs WebGPU to draw its map.")

  tab.click("The knot")
  expect tab.texts(css(".label"))
    == ["Alder", "Corra", "Dunlin", "Esker", "Farrow", "Kestrel", "Larkin"]

  tab.click("Bare map")
  expect tab.count(css(".label.unlinked")) == 12
}

// ## Tools

test "a fiber is laid between two cities that are picked, if there's glass for it" {
  tab = open_tab("/")
  use_tool(tab, "Fiber", ["Farrow"])
  expect tab.is_visible("Lay a fiber from Farrow to which city?")
  pick(tab, "Halden")
  expect tab.texts(css(".tools small")) == ["380 km", "3 left"]

  use_tool(tab, "Fiber", ["Alder", "Esker"])
  expect tab.has_text(css(".toast"), "That takes 1,061 km of glass.")
  expect tab.texts(css(".tools small")) == ["380 km", "3 left"]
}

test "there are only three converters, and one can be taken back" {
  tab = open_tab("/")
  use_tool(tab, "Converter", ["Alder", "Brae", "Corra", "Dunlin"])
  expect tab.is_visible("0 left") and tab.has_text(css(".toast"), "The converters are all in use.")

  pick(tab, "Brae")
  expect tab.is_visible("1 left")
}

test "a city that was picked is forgotten when the scene changes" {
  tab = open_tab("/")
  pick(tab, "Ivel")
  expect tab.is_visible("Connect Ivel to which city?")
  tab.click("The knot")
  expect tab.is_visible("Drag from one city to another to request a connection.")
}

fn chosen_tool(tab: BrowserTab) -> Text? {
  tab.attribute(css(".tools [aria-pressed=true]"), "aria-label")
}

test "a scene that opens with no fibers has the Fiber tool chosen, and others leave the tool be" {
  tab = open_tab("/")
  tab.click("Bare map")
  expect tab.is_visible("Drag from one city to another to lay a fiber.")
  for name in ["Alder", "Brae"] { pick(tab, name) }
  tab.click("Converter")
  for scene in ["The knot", "Bare map"] {
    tab.click(scene)
    expect chosen_tool(tab) == "Converter"
  }

  clear_scene(tab)
  expect chosen_tool(tab) == "Fiber"
}

test "the page opens with the Fiber tool if the Islands have no fibers left" {
  tab = open_tab("/")
  expect chosen_tool(tab) == "Connect"
  for _ in 0..World(:islands).network.fibers.size { find(tab, "Remove the fiber") }
  tab.reload()
  expect chosen_tool(tab) == "Fiber"
}

test "dragging lays a fiber and lights a beam in it, and a tap with the scissors removes both" {
  set_time_limit(8m)
  viewer = open_map()
  viewer.tab.click("Bare map")
  viewer.tab.click("Off")
  viewer.tab.click("Fiber")
  viewer.drag(:kestrel, :larkin)
  viewer.tab.click("Connect")
  viewer.drag(:larkin, :kestrel)
  wait(2s)
  viewer.look()
  ribbon = Ribbon.of(Fiber.between(:kestrel, :larkin))
  expect viewer.tab.is_visible("3,931 km") and viewer.lanes_seen(ribbon).size == 1

  viewer.tab.click("Remove")
  viewer.tap(ribbon.middle().point(0.5))
  viewer.look()
  expect viewer.tab.is_visible("4,200 km") and viewer.lanes_seen(ribbon).is_empty()
  expect viewer.tab.has_text(css(".toast"), "0 beams found another way, and 1 did not.")
}

// ## Keeping what's built

// The Islands, with one more fiber and a converter.
fn open_and_build() -> BrowserTab {
  tab = open_tab("/")
  use_tool(tab, "Fiber", ["Farrow", "Halden"])
  use_tool(tab, "Converter", ["Alder"])
  tab
}

test "what's built is still there after an arrow key has gone to the next scene and back" {
  tab = open_and_build()
  tab.press_in("Islands", "right")
  expect stock(tab) == ["0 km", "3 left"]
  tab.press("left")
  expect stock(tab) == ["380 km", "2 left"]
}

test "what's built is still there after a reload" {
  tab = open_and_build()
  tab.reload()
  expect stock(tab) == ["380 km", "2 left"]
}

type Deed =
  | lay_fiber
  | remove_fiber
  | place_converter
  | remove_converter
  | request
  | hang_up
  | take_cure
  | set_pace
  | set_retuning

// Each of these ends with the change that it's named for, in the knot.
fn carry_out(tab: BrowserTab, deed: Deed) {
  match deed {
    :lay_fiber => {
      carry_out(tab, :remove_fiber)
      use_tool(tab, "Fiber", ["Kestrel", "Alder"])
    }
    :remove_fiber => find(tab, "Remove the fiber between Alder and Kestrel")
    :place_converter => use_tool(tab, "Converter", ["Corra"])
    :remove_converter => {
      cure_the_knot(tab)
      carry_out(tab, :place_converter)
      use_tool(tab, "Remove", ["Larkin"])
    }
    :request => use_tool(tab, "Connect", ["Alder", "Kestrel"])
    :hang_up => {
      find(tab, "green beam")
      tab.click("Hang up")
    }
    :take_cure => cure_the_knot(tab)
    :set_pace => tab.click("Calm")
    :set_retuning => tab.click("Retuning")
  }
}

fn all_that_was_made(tab: BrowserTab) -> (List<Text>, List<Text>, List<Text>, Bool) {
  (
    listed(tab),
    stock(tab),
    tab.texts(css(".settings [aria-pressed=true]")),
    tab.is_checked("Retuning"),
  )
}

test "whatever a person does last is kept, for another tab, a reload and a return to the scene" {
  set_time_limit(120s)
  (tab, other) = (open_tab("/"), open_tab("/"))
  for it in [tab, other] { it.click("The knot") }
  fresh = all_that_was_made(tab)
  carry_out(tab, Deed.all[each(0..Deed.all.size)])
  made = all_that_was_made(tab)
  expect made != fresh and all_that_was_made(other) == made

  // Work in another scene doesn't write over it.
  other.click("Make room")
  other.click("Rush")
  tab.reload()
  for scene in ["The knot", "Bare map", "The knot"] { tab.click(scene) }
  expect all_that_was_made(tab) == made
}

test "what the cities' calls have earned is saved when you leave the scene, and when one lights up" {
  set_time_limit(8m)
  tab = open_running()
  wait(10s)
  earned = (running_counts(tab), stock(tab))
  expect earned.0[0] != 0 and earned.1[0] != "700 km"
  for scene in ["The knot", "Islands"] { tab.click(scene) }
  expect (running_counts(tab), stock(tab)) == earned

  clear_scene(tab)
  expect becomes_true(3m, () => tab.has_text(css("body"), "Marlow has lit up"))
  tab.reload()
  expect tab.is_visible("Marlow")
  expect glass_in(tab) >= 940
}

test "a city that lights up in another tab doesn't take your card away" {
  tab = open_tab("/")
  tab.click("Off")
  use_tool(tab, "Connect", ["Kestrel", "Larkin"])
  wanted = each("Connected", "Refused")
  while verdict_on(tab)[1] != wanted { carry_out(tab, :request) }
  card = verdict_on(tab)
  saved = tab.stored(:local, "worlds") else panic("nothing was saved")
  tab.store(:local, "worlds", saved.replace(`"larkin"],"fibers"`, `"larkin","marlow"],"fibers"`))
  expect tab.is_visible("Marlow") and verdict_on(tab) == card
}

test "starting over asks first, and is then for good" {
  tab = open_and_build()
  tab.click("Start over")
  expect stock(tab) == ["380 km", "2 left"]
  tab.click("Keep it")
  expect stock(tab) == ["380 km", "2 left"]

  clear_scene(tab)
  expect stock(tab) == ["700 km", "3 left"]
  tab.reload()
  expect stock(tab) == ["700 km", "3 left"]
}

test "what's built survives a change of scene though the browser's storage is full" {
  tab = open_tab("/")
  tab.set_storage_full(true)
  use_tool(tab, "Converter", ["Alder"])
  for scene in ["The knot", "Islands"] { tab.click(scene) }
  expect stock(tab) == ["700 km", "2 left"]
}

test "the card and the keyboard's list say which beam is yours, wherever you've been since" {
  tab = open_tab("/")
  tab.click("The knot")
  find(tab, "green beam")
  expect tab.is_visible("Hang up") and not tab.has_text(css(".report"), "yours")

  cure_the_knot(tab)
  expect tab.has_text(css(".report"), "It's yours until you hang up.")
  tab.reload()
  for scene in ["The knot", "Make room", "The knot"] { tab.click(scene) }
  expect listed_as_yours(tab)
    == ["Show the violet beam from Alder to Esker, by Kestrel, Larkin, Farrow (yours)"]

  find(tab, "(yours)")
  expect tab.has_text(css(".report"), "It's yours until you hang up.")
}

test "a scene that was saved before calls had owners opens, and none of its calls is yours" {
  tab = open_tab("/")
  calls = [("red", true), ("blue", false)].map(
    ((color, will_end)) => `{"beam":{"from":"alder","to":"brae",`
      + `"hops":[{"from":"alder","to":"brae","color":"`
      + color
      + `"}]},"will_end":`
      + "{will_end}\}"
  )
  saved = `{"worlds":[["islands",{"cities":["alder","brae"],"converters":[],"glass":5,`
    + `"fibers":[{"first":"alder","second":"brae"}],"calls":[`
    + calls.join(",")
    + `],`
    + `"tally":{"connected":0,"retuned":0,"refused":0},"pace":"off","may_retune":true}]]}`
  tab.store(:local, "worlds", saved)
  tab.reload()
  expect listed(tab) == [
    "Show the blue beam from Alder to Brae",
    "Show the red beam from Alder to Brae",
    "Remove the fiber between Alder and Brae",
  ]
}

test "a scene whose saved world is damaged opens afresh" {
  tab = open_and_build()
  saved = tab.stored(:local, "worlds") else panic("nothing was saved")
  tab.store(:local, "worlds", each("[", saved.replace(`"red"`, `"blue"`)))
  tab.reload()
  expect stock(tab) == ["700 km", "3 left"]
}

// ## Getting around

test "keys choose tools, let go of a city and open the help" {
  tab = open_tab("/")
  tab.press("2")
  pick(tab, "Brae")
  expect tab.is_visible("Lay a fiber from Brae to which city?")
  tab.press("escape")
  expect tab.is_visible("Drag from one city to another to lay a fiber.")

  tab.press("?")
  expect tab.has_text(css("dialog"), "A fiber carries seven colors")
  for words in [
    "A survey plays 5,000 calls",
    "Start a survey, or stop it",
    "Choose a color beside Connect",
    "Choose your connections' color",
  ] {
    expect tab.has_text(css("dialog"), words)
  }

  tab.click("Got it")
  expect tab.count(css("dialog")) == 0
}

test "the keyboard can hang up a beam and remove a fiber" {
  tab = open_tab("/")
  tab.click("The knot")
  find(tab, "green beam")
  expect verdict_on(tab) == ["Alder to Esker", "Connected", "It's green all the way."]
  tab.press_in("Hang up", "enter")

  find(tab, "Remove the fiber between Alder and Kestrel")
  expect tab.has_text(css(".toast"), "0 beams found another way, and 3 did not.")
  expect tab.texts(css(".label.unlinked")) == ["Alder"]
}

test "every beam and every fiber on the map can be reached by the keyboard" {
  set_time_limit(120s)
  tab = open_tab("/")
  scene = each(Scene.islands, Scene.make_room, Scene.knot)
  tab.click(scene.title)
  network = World(scene).network
  entries = listed(tab)
  expect Set.of(entries).size == network.fibers.size + network.beams.size

  var shown = List<Text>()
  for entry in entries.filter(it => it.starts_with("Show")) {
    find(tab, entry)
    shown.push(tab.texts(css(".chart text")).join(" ") + tab.texts(css(".verdict"))[0])
  }

  expect shown.sorted()
    == network.beams.values()
      .map(beam => {
        stops = beam.route().stops
        names =
          stops.map(city => if stops.size > 6 { city.title.first_bytes(1) } else { city.title })
        "{names.join(" ")}It's {beam.hops[0].color.name} all the way."
      })
      .sorted()

  for entry in entries.filter(it => it.starts_with("Remove")) { find(tab, entry) }
  expect tab.count(css(".label.unlinked")) == tab.count(css(".label"))
}

test "the keyboard can find out what a fiber would take, before it's laid" {
  tab = open_tab("/")
  tab.press("2")
  pick(tab, "Farrow")
  tab.focus("Halden")
  expect tab.is_visible("A fiber from Farrow to Halden takes 320 km of glass.")
  tab.focus("Help")
  expect tab.is_visible("Lay a fiber from Farrow to which city?")
}

test "keys zoom the map and pan it" {
  set_time_limit(8m)
  tab = open_map(1000, 640).tab
  tab.click("The knot")
  (west, east) = (tab.bounding_box("Alder"), tab.bounding_box("Esker"))
  tab.press("+")
  expect tab.bounding_box("Esker").x - tab.bounding_box("Alder").x > (east.x - west.x) * 1.1
  tab.press("-")
  expect (tab.bounding_box("Esker").x - east.x).abs() < 1.0

  before = tab.bounding_box("Larkin")
  tab.press("d")
  tab.press("s")
  expect tab.bounding_box("Larkin").x < before.x - 20.0
  expect tab.bounding_box("Larkin").y < before.y - 20.0

  tab.press("a")
  tab.press("w")
  expect (tab.bounding_box("Larkin").x - before.x).abs() < 1.0
  expect (tab.bounding_box("Larkin").y - before.y).abs() < 1.0
}

test "dragging the sea pans the map, and the wheel zooms in" {
  set_time_limit(8m)
  viewer = open_map(1000, 640)
  viewer.tab.click("Bare map")
  viewer.point_at(point(520, 660))
  viewer.tab.pointer_down()
  viewer.point_at(point(620, 660))
  viewer.tab.pointer_up()
  viewer.look()
  expect viewer.color_at(place_of(:larkin) + point(100, 0)).r > 200
  expect viewer.color_at(place_of(:larkin)).r < 100

  viewer.tab.press("0")
  before = viewer.tab.bounding_box("Esker").x - viewer.tab.bounding_box("Alder").x
  viewer.tab.scroll_by(css("canvas"), 0.0, -300.0)
  expect viewer.tab.bounding_box("Esker").x - viewer.tab.bounding_box("Alder").x > before * 1.2
}

test "with the sound on, a new city lights up after a while and asks for a fiber" {
  set_time_limit(8m)
  tab = open_running()
  tab.click("Sound")
  expect tab.attribute("Sound", "aria-pressed") == "true"
  expect becomes_true(3m, () => tab.is_visible("Marlow"))
  wait(500ms)
  expect tab.texts(css(".label.unlinked")) == ["Marlow"]
  expect tab.has_text(css(".toast"), "Marlow has lit up, and wants a fiber.")
}
