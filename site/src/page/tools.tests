import math { tau }
import random
import shading { Vec2, direction }
import test_tabs { BoundingBox, BrowserTab, css, open_tab, wait }
import ../driver {
  clear_scene, find, hint_in, latest_calls, listed, open_scene, stock, take_survey, use_tool,
  verdict_on,
}
import ../rules/optics { Fiber }
import ../viewer { boxes_of, lens_of, middle_of, open_map, resize }
import ../world/places { place_of }
import ../world/ribbons { Ribbon }
import ../world/world { World }
import ./viewport { point }

with test_tabs

test "a fiber is laid between two cities that are picked, if there's glass for it" {
  tab = open_tab("/")
  use_tool(tab, "Fiber", ["Farrow"])
  expect tab.is_visible("Lay a fiber from Farrow to which city?")
  driver.pick(tab, "Halden")
  expect tab.texts(css(".tools small")) == ["380 km", "3 left"]

  use_tool(tab, "Fiber", ["Alder", "Esker"])
  expect tab.has_text(css(".toast"), "That takes 1,061 km of glass.")
  expect tab.texts(css(".tools small")) == ["380 km", "3 left"]
}

test "a second fiber isn't laid between two cities, and takes no glass" {
  tab = open_scene("Islands")
  use_tool(tab, "Fiber", ["Brae", "Alder"])
  expect tab.has_text(css(".toast"), "Those cities already have a fiber between them.")
  expect stock(tab)[0] == "700 km"
}

test "there are only three converters, and one can be taken back" {
  tab = open_tab("/")
  use_tool(tab, "Converter", ["Alder", "Brae", "Corra", "Dunlin"])
  expect tab.is_visible("0 left") and tab.has_text(css(".toast"), "The converters are all in use.")

  driver.pick(tab, "Brae")
  expect tab.is_visible("1 left")
}

test "a city that was picked is forgotten when the scene changes" {
  tab = open_tab("/")
  driver.pick(tab, "Ivel")
  expect tab.is_visible("Connect Ivel to which city?")
  tab.click("The knot")
  expect tab.is_visible("Drag from one city to another to request a connection.")
}

test "picking a city twice, removing no converter and opening no result each change nothing" {
  tab = open_scene("The knot")
  use_tool(tab, "Connect", ["Alder", "Esker", "Larkin", "Larkin"])
  expect hint_in(tab) == "Drag from one city to another to request a connection."
  use_tool(tab, "Remove", ["Larkin"])
  tab.press("r")
  expect tab.count(css(".toast, .result")) == 0 and tab.is_visible("Put a converter in Larkin")
  expect (latest_calls(tab), tab.texts(css(".log small"))) == (["Alder to Esker"], ["refused"])
}

fn chosen_tool(tab: BrowserTab) -> Text? {
  tab.attribute(css(".tools [aria-pressed=true]"), "aria-label")
}

test "a scene that opens with no fibers has the Fiber tool chosen, and others leave the tool be" {
  tab = open_tab("/")
  tab.click("Bare map")
  expect tab.is_visible("Drag from one city to another to lay a fiber.")
  for name in ["Alder", "Brae"] { driver.pick(tab, name) }
  tab.click("Converter")
  for scene in ["The knot", "Bare map"] {
    tab.click(scene)
    expect chosen_tool(tab) == "Converter"
  }

  clear_scene(tab)
  expect chosen_tool(tab) == "Fiber"
}

test "the page opens with the Fiber tool if the Islands have no fibers left" {
  tab = open_tab("/")
  expect chosen_tool(tab) == "Connect"
  for _ in 0..World(:islands).network.fibers.size { find(tab, "Remove the fiber") }
  tab.reload()
  expect chosen_tool(tab) == "Fiber"
}

test "dragging lays a fiber and lights a beam in it, and a tap with the scissors removes both" {
  set_time_limit(8m)
  viewer = open_map()
  viewer.tab.click("Bare map")
  viewer.tab.click("Off")
  viewer.tab.click("Fiber")
  viewer.drag(:kestrel, :larkin)
  viewer.tab.click("Connect")
  viewer.drag(:larkin, :kestrel)
  wait(2s)
  viewer.look()
  ribbon = Ribbon.of(Fiber.between(:kestrel, :larkin))
  expect viewer.tab.is_visible("3,931 km") and viewer.lanes_seen(ribbon).size == 1

  viewer.tab.click("Remove")
  viewer.tap(ribbon.middle().point(0.5))
  viewer.look()
  expect viewer.tab.is_visible("4,200 km") and viewer.lanes_seen(ribbon).is_empty()
  expect viewer.tab.has_text(css(".toast"), "0 beams found another way, and 1 did not.")
}

// ## Taps on a phone

fn open_phone(width: Int, height: Int) -> BrowserTab {
  tab = open_map(width, height, has_touch: true).tab
  tab.click("Off")
  tab
}

// The finger lands on whatever is there. The map then has a frame in which to fit a new layout.
fn touch(tab: BrowserTab, at: Vec2) {
  tab.finger_down(css("canvas"), F64(at.x), F64(at.y))
  tab.finger_up()
  wait(100ms)
}

fn touch_name(tab: BrowserTab, name: Str) { touch(tab, middle_of(tab.bounding_box(name))) }

test "a tap on a name just below Start over picks its city, and a tap on Start over still asks" {
  set_time_limit(8m)
  tab = open_phone(640, 360)
  use_tool(tab, "Converter", ["Ivel"])
  use_tool(tab, "Connect", ["Kestrel", "Larkin"])
  tab.click("Close")
  wait(100ms)
  for name in ["Dunlin", "Farrow"] {
    touch_name(tab, name)
    expect tab.count(css("dialog")) == 0
  }

  expect verdict_on(tab)[0] == "Dunlin to Farrow" and stock(tab)[1] == "2 left"
  expect listed(tab).any(it => it.ends_with("from Kestrel to Larkin (yours)"))
  tab.tap("Start over")
  expect tab.is_visible("Start this scene over?")
}

test "on a small map, a tap on a name picks its own city and not one that's near" {
  set_time_limit(8m)
  tab = open_phone(320, 640)
  take_survey(tab)
  wait(100ms)
  for name in ["Larkin", "Kestrel"] { touch_name(tab, name) }
  expect verdict_on(tab)[0] == "Larkin to Kestrel"
}

test "Remove takes up a fiber that's tapped beside a converter, and leaves the converter" {
  set_time_limit(8m)
  tab = open_phone(360, 640)
  use_tool(tab, "Converter", ["Esker"])
  tab.click("Remove")
  wait(100ms)
  touch(tab, point(281, 342))
  expect not listed(tab).has("Remove the fiber between Dunlin and Esker")
  expect stock(tab)[1] == "2 left"

  touch(tab, lens_of(tab, 360, 640).to_window(place_of(:esker)))
  expect stock(tab)[1] == "3 left"
}

test "a drag from a name that ends in the sea lets the city go, and doesn't move the map" {
  set_time_limit(8m)
  tab = open_phone(390, 800)
  names = boxes_of(tab, ".label")
  from = middle_of(tab.bounding_box("Kestrel"))
  tab.finger_down(css("canvas"), F64(from.x), F64(from.y))
  tab.finger_move(css("canvas"), 20.0, 400.0)
  expect hint_in(tab) == "Connect Kestrel to which city?"

  tab.finger_up()
  wait(100ms)
  expect hint_in(tab) == "Drag from one city to another to request a connection."
  expect tab.count(css(".report")) == 0 and boxes_of(tab, ".label") == names
}

// ## Any name, on any phone

const phones = [
  (568, 320), (640, 360), (667, 375), (844, 390), (375, 553), (320, 640), (360, 640), (390, 664),
  (390, 800),
]

// A result takes room from the map only on an upright screen.
fn phones_for(has_result: Bool) -> List<(Int, Int)> {
  phones[..].filter(((width, height)) => not has_result or width < height)
}

fn open_islands(has_result: Bool) -> BrowserTab {
  tab = open_phone(390, 800)
  if has_result { take_survey(tab) }
  tab
}

// Pressing any of the controls around the map would change this.
fn controls_in(tab: BrowserTab) -> Text {
  chosen = tab.texts(css(":is(.settings, .tools) [aria-pressed=true]"))
  "{chosen.join(",")} {tab.is_checked("Retuning")} {tab.count(css("dialog, progress, .colors"))}"
}

test "on any phone, a tap on a name presses nothing else, even if it brings up a card" {
  set_time_limit(60m)
  has_result = each(false, true)
  tab = open_islands(has_result)
  before = controls_in(tab)
  for (width, height) in phones_for(has_result) {
    resize(tab, width, height)
    for (name, _) in boxes_of(tab, ".label") {
      driver.pick(tab, if name == "Larkin" { "Alder" } else { "Larkin" })
      wait(100ms)
      touch_name(tab, name)
      place = "{name} in {width} by {height}"
      expect "{place}: {controls_in(tab)}" == "{place}: {before}"
      if tab.is_visible("Hang up") { tab.press_in("Hang up", "enter") }
      tab.press_in(name, "escape")
    }
  }
}

fn holds(box: BoundingBox, at: Vec2) -> Bool {
  box.x <= F64(at.x) <= box.x + box.width and box.y <= F64(at.y) <= box.y + box.height
}

// The hint names the city that's picked, which is then let go.
fn expect_picked(tab: BrowserTab, at: Vec2, name: Str, place: Str) {
  touch(tab, at)
  expect "{place}: {hint_in(tab)}" == "{place}: Connect {name} to which city?"
  tab.press_in(name, "escape")
  wait(100ms)
}

test "on any phone, a tap on a name picks that city, or of several, that with the nearest middle" {
  set_time_limit(60m)
  has_result = each(false, true)
  tab = open_islands(has_result)
  var rng = random.new(1)
  for (width, height) in phones_for(has_result) {
    resize(tab, width, height)
    names = boxes_of(tab, ".label")
    for (name, box) in names {
      expect_picked(tab, middle_of(box), name, "{width} by {height}")
    }

    for (_, box) in rng.sample(names, 4) {
      at = point(box.x + box.width * rng.float(), box.y + box.height * rng.float())
      (name, _) = names.filter(it => holds(it.1, at)).min_by(it => (middle_of(it.1) - at).length())
        else panic("it's on a name")
      expect_picked(tab, at, name, "{width} by {height}")
    }
  }
}

test "a tap picks the name that it came down on, though a longer hint then moves the map" {
  set_time_limit(8m)
  tab = open_phone(568, 320)
  tab.click("Bare map")
  tab.click("Off")
  for (from, to) in [
    ("Alder", "Ivel"), ("Brae", "Halden"), ("Corra", "Larkin"), ("Esker", "Farrow"),
  ] {
    driver.pick(tab, from)
    wait(100ms)
    at = middle_of(tab.bounding_box(to))
    tab.finger_down(css("canvas"), F64(at.x), F64(at.y))
    wait(200ms)
    tab.finger_up()
    expect listed(tab).last() == "Remove the fiber between {from} and {to}"
  }
}

// ## Fibers, and near misses

test "on a small phone, Remove takes up each fiber whose middle is tapped, unless a name lies there" {
  set_time_limit(30m)
  has_result = each(false, true)
  tab = open_islands(has_result)
  (width, height) = if has_result { (390, 664) } else { (320, 640) }
  resize(tab, width, height)
  tab.click("Remove")
  var tried = 0
  for fiber, ribbon in World(:islands).ribbons {
    wait(100ms)
    at = lens_of(tab, width, height).to_window(ribbon.middle().point(0.5))
    if boxes_of(tab, ".label").any(it => holds(it.1, at)) { continue }
    touch(tab, at)
    entry = "Remove the fiber between {fiber.first.title} and {fiber.second.title}"
    expect listed(tab).filter(it => it == entry) == []
    tried += 1

    // The next is tried on the whole network too.
    use_tool(tab, "Fiber", [fiber.first.title, fiber.second.title])
    tab.click("Remove")
  }

  expect tried >= 10
}

test "a finger that just misses a city picks it, and one can drag from a name to a name" {
  set_time_limit(8m)
  tab = open_phone(390, 800)
  larkin = lens_of(tab, 390, 800).to_window(place_of(:larkin))
  for i in 0..16 {
    expect_picked(tab, larkin + direction(F32(i) * tau / 16) * 15, "Larkin", "direction {i}")
  }

  (from, to) = (middle_of(tab.bounding_box("Kestrel")), middle_of(tab.bounding_box("Larkin")))
  tab.finger_down(css("canvas"), F64(from.x), F64(from.y))
  tab.finger_move(css("canvas"), F64(to.x), F64(to.y))
  tab.finger_up()
  expect verdict_on(tab)[0] == "Kestrel to Larkin"
}
