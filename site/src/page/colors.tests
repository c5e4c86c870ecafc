import test_tabs { BrowserTab, css, open_tab, wait }
import ../driver {
  clear_scene, find, listed, open_scene, pick, scene_in, table_in, take_survey, use_tool,
  verdict_on,
}
import ../viewer {
  are_apart, boxes_of, city_box, expect_controls_apart, is_inside, lens_of, open_map, resize,
  window_box,
}
import ../world/scenes { Scene }

with test_tabs

const titles: List<Text> = ["Any", "Red", "Orange", "Yellow", "Green", "Cyan", "Blue", "Violet"]

fn choose(tab: BrowserTab, title: Str) {
  tab.click("Connect")
  tab.click(css("#color"))
  tab.click(title)
}

fn chosen_in(tab: BrowserTab) -> Text { tab.texts(css("#color"))[0] }

// Each two of the cities get a fiber.
fn bare_map_with(ends: [Str]) -> BrowserTab {
  tab = open_scene("Bare map")
  use_tool(tab, "Fiber", ends)
  tab
}

// Returns the card's verdict, and the cities along its route.
fn connect(tab: BrowserTab, from: Str, to: Str) -> (Text, Text) {
  for name in [from, to] { pick(tab, name) }
  (verdict_on(tab)[2], tab.texts(css(".chart text")).join(" "))
}

fn beams_in(tab: BrowserTab) -> List<Text> { listed(tab).filter(it => it.starts_with("Show")) }

test "the list names Any and the seven colors, and ticks the one that's chosen" {
  tab = open_tab("/")
  for title in titles {
    choose(tab, title)
    expect chosen_in(tab) == title and tab.count(css(".colors")) == 0
    tab.click("Color: {title}")
    expect tab.texts(css(".colors button")) == titles
    expect tab.texts(css(".colors [aria-checked=true]")) == [title]
    tab.press("escape")
  }

  tab.click("Fiber")
  expect tab.is_disabled("Color: Violet")
}

test "each connection has the color that was chosen, and the earlier ones keep theirs" {
  tab = bare_map_with(["Alder", "Brae"])
  expect chosen_in(tab) == "Any"
  var lit = List<Text>()
  for title in ["Green", "Violet", "Red", "Blue", "Orange", "Cyan", "Yellow"] {
    choose(tab, title)
    expect connect(tab, "Alder", "Brae").0 == "It's {title.lower_ascii()} all the way."
    lit.push("Show the {title.lower_ascii()} beam from Alder to Brae (yours)")
    expect beams_in(tab) == lit.sorted()
  }

  expect connect(tab, "Alder", "Brae").0.starts_with("All seven colors are taken")
}

test "a second red beam goes the long way round, and one in any color goes straight there" {
  tab = bare_map_with(["Alder", "Brae", "Alder", "Kestrel", "Kestrel", "Brae"])
  choose(tab, "Red")
  expect connect(tab, "Alder", "Brae") == ("It's red all the way.", "Alder Brae")
  expect connect(tab, "Alder", "Brae") == ("It's red all the way.", "Alder Kestrel Brae")
  choose(tab, "Any")
  expect connect(tab, "Alder", "Brae").1 == "Alder Brae"
}

// Red to green are taken from Alder to Brae, and the other three from Brae to Corra.
fn mismatched() -> BrowserTab {
  tab = bare_map_with(["Alder", "Brae", "Brae", "Corra"])
  tab.click("Retuning")
  for i in 1..8 {
    choose(tab, titles[i])
    _ = if i <= 4 { connect(tab, "Alder", "Brae") } else { connect(tab, "Brae", "Corra") }
  }

  tab
}

test "chosen colors can set up gaps that don't line up, and those beams can then be retuned" {
  tab = mismatched()
  choose(tab, "Any")
  expect connect(tab, "Alder", "Corra").0.ends_with("the gaps don't line up.")
  expect tab.is_visible("Put a converter in Brae")
  tab.click("Retuning")
  tab.click("Try again")
  expect verdict_on(tab)[1] == "Connected"
    and verdict_on(tab)[2].ends_with("1 retune to make room.")
}

test "a chosen color passes up a shorter way through a converter, which Any takes" {
  tab = mismatched()
  if each(false, true) { tab.click("Retuning") }
  use_tool(tab, "Converter", ["Brae"])
  use_tool(tab, "Fiber", [
    "Alder", "Kestrel", "Kestrel", "Larkin", "Larkin", "Dunlin", "Dunlin", "Corra",
  ])
  choose(tab, "Blue")
  expect connect(tab, "Alder", "Corra")
    == ("It's blue all the way.", "Alder Kestrel Larkin Dunlin Corra")
  choose(tab, "Any")
  (verdict, route) = connect(tab, "Alder", "Corra")
  expect route == "Alder △Brae Corra" and verdict.contains("as far as Brae, then")
}

test "a redial takes no notice of the choice" {
  tab = bare_map_with([
    "Alder", "Brae", "Alder", "Kestrel", "Kestrel", "Brae", "Kestrel", "Corra", "Corra", "Brae",
  ])
  choose(tab, "Red")
  use_tool(tab, "Connect", ["Alder", "Brae", "Kestrel", "Brae"])
  find(tab, "Remove the fiber between Alder and Brae")
  expect chosen_in(tab) == "Red"
    and beams_in(tab) == [
      "Show the orange beam from Alder to Brae, by Kestrel (yours)",
      "Show the red beam from Kestrel to Brae (yours)",
    ]
}

test "a choice changes no beam, survey or city's call, and lasts until the page is reloaded" {
  set_time_limit(8m)
  tab = open_map(900, 600).tab
  tab.click("Off")
  take_survey(tab)
  before = (scene_in(tab), table_in(tab), tab.stored(:local, "worlds"))
  choose(tab, "Violet")
  expect not tab.is_visible("Out of date")
  take_survey(tab)
  expect (scene_in(tab), table_in(tab), tab.stored(:local, "worlds")) == before

  tab.click("Busy")
  wait(20s)
  new_beams = beams_in(tab).filter(it => not before.0.has(it))
  expect Set.of(new_beams.map(it => Text(it.words().list()[2]))).size > 3

  for button in ["Fiber", "The knot", "Connect"] { tab.click(button) }
  expect chosen_in(tab) == "Violet"
  tab.reload()
  expect chosen_in(tab) == "Any"
}

test "the choice outlasts starting over and another tab's changes, and isn't that tab's" {
  (tab, other) = (open_scene("The knot"), open_scene("The knot"))
  choose(tab, "Cyan")
  clear_scene(tab)
  use_tool(other, "Converter", ["Corra"])
  expect tab.is_visible("2 left") and (chosen_in(tab), chosen_in(other)) == ("Cyan", "Any")
  expect connect(tab, "Alder", "Kestrel").0 == "It's cyan all the way."
}

// ## Requests from a card

test "Try again uses the color that's chosen now" {
  tab = mismatched()
  _ = connect(tab, "Alder", "Corra")
  title = each("Yellow", "Blue")
  choose(tab, title)
  expect verdict_on(tab)[1] == "Refused"
  tab.click("Retuning")
  tab.click("Try again")
  expect verdict_on(tab)[2]
    == "It's {title.lower_ascii()} all the way. It took 1 retune to make room."
}

test "a refusal that waits on the map is tried again in the chosen color when a fiber is laid" {
  tab = open_scene("Bare map")
  title = each("Yellow", "Blue")
  choose(tab, title)
  expect connect(tab, "Alder", "Brae").0 == "No fibers lead from Alder to Brae."
  use_tool(tab, "Fiber", ["Alder", "Brae"])
  expect verdict_on(tab)[2] == "It's {title.lower_ascii()} all the way."
}

test "a converter that's offered still lets the request through, and the card says what was missed" {
  tab = open_scene("The knot")
  choose(tab, "Blue")
  _ = connect(tab, "Alder", "Esker")
  if each(false, true) {
    tab.click("Put a converter in Larkin")
  } else {
    use_tool(tab, "Converter", ["Larkin"])
  }

  expect verdict_on(tab)[2]
    == "Blue wasn't free on any route. It's violet as far as Larkin, then blue."
}

test "if the chosen color is taken, another is used, the card says so and no beam moves" {
  tab = bare_map_with(["Alder", "Brae"])
  choose(tab, "Red")
  _ = connect(tab, "Alder", "Brae")
  verdict = connect(tab, "Brae", "Alder").0
  expect verdict.starts_with("Red wasn't free on any route. It's ")
    and not verdict.contains("It's red")
  expect beams_in(tab).size == 2
    and beams_in(tab).has("Show the red beam from Alder to Brae (yours)")
  expect chosen_in(tab) == "Red"
}

// ## The keyboard

test "c and a first letter choose, and leave the focus, the picked city and the card as they were" {
  tab = open_scene("The knot")
  card = connect(tab, "Alder", "Esker")
  pick(tab, "Larkin")
  for title in titles.reversed() {
    for key in ["c", title.first_bytes(1).lower_ascii()] { tab.press(key) }
    expect chosen_in(tab) == title and tab.is_focused("Larkin") and tab.is_visible("Survey")
  }

  for key in ["c", "down", "escape"] { tab.press(key) }
  expect chosen_in(tab) == "Any" and verdict_on(tab)[2] == card.0
  expect tab.is_visible("Connect Larkin to which city?")
}

test "the other keys still work from the color's button, and c takes up the Connect tool" {
  set_time_limit(8m)
  tab = open_map(900, 600).tab
  choose(tab, "Red")
  tab.press("2")
  wait(200ms)
  expect tab.is_visible("Drag from one city to another to lay a fiber.")
  for key in ["c", "g"] { tab.press(key) }
  expect chosen_in(tab) == "Green" and tab.attribute("Connect", "aria-pressed") == "true"
}

// ## Small windows

fn tab_to(tab: BrowserTab, name: Str) {
  while not tab.is_focused(name) { tab.press("tab") }
  tab.press("enter")
}

fn expect_nothing_covered(tab: BrowserTab, width: Int, height: Int) {
  wait(200ms)
  expect_controls_apart(tab, width, height)
  expect tab.bounding_box(css("#stage")).height > 170.0
  lens = lens_of(tab, width, height)
  panels = boxes_of(tab, ".settings, .tools, .report, .result")
  for city in Scene.bare_map.cities() {
    box = city_box(city, lens)
    expect panels.filter(it => not are_apart(box, it.1)).map(it => "{it.0} covers {city.title}")
      == []
  }
}

test "on a phone the keyboard alone can connect in cyan, and nothing is covered, even by a result" {
  set_time_limit(8m)
  (width, height) = each((390, 800), (320, 640))
  tab = open_map(width, height).tab
  tab.press_in("Islands", "end")
  for name in ["Off", "Alder", "Brae", "Connect", "Color: Any"] { tab_to(tab, name) }
  while not tab.is_focused("Cyan") { tab.press("down") }
  tab.press("enter")
  expect_nothing_covered(tab, width, height)

  for name in ["Alder", "Brae"] { tab_to(tab, name) }
  expect verdict_on(tab) == ["Alder to Brae", "Connected", "It's cyan all the way."]
  expect_nothing_covered(tab, width, height)

  take_survey(tab)
  expect_nothing_covered(tab, width, height)

  // The card is longer when the color was missed.
  expect connect(tab, "Alder", "Brae").0.starts_with("Cyan wasn't free")
  expect_nothing_covered(tab, width, height)

  tab.click("Close")
  expect_nothing_covered(tab, width, height)
}

test "a finger can reach each choice, and neither that nor a change of tool moves the map" {
  set_time_limit(8m)
  (width, height) = each((390, 800), (320, 640), (568, 320))
  tab = open_map(width, height, has_touch: true).tab
  tab.tap("Off")
  places = boxes_of(tab, "#stage, .tools button").map(it => it.1)
  for title in titles.reversed() {
    tab.tap(css("#color"))
    box = tab.bounding_box(title)
    expect is_inside(box, window_box(width, height)) and box.height >= 32.0
    tab.tap(title)
    expect chosen_in(tab) == title
    expect boxes_of(tab, "#stage, .tools button").map(it => it.1) == places
  }

  tab.tap("Remove")
  expect boxes_of(tab, ".tools button").map(it => it.1) == places[1..]
}

test "the tools' words fit their buttons, just above and below each width at which they change" {
  set_time_limit(8m)
  tab = open_map(900, 600).tab
  tab.click("Bare map")
  choose(tab, "Orange")
  for (width, height) in [
    (320, 640), (568, 320), (820, 500), (821, 500), (941, 600), (1041, 700), (1101, 700),
  ] {
    resize(tab, width, height)
    expect_controls_apart(tab, width, height)
    expect are_apart(tab.bounding_box(css(".tools")), tab.bounding_box(css("aside")))
    buttons = boxes_of(tab, ".tools button")
    for (words, box) in boxes_of(tab, ".tools button > *") {
      expect (width, words, buttons.any(it => is_inside(box, it.1))) == (width, words, true)
    }
  }
}
