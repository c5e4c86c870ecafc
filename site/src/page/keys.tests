import test_tabs { css, open_tab }
import ../driver { find, listed, open_scene, pick, stock, verdict_on }
import ../world/scenes { Scene }
import ../world/world { World }

with test_tabs

test "keys choose tools, let go of a city and open the help" {
  tab = open_tab("/")
  tab.press("2")
  pick(tab, "Brae")
  expect tab.is_visible("Lay a fiber from Brae to which city?")
  tab.press("escape")
  expect tab.is_visible("Drag from one city to another to lay a fiber.")

  tab.press("?")
  expect tab.has_text(css("dialog"), "A fiber carries seven colors")
  for words in [
    "A survey plays 5,000 calls",
    "Start a survey, or stop it",
    "Choose a color beside Connect",
    "Choose your connections' color",
  ] {
    expect tab.has_text(css("dialog"), words)
  }

  tab.click("Got it")
  expect tab.count(css("dialog")) == 0
}

test "the keyboard can hang up a beam and remove a fiber" {
  tab = open_tab("/")
  tab.click("The knot")
  find(tab, "green beam")
  expect verdict_on(tab) == ["Alder to Esker", "Connected", "It's green all the way."]
  tab.press_in("Hang up", "enter")

  find(tab, "Remove the fiber between Alder and Kestrel")
  expect tab.has_text(css(".toast"), "0 beams found another way, and 3 did not.")
  expect tab.texts(css(".label.unlinked")) == ["Alder"]
}

test "a fiber that another tab removes while the list is open isn't removed twice" {
  (tab, other) = (open_scene("The knot"), open_scene("The knot"))
  tab.press("f")
  tab.type(css("dialog input"), "Remove the fiber between Corra and Dunlin")
  find(other, "Remove the fiber between Corra and Dunlin")
  expect other.has_text(css(".toast"), "0 beams found another way, and 5 did not.")

  tab.press("enter")
  expect tab.has_text(css(".toast"), "That's no longer on the map.")
  expect (stock(tab)[0], stock(other)[0]) == ("301 km", "301 km")
}

test "every beam and every fiber on the map can be reached by the keyboard" {
  set_time_limit(120s)
  tab = open_tab("/")
  scene = each(Scene.islands, Scene.make_room, Scene.knot)
  tab.click(scene.title)
  network = World(scene).network
  entries = listed(tab)
  expect Set.of(entries).size == network.fibers.size + network.beams.size

  var shown = List<Text>()
  for entry in entries.filter(it => it.starts_with("Show")) {
    find(tab, entry)
    shown.push(tab.texts(css(".chart text")).join(" ") + tab.texts(css(".verdict"))[0])
  }

  expect shown.sorted()
    == network.beams.values()
      .map(beam => {
        stops = beam.route().stops
        names =
          stops.map(city => if stops.size > 6 { city.title.first_bytes(1) } else { city.title })
        "{names.join(" ")}It's {beam.hops[0].color.name} all the way."
      })
      .sorted()

  for entry in entries.filter(it => it.starts_with("Remove")) { find(tab, entry) }
  expect tab.count(css(".label.unlinked")) == tab.count(css(".label"))
}

test "the keyboard can find out what a fiber would take, before it's laid" {
  tab = open_tab("/")
  tab.press("2")
  pick(tab, "Farrow")
  tab.focus("Halden")
  expect tab.is_visible("A fiber from Farrow to Halden takes 320 km of glass.")
  tab.focus("Help")
  expect tab.is_visible("Lay a fiber from Farrow to which city?")
}
