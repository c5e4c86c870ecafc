import test_tabs { becomes_true, css, open_tab, wait }
import ./driver { running_counts }
import ./viewer { open_map, open_running }

with test_tabs

test "the tally counts the cities' calls, and stops when traffic is off" {
  set_time_limit(8m)
  viewer = open_map(900, 600)
  tally = viewer.freeze_after(53).tally
  expect Set.of([tally.connected, tally.retuned, tally.refused]).size == 3
  wait(10s)
  expect running_counts(viewer.tab) == [tally.connected, tally.retuned, tally.refused]
}

test "each scene has its own cities, and a browser without WebGPU is told so" {
  tab = open_tab("/")
  expect tab.count(css(".label")) == 12 and tab.count(css(".label.unlinked")) == 0
  expect tab.is_visible("This page needs WebGPU to draw its map.")

  tab.click("The knot")
  expect tab.texts(css(".label"))
    == ["Alder", "Corra", "Dunlin", "Esker", "Farrow", "Kestrel", "Larkin"]

  tab.click("Bare map")
  expect tab.count(css(".label.unlinked")) == 12
}

test "with the sound on, a new city lights up after a while and asks for a fiber" {
  set_time_limit(8m)
  tab = open_running()
  tab.click("Sound")
  expect tab.attribute("Sound", "aria-pressed") == "true"
  expect becomes_true(3m, () => tab.is_visible("Marlow"))
  wait(500ms)
  expect tab.texts(css(".label.unlinked")) == ["Marlow"]
  expect tab.has_text(css(".toast"), "Marlow has lit up, and wants a fiber.")
}
