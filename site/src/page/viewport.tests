import test_tabs { BrowserTab, css, wait }
import ../viewer { boxes_of, open_map }
import ../world/places { place_of }

with test_tabs

fn alder_to_esker(tab: BrowserTab) -> F64 {
  tab.bounding_box("Esker").x - tab.bounding_box("Alder").x
}

test "keys zoom the map and pan it" {
  set_time_limit(8m)
  tab = open_map(1000, 640).tab
  tab.click("The knot")
  (west, east) = (tab.bounding_box("Alder"), tab.bounding_box("Esker"))
  tab.press("+")
  expect alder_to_esker(tab) > (east.x - west.x) * 1.1
  tab.press("-")
  expect (tab.bounding_box("Esker").x - east.x).abs() < 1.0

  before = tab.bounding_box("Larkin")
  tab.press("d")
  tab.press("s")
  expect tab.bounding_box("Larkin").x < before.x - 20.0
  expect tab.bounding_box("Larkin").y < before.y - 20.0

  tab.press("a")
  tab.press("w")
  expect (tab.bounding_box("Larkin").x - before.x).abs() < 1.0
  expect (tab.bounding_box("Larkin").y - before.y).abs() < 1.0
}

test "zooming stops at the whole map and after seven steps, and a change of scene undoes it" {
  set_time_limit(8m)
  tab = open_map(900, 600).tab
  tab.click("The knot")
  wait(100ms)
  names = boxes_of(tab, ".label")
  tab.press("-")
  expect boxes_of(tab, ".label") == names

  for _ in 0..7 {
    before = alder_to_esker(tab)
    tab.press("+")
    expect alder_to_esker(tab) > before
  }

  enlarged = boxes_of(tab, ".label")
  tab.press("+")
  expect boxes_of(tab, ".label") == enlarged

  for scene in ["Make room", "The knot"] { tab.click(scene) }
  wait(100ms)
  expect boxes_of(tab, ".label") == names
}

test "dragging the sea pans the map, and the wheel zooms in" {
  set_time_limit(8m)
  viewer = open_map(1000, 640)
  viewer.tab.click("Bare map")
  viewer.point_at(point(520, 660))
  viewer.tab.pointer_down()
  viewer.point_at(point(620, 660))
  viewer.tab.pointer_up()
  viewer.look()
  expect viewer.color_at(place_of(:larkin) + point(100, 0)).r > 200
  expect viewer.color_at(place_of(:larkin)).r < 100

  viewer.tab.press("0")
  before = alder_to_esker(viewer.tab)
  viewer.tab.scroll_by(css("canvas"), 0.0, -300.0)
  expect alder_to_esker(viewer.tab) > before * 1.2
}
