import shading { Vec2 }
import test_tabs { BoundingBox, BrowserTab, css, wait }
import ../driver { listed, stock, use_tool, verdict_on }
import ../viewer { open_map }
import ./viewport { point }

with test_tabs

fn open_phone(width: Int, height: Int) -> BrowserTab {
  tab = open_map(width, height, has_touch: true).tab
  tab.click("Off")
  tab
}

fn middle_of(box: BoundingBox) -> Vec2 { point(box.x + box.width / 2.0, box.y + box.height / 2.0) }

// The finger lands on whatever is there. The map then has a frame in which to fit a new layout.
fn touch(tab: BrowserTab, at: Vec2) {
  tab.finger_down(css("canvas"), F64(at.x), F64(at.y))
  tab.finger_up()
  wait(100ms)
}

fn touch_name(tab: BrowserTab, name: Str) { touch(tab, middle_of(tab.bounding_box(name))) }

test "a tap on a name just below Start over picks its city, and a tap on Start over still asks" {
  set_time_limit(8m)
  tab = open_phone(640, 360)
  use_tool(tab, "Converter", ["Ivel"])
  use_tool(tab, "Connect", ["Kestrel", "Larkin"])
  tab.click("Close")
  wait(100ms)
  for name in ["Dunlin", "Farrow"] {
    touch_name(tab, name)
    expect tab.count(css("dialog")) == 0
  }

  expect verdict_on(tab)[0] == "Dunlin to Farrow" and stock(tab)[1] == "2 left"
  expect listed(tab).any(it => it.ends_with("from Kestrel to Larkin (yours)"))
  touch_name(tab, "Start over")
  expect tab.is_visible("Start this scene over?")
}
