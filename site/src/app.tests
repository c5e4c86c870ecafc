import shading { Vec2, vec2 }
import test_tabs { BrowserTab, TestColor, css, open_blank_tab, wait }
import ./world/places { place_of }

with test_tabs

const window = vec2(800, 600)

fn open_map() -> BrowserTab {
  tab = open_blank_tab()
  tab.add_gpu()
  tab.resize(800, 600)
  tab.visit("/")
  wait(50ms)
  tab
}

fn color_on_map(tab: BrowserTab, place: Vec2) -> TestColor {
  point = Lens.fitting(window, Vec2.zero(), window).to_window(place)
  tab.color_at(css("canvas"), F64(point.x), F64(point.y))
}

test "the first screen has land, sea, cities and fibers" {
  set_time_limit(120s)
  tab = open_map()
  (land, sea) = (color_on_map(tab, place_of(:marlow)), color_on_map(tab, vec2(1275, 500)))
  expect land.g > sea.g + 6 and sea.b > sea.r + 10
  expect color_on_map(tab, place_of(:alder)).r > 200 and color_on_map(tab, place_of(:osprey)).r < 60
}
