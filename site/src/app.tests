import shading { Vec2, vec2 }
import test_tabs { BrowserTab, TestColor, css, open_blank_tab, wait }
import ./world/places { place_of }

with test_tabs

const window = vec2(800, 600)

fn open_map() -> BrowserTab {
  tab = open_blank_tab()
  tab.add_gpu()
  tab.resize(800, 600)
  tab.visit("/")
  wait(50ms)
  tab
}

fn color_on_map(tab: BrowserTab, place: Vec2) -> TestColor {
  point = Lens.fitting(window, Vec2.zero(), window).to_window(place)
  tab.color_at(css("canvas"), F64(point.x), F64(point.y))
}

test "the land is lighter than the sea" {
  set_time_limit(120s)
  tab = open_map()
  (land, sea) =
    (color_on_map(tab, place_of(:alder) - vec2(45, 0)), color_on_map(tab, vec2(1275, 500)))
  expect land.g > sea.g + 6 and sea.b > sea.r + 10
}
