import shading { Vec2, vec2 }
import test_tabs { BrowserTab, TestColor, css, open_blank_tab, wait }
import ./rules/optics { Color }
import ./world/ribbons { lane_of }
import ./world/places { place_of }

with test_tabs

const window = vec2(1280, 940)

fn open_map() -> BrowserTab {
  tab = open_blank_tab()
  tab.add_gpu()
  tab.resize(1280, 940)
  tab.visit("/")
  wait(50ms)
  tab
}

fn color_on_map(tab: BrowserTab, place: Vec2) -> TestColor {
  point = Lens.fitting(window, Vec2.zero(), window).to_window(place)
  tab.color_at(css("canvas"), F64(point.x), F64(point.y))
}

test "the first screen has land, sea, cities and fibers" {
  set_time_limit(120s)
  tab = open_map()
  (land, sea) = (color_on_map(tab, place_of(:marlow)), color_on_map(tab, vec2(1275, 500)))
  expect land.g > sea.g + 6 and sea.b > sea.r + 10
  expect color_on_map(tab, place_of(:alder)).r > 200 and color_on_map(tab, place_of(:osprey)).r < 60
}

// Which of the seven colors a pixel shows, or none if it's dark.
fn color_seen(pixel: TestColor) -> Color? {
  peak = max(pixel.r, max(pixel.g, pixel.b))
  if peak < 125 { return none }
  Color.all.min_by(color => {
    (r, g, b) = channels_of(color)
    (pixel.r * 255 / peak - r).abs()
      + (pixel.g * 255 / peak - g).abs()
      + (pixel.b * 255 / peak - b).abs()
  })
}

table channels_of(color: Color) -> (Int, Int, Int) {
  :red    => (255, 90, 90)
  :orange => (255, 150, 70)
  :yellow => (255, 235, 80)
  :green  => (100, 255, 120)
  :cyan   => (70, 230, 255)
  :blue   => (80, 120, 255)
  :violet => (190, 100, 255)
}

test "each lane shows its own color if a beam has it, and is dark if it's free" {
  set_time_limit(120s)
  (tab, model) = (open_map(), World(:islands))
  for fiber, ribbon in model.ribbons {
    gaps = model.network.gaps([fiber])
    seen = Color.all.map(
      color => color_seen(color_on_map(tab, ribbon.track(lane_of(color), fiber.first).point(0.5)))
    )
    expect seen == Color.all.map(color => if gaps.has(color) { none } else { some(color) })
  }
}
