// Helpers that open the page with a GPU, point at its map and look at its pixels.
import math { tau }
import shading { Vec2, direction }
import test_tabs { BoundingBox, BrowserTab, TestColor, css, open_blank_tab, wait }
import ./page/viewport { point }
import ./picture/lens { Lens }
import ./rules/cities { City }
import ./rules/optics { Color, Fiber }
import ./world/curves { Track }
import ./world/places { city_radius, place_of }
import ./world/ribbons { Ribbon, lane_of, open_swell }
import ./world/world { World }

// A tab that has a GPU, and the lens through which it shows the map.
pub data Viewer { tab: BrowserTab, lens: Lens }

// The GPU is drawn in software, so it draws only when a test is about to look.
pub fn open_map(width: Int = 1400, height: Int = 900, has_touch: Bool = false) -> Viewer {
  tab = open_blank_tab()
  if has_touch { tab.add_touch_screen() }
  tab.add_gpu()
  tab.resize(width, height)
  tab.set_frame_rate(10)
  tab.visit("/")
  wait(200ms)
  tab.set_gpu_drawing(false)
  Viewer { tab, lens: lens_of(tab, width, height) }
}

// The cities' calls need frames, and so a GPU. With few frames, minutes of traffic pass quickly.
pub fn open_running() -> BrowserTab {
  tab = open_map(900, 600).tab
  tab.set_frame_rate(4)
  tab
}

// The map then has a frame in which to fit the new layout.
pub fn resize(tab: BrowserTab, width: Int, height: Int) {
  tab.resize(width, height)
  wait(100ms)
}

// The lens that shows the whole map in a window of this size, as the page is now laid out.
pub fn lens_of(tab: BrowserTab, width: Int, height: Int) -> Lens {
  stage = tab.bounding_box(css("#stage"))
  size = point(F64(width), F64(height))
  Lens.fitting(size, point(stage.x, stage.y), point(stage.width, stage.height))
}

// Stops the traffic after some seconds, and returns a world that has been through the same.
pub fn Viewer.freeze_after(self, seconds: Int) -> World {
  wait(1s * seconds)
  @tab.click("Off")
  wait(3s)
  var model = World(:islands)
  for _ in 0..seconds * 10 { model.step(0.1) }
  model
}

pub fn Viewer.look(self) {
  @tab.set_gpu_drawing(true)
  wait(100ms)
  @tab.set_gpu_drawing(false)
}

pub fn Viewer.color_at(self, place: Vec2) -> TestColor {
  at = @lens.to_window(place)
  @tab.color_at(css("canvas"), F64(at.x), F64(at.y))
}

pub fn Viewer.point_at(self, place: Vec2) {
  at = @lens.to_window(place)
  @tab.point_at(css("canvas"), F64(at.x), F64(at.y))
}

pub fn Viewer.tap(self, place: Vec2) {
  @point_at(place)
  @tab.pointer_down()
  @tab.pointer_up()
}

pub fn Viewer.drag(self, from: City, to: City) {
  @point_at(place_of(from))
  @tab.pointer_down()
  @point_at(place_of(to))
  @tab.pointer_up()
}

// The colors that are lit halfway along a ribbon. Each has to be in its own lane.
pub fn Viewer.lanes_seen(self, ribbon: Ribbon) -> List<Color> {
  Color.all.filter(color => {
    seen = color_seen(@color_at(ribbon.track(lane_of(color), ribbon.west).point(0.5)))
    expect seen is none or seen == color
    seen is not none
  })
}

pub fn Viewer.lamps_north_of(self, city: City) -> Int {
  pixels = List.filled_by(
    100,
    i => @color_at(place_of(city) + point(F64(i % 25 * 2 - 25), F64(-34 - i / 25 * 2))),
  )
  pixels.count(pixel => pixel.r > 70 and pixel.r > pixel.b)
}

// Which of the seven colors a pixel shows, or none if it's dark.
pub fn color_seen(pixel: TestColor) -> Color? {
  peak = max(pixel.r, max(pixel.g, pixel.b))
  if peak < 125 { return none }
  Color.all.min_by(color => {
    (r, g, b) = channels_of(color)
    (pixel.r * 255 / peak - r).abs()
      + (pixel.g * 255 / peak - g).abs()
      + (pixel.b * 255 / peak - b).abs()
  })
}

table channels_of(color: Color) -> (Int, Int, Int) {
  :red    => (255, 90, 90)
  :orange => (255, 150, 70)
  :yellow => (255, 235, 80)
  :green  => (100, 255, 120)
  :cyan   => (70, 230, 255)
  :blue   => (80, 120, 255)
  :violet => (190, 100, 255)
}

// How many of 120 pixels on a circle are far brighter than a streetlamp leaves them.
pub fn Viewer.bright_around(self, place: Vec2, radius: F32) -> Int {
  pixels = List.filled_by(120, i => @color_at(place + direction(F32(i) * tau / 120) * radius))
  pixels.count(pixel => pixel.r + pixel.g + pixel.b > 520)
}

// The lanes that have the bright wall of a tube beside them.
pub fn Viewer.gaps_seen(self, ribbon: Ribbon) -> List<Color> {
  Color.all.filter(color => {
    track = ribbon.track(lane_of(color), ribbon.west)
    wall = List.filled_by(8, i => @color_at(track.point(0.5 + F32(i) * 0.007, 3.3)))
    wall.any(pixel => color_seen(pixel) == color and max(pixel.r, max(pixel.g, pixel.b)) > 190)
  })
}

// The map shows the gaps of the request from Alder to Esker, once its ribbons have opened.
pub fn expect_the_knots_gaps(viewer: Viewer) {
  wait(4s)
  viewer.look()
  west = Ribbon { ..Ribbon.of(Fiber.between(:alder, :kestrel)), swell: open_swell }
  east = Ribbon { ..Ribbon.of(Fiber.between(:larkin, :farrow)), swell: open_swell }
  expect viewer.gaps_seen(west) == [:yellow, :cyan, :violet]
  expect viewer.gaps_seen(east) == [:orange, :blue]

  // Cyan gets as far as Larkin, and is stopped just beyond it.
  expect viewer.color_at(east.track(lane_of(:cyan), :larkin).point(0.28)).g > 220
  expect viewer.color_at(east.track(lane_of(:green), :larkin).point(0.28)).g < 200
}

// How bright the picture is every 1% of the way along the middle of a track.
pub fn Viewer.brightness_along(self, track: Track) -> List<Int> {
  pixels = List.filled_by(70, i => @color_at(track.point(0.15 + F32(i) / 100)))
  pixels.map(pixel => pixel.r + pixel.g + pixel.b)
}

pub fn window_box(width: Int, height: Int) -> BoundingBox {
  BoundingBox { x: 0.0, y: 0.0, width: F64(width), height: F64(height) }
}

pub fn city_box(city: City, lens: Lens) -> BoundingBox {
  (at, radius) = (lens.to_window(place_of(city)), F64(city_radius * lens.scale))
  (x, y) = (F64(at.x) - radius, F64(at.y) - radius)
  BoundingBox { x, y, width: radius * 2.0, height: radius * 2.0 }
}

pub fn middle_of(box: BoundingBox) -> Vec2 {
  point(box.x + box.width / 2.0, box.y + box.height / 2.0)
}

pub fn are_apart(one: BoundingBox, other: BoundingBox) -> Bool {
  one.x >= other.x + other.width
    or other.x >= one.x + one.width
    or one.y >= other.y + other.height
    or other.y >= one.y + one.height
}

pub fn is_inside(inner: BoundingBox, outer: BoundingBox) -> Bool {
  inner.x >= outer.x
    and inner.y >= outer.y
    and inner.x + inner.width <= outer.x + outer.width
    and inner.y + inner.height <= outer.y + outer.height
}

// The boxes of all that shows and matches, each with its text to tell it by.
pub fn boxes_of(tab: BrowserTab, selector: Str) -> List<(Text, BoundingBox)> {
  (texts, boxes) = (tab.texts(css(selector)), tab.bounding_boxes(css(selector)))
  expect texts.size == boxes.size
  List.filled_by(texts.size, i => (texts[i], boxes[i]))
}

// The cities' names are controls too.
pub fn expect_controls_apart(tab: BrowserTab, width: Int, height: Int) {
  controls = boxes_of(tab, "button, .settings label")
  expect controls.size > 20 and not tab.overflows_horizontally(css(".settings label"))
  for i, (name, box) in controls {
    place = "in {width} by {height}, {name}"
    expect controls[..i].filter(it => not are_apart(box, it.1)).map(it => "{place} covers {it.0}")
      == []
    expect (place, is_inside(box, window_box(width, height))) == (place, true)
  }
}
