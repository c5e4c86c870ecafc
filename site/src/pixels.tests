// Looks in the canvas's pixels for what the GPU should have drawn.
import test_tabs { wait }
import ./driver { verdict_on }
import ./page/viewport { point }
import ./rules/optics { Color, Fiber }
import ./viewer { color_seen, expect_the_knots_gaps, open_map }
import ./world/places { place_of }
import ./world/ribbons { Ribbon, lane_of }

with test_tabs

test "the first screen has land, sea, and cities with their streetlamps" {
  set_time_limit(8m)
  viewer = open_map()
  viewer.look()
  (land, sea) = (viewer.color_at(place_of(:marlow)), viewer.color_at(point(1275, 500)))
  expect land.g > sea.g + 6 and sea.b > sea.r + 10
  expect viewer.color_at(place_of(:alder)).r > 200 and viewer.color_at(place_of(:osprey)).r < 60
  expect viewer.lamps_north_of(:dunlin) > 10 and viewer.lamps_north_of(:petrel) == 0
}

test "each lane shows its own color if a beam has it, and is dark if it's free" {
  set_time_limit(8m)
  viewer = open_map()
  model = viewer.freeze_after(3)
  viewer.look()
  for fiber, ribbon in model.ribbons {
    gaps = model.network.gaps([fiber])
    expect viewer.lanes_seen(ribbon) == Color.all.filter(color => not gaps.has(color))
  }
}

test "an empty fiber shows its threads, and a beam's pulses run away from the caller" {
  set_time_limit(8m)
  viewer = open_map()
  viewer.tab.click("Bare map")
  viewer.tab.click("Off")
  viewer.look()
  ribbon = Ribbon.of(Fiber.between(:corra, :larkin))
  yellow_lane = ribbon.track(lane_of(:yellow), :larkin)
  bare = viewer.brightness_along(yellow_lane).sum()

  viewer.tab.click("Fiber")
  viewer.drag(:corra, :larkin)
  wait(2s)
  viewer.look()
  expect viewer.brightness_along(yellow_lane).sum() > bare * 5 / 4

  viewer.tab.click("Connect")
  viewer.drag(:larkin, :corra)
  wait(2s)
  viewer.look()
  track = ribbon.track(lane_of(viewer.lanes_seen(ribbon)[0]), :larkin)
  before = viewer.brightness_along(track)
  viewer.look()
  after = viewer.brightness_along(track)

  // In a tenth of a second, a pulse goes from 3% to 6% of the way along this fiber.
  shifts = List.filled_by(17, i => i - 8)
  best = shifts.min_by(
    shift => List.filled_by(54, i => (after[i + 8 + shift] - before[i + 8]).abs()).sum()
  )
  expect best is some(3..=6)
}

test "a converter is a prism, and a city that's picked is circled and tethered to the pointer" {
  set_time_limit(8m)
  viewer = open_map()
  viewer.tab.click("Bare map")
  viewer.tab.click("Converter")
  viewer.tap(place_of(:corra))
  viewer.tab.click("Connect")
  name = viewer.tab.bounding_box("Juniper")
  viewer.tap(viewer.lens.to_map(point(name.x + 4.0, name.y + name.height / 2.0)))
  viewer.point_at(place_of(:juniper) + point(200, 0))
  wait(1800ms)
  viewer.look()

  // Brae is a plain city, to compare with.
  expect viewer.bright_around(place_of(:brae), 34) < 4
  expect 6 <= viewer.bright_around(place_of(:corra), 34) < 30
  expect viewer.bright_around(place_of(:juniper), 34) > 50
  dots = List.filled_by(13, i => viewer.color_at(place_of(:juniper) + point(F64(120 + i), 0)))
  expect dots.any(pixel => pixel.r > 200) and dots.any(pixel => pixel.r < 130)
}

test "on the map, a refusal opens its ribbons, lights their gaps and dims the beams" {
  set_time_limit(8m)
  viewer = open_map()
  viewer.tab.click("The knot")
  viewer.drag(:alder, :esker)
  expect_the_knots_gaps(viewer)
}

test "retuned beams end up in their new lanes, and a tap on the new beam reports on it" {
  set_time_limit(8m)
  viewer = open_map()
  viewer.tab.click("Make room")
  viewer.drag(:kestrel, :farrow)
  viewer.tab.click("Close")
  west = Ribbon.of(Fiber.between(:kestrel, :larkin))
  east = Ribbon.of(Fiber.between(:larkin, :farrow))
  viewer.look()
  expect not viewer.lanes_seen(west).has(:red) and not viewer.lanes_seen(east).has(:violet)

  // The beam has just arrived, so a red ring is spreading from Farrow.
  wait(3s)
  viewer.look()
  ring = List.filled_by(30, i => viewer.color_at(place_of(:farrow) + point(0, F64(45 + i))))
  expect ring.any(pixel => color_seen(pixel) == :red)

  wait(2s)
  viewer.look()
  expect viewer.lanes_seen(west) == Color.all and viewer.lanes_seen(east) == Color.all
  viewer.tap(east.track(lane_of(:red), :larkin).point(0.5))
  expect verdict_on(viewer.tab) == ["Kestrel to Farrow", "Connected", "It's red all the way."]
}

test "the map is drawn again, as it was, after the GPU is lost" {
  set_time_limit(8m)
  viewer = open_map(900, 600)
  viewer.tab.click("The knot")
  viewer.tab.set_frame_rate(1)
  viewer.tab.set_gpu_drawing(true)
  viewer.tab.lose_gpu(missing_for: 500ms)
  wait(5s)
  expect viewer.color_at(point(1275, 500)).g < viewer.color_at(place_of(:marlow)).g - 6
  expect viewer.color_at(place_of(:larkin)).r > 200 and viewer.color_at(place_of(:ivel)).r < 60
}
