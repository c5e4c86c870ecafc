// Where the map, the card and the controls go, in windows of many sizes.
import json
import test_tabs { BrowserTab, css, wait }
import ./driver { use_tool, verdict_on }
import ./page/viewport { point }
import ./rules/cities { City }
import ./rules/optics { Fiber }
import ./viewer { are_apart, city_box, expect_controls_apart, lens_of, open_map, resize }
import ./world/places { place_of }
import ./world/scenes { Scene }
import ./world/world { Saved, World }

with test_tabs

test "on a phone the map is turned to fit, and a finger can connect two cities" {
  set_time_limit(8m)
  viewer = open_map(390, 800)
  viewer.look()

  // At this size a city's light is under two pixels across, and falls among the four nearest.
  corners = [point(-0.5, -0.5), point(-0.5, 0.5), point(0.5, -0.5), point(0.5, 0.5)]
  expect viewer.lens.is_turned
    and corners.any(it => viewer.color_at(place_of(:gannet) + it / viewer.lens.scale).r > 200)
  for part in [".tools", ".settings"] {
    box = viewer.tab.bounding_box(css(part))
    expect box.x >= 0.0
      and box.x + box.width <= 390.0
      and not viewer.tab.overflows_horizontally(css(part))
  }

  expect viewer.tab.bounding_box("Dunlin").x >= 0.0

  (from, to) = (viewer.lens.to_window(place_of(:kestrel)), viewer.lens.to_window(place_of(:larkin)))
  viewer.tab.finger_down(css("canvas"), F64(from.x), F64(from.y))
  viewer.tab.finger_move(css("canvas"), F64(to.x), F64(to.y))
  viewer.tab.finger_up()
  expect verdict_on(viewer.tab)[..2] == ["Kestrel to Larkin", "Connected"]
}

test "on a phone, a city's refusal that the map doesn't show has its gaps on the card" {
  set_time_limit(8m)
  tab = open_map(390, 800).tab
  var model = World(:islands), tenths = 0
  while model.card() is none or model.is_showing_gaps() or model.card()?.made_at != model.time {
    model.step(0.1)
    tenths += 1
  }

  wait(100ms * tenths)
  expect tab.is_visible(css(".report.refused .chart"))
}

test "in any window, each refusal's gaps can be seen, and leave the controls uncovered" {
  set_time_limit(8m)
  (width, height) = each((390, 800), (768, 1024), (844, 390), (1280, 720))
  tab = open_map(width, height).tab
  var model = World(:islands)
  while model.tally.refused < 3 {
    var tenths = 0
    refused = model.tally.refused
    while model.tally.refused == refused {
      model.step(0.1)
      tenths += 1
    }

    wait(100ms * tenths)
    expect tab.is_visible(css(".chart"))
    expect tab.texts(css(".report h2"))
      == [model.card().map(it => "{it.from.title} to {it.to.title}") else ""]

    (chart, card) = (tab.bounding_box(css(".chart")), tab.bounding_box(css(".report")))
    expect chart.height > 70.0 and chart.y >= 0.0 and chart.y + chart.height <= F64(height)
    for control in ["[role=tablist]", ".settings", ".tools"] {
      box = tab.bounding_box(css(control))
      expect box.y >= card.y + card.height
        or box.y + box.height <= card.y
        or box.x >= card.x + card.width
    }
  }
}

test "on a phone, the card for the knot's request doesn't hide Alder's name" {
  set_time_limit(8m)
  viewer = open_map(390, 800)
  viewer.tab.click("The knot")
  viewer.drag(:alder, :esker)
  wait(200ms)
  card = viewer.tab.bounding_box(css(".report"))
  expect card.y + card.height <= viewer.tab.bounding_box("Alder").y
}

// The Islands with every city lit and linked, converters where they push names furthest toward the
// card, and a full fiber from Osprey.
fn store_the_widest_map(tab: BrowserTab) {
  saved = World(:islands).saved()
  links = [(City.osprey, City.brae), (:marlow, :juniper), (:norrin, :dunlin), (:petrel, :halden)]
  grown = Saved {
    ..saved,
    cities: City.all,
    fibers: saved.fibers + links.map(((a, b)) => Fiber.between(a, b)),
    converters: [:alder, :osprey, :marlow],
    calls: [],
    pace: :off,
  }

  var world = World.restored(:islands, grown) else panic("it wasn't restored")
  for _ in 0..7 { world.request(:osprey, :brae) }
  tab.store(:local, "worlds", `{"worlds":[["islands",` + json.encode(world.saved()) + "]]\}")
}

fn expect_cities_uncovered(tab: BrowserTab, cities: [City], width: Int, height: Int) {
  resize(tab, width, height)
  (card, lens) = (tab.bounding_box(css(".report")), lens_of(tab, width, height))
  for city in cities {
    expect are_apart(card, city_box(city, lens))
    expect are_apart(card, tab.bounding_box(city.title))
  }

  // The card stays while the traffic is changed, so it can't cover those controls either.
  expect are_apart(card, tab.bounding_box(css(".settings")))
  expect not tab.overflows_horizontally(css(".report"))
}

const windows = [
  (390, 800), (320, 568), (768, 1024), (844, 390), (900, 1200), (1024, 768), (1024, 900),
  (1280, 720),
]

test "in any window, each kind of card of yours leaves every city and name uncovered" {
  set_time_limit(32m)
  tab = open_map(900, 600).tab
  store_the_widest_map(tab)
  for (scene, from, to, answer) in [
    (Scene.islands, "Marlow", "Norrin", "It's"),
    (:islands, "Osprey", "Petrel", "All seven"),
    (:knot, "Alder", "Esker", "Every fiber"),
  ] {
    tab.click(scene.title)
    use_tool(tab, "Connect", [from, to])
    expect verdict_on(tab)[2].starts_with(answer)
    cities = City.all.filter(city => scene == :islands or scene.cities().has(city))
    for (width, height) in windows { expect_cities_uncovered(tab, cities, width, height) }
  }
}

test "no control covers another, down to 320 pixels wide" {
  set_time_limit(8m)
  tab = open_map(900, 600).tab
  if each(false, true) { store_the_widest_map(tab) }
  for (width, height) in windows[..] + [(320, 640), (360, 640), (667, 375), (568, 320)] {
    resize(tab, width, height)
    expect_controls_apart(tab, width, height)
  }
}
