import test_tabs { BrowserTab, becomes_true, css, open_tab, wait }
import ../driver {
  count_of_refusals, cure_the_knot, find, listed_as_yours, open_scene, open_with_a_bypass, use_tool,
  verdict_on,
}
import ../viewer { expect_the_knots_gaps, open_map, open_running }
import ../world/ribbons { Ribbon, open_swell }
import ../world/world { World }

with test_tabs

fn expect_the_knots_refusal(tab: BrowserTab) {
  expect verdict_on(tab) == [
    "Alder to Esker",
    "Refused",
    "Every fiber on the way has a gap, but the gaps don't line up.",
  ]
  expect tab.texts(css(".chart text")) == ["Alder", "Kestrel", "Larkin", "Farrow", "Esker"]
  expect tab.attribute(css(".chart"), "aria-label")
    == "Free from Alder to Kestrel: yellow, cyan, violet. Free from Kestrel to Larkin: yellow, cyan, violet. "
      + "Free from Larkin to Farrow: orange, blue. Free from Farrow to Esker: orange, blue."
  expect [".gap", ".gap.stranded", ".cross", ".beam"].map(mark => tab.count(css(mark)))
    == [10, 4, 7, 0]
}

test "the knot's refusal shows its mismatched gaps, and the converter that's offered undoes it" {
  tab = open_tab("/")
  tab.click("The knot")
  use_tool(tab, "Connect", ["Alder", "Esker"])
  expect_the_knots_refusal(tab)

  tab.click("Put a converter in Larkin")
  expect verdict_on(tab)
    == ["Alder to Esker", "Connected", "It's violet as far as Larkin, then blue."]
  expect tab.count(css(".beam")) == 5 and tab.count(css(".cross")) == 0 and tab.is_visible("2 left")

  expect tab.texts(css(".log small")) == ["converted", "refused"]
    and tab.count(css(".swatch i")) == 4

  tab.click("Hang up")
  expect tab.count(css(".report")) == 0
}

test "a removal that loses your beam names it, shows its refusal and offers a way back" {
  set_time_limit(8m)
  viewer = open_map()
  tab = viewer.tab
  tab.click("The knot")
  cure_the_knot(tab)
  use_tool(tab, "Remove", ["Larkin"])
  expect tab.has_text(
    css(".toast"),
    "0 beams found another way, and 1 did not. You lost Alder to Esker.",
  )
  expect_the_knots_refusal(tab)
  expect_the_knots_gaps(viewer)

  tab.click("Put a converter in Larkin")
  expect verdict_on(tab)[..2] == ["Alder to Esker", "Connected"] and listed_as_yours(tab).size == 1
}

test "taking a converter back loses your beam, and placing it again brings the beam back" {
  tab = open_scene("The knot")
  cure_the_knot(tab)
  use_tool(tab, "Converter", ["Larkin"])
  expect tab.has_text(
    css(".toast"),
    "0 beams found another way, and 1 did not. You lost Alder to Esker.",
  )
  expect_the_knots_refusal(tab)
  expect tab.is_visible("3 left")

  use_tool(tab, "Converter", ["Larkin"])
  expect verdict_on(tab)[..2] == ["Alder to Esker", "Connected"]
  expect verdict_on(tab)[2].contains("as far as Larkin, then")
  expect tab.has_text(css(".report"), "It's yours") and tab.is_visible("2 left")
}

test "your beam is redialed when its converter is removed, and is still yours" {
  tab = open_tab("/")
  tab.click("The knot")
  cure_the_knot(tab)
  find(tab, "Show the red beam from Alder to Esker")
  tab.click("Hang up")
  use_tool(tab, "Remove", ["Larkin"])
  expect tab.has_text(css(".toast"), "1 beam found another way, and 0 did not.")
  find(tab, "(yours)")
  expect verdict_on(tab) == ["Alder to Esker", "Connected", "It's red all the way."]
  expect tab.has_text(css(".report"), "It's yours")
}

test "the card offers the last converter, and none once they're all in use" {
  tab = open_tab("/")
  tab.click("The knot")
  use_tool(tab, "Converter", ["Corra", "Kestrel", "Dunlin"])
  use_tool(tab, "Connect", ["Alder", "Esker"])
  expect tab.texts(css(".report .row button")) == ["Try again"]

  use_tool(tab, "Remove", ["Dunlin"])
  use_tool(tab, "Connect", ["Alder", "Esker"])
  expect verdict_on(tab)[1] == "Refused"
  tab.click("Put a converter in Larkin")
  expect verdict_on(tab)[..2] == ["Alder to Esker", "Connected"] and tab.is_visible("0 left")
}

test "the notice names each of your beams that's lost, and no one else's" {
  tab = open_tab("/")
  tab.click("The knot")
  use_tool(tab, "Connect", ["Alder", "Kestrel", "Larkin", "Alder"])
  find(tab, "Remove the fiber between Alder and Kestrel")
  expect tab.has_text(
    css(".toast"),
    "0 beams found another way, and 6 did not. You lost Alder to Kestrel, and Larkin to Alder.",
  )
}

test "a request that's refused without retuning gets through with it, until the fiber is full" {
  tab = open_tab("/")
  tab.click("Make room")
  tab.click("Retuning")
  use_tool(tab, "Connect", ["Kestrel", "Farrow"])
  expect verdict_on(tab)[1] == "Refused"

  tab.click("Retuning")
  tab.click("Try again")
  expect verdict_on(tab)[2] == "It's red all the way. It took 2 retunes to make room."
  expect tab.texts(css(".log small")) == ["2 retuned", "refused"]

  use_tool(tab, "Connect", ["Kestrel", "Larkin"])
  expect verdict_on(tab)[2].starts_with("All seven colors are taken between Kestrel and Larkin")
}

fn expect_blamed(tab: BrowserTab, from: Str, to: Str, fiber: Str) {
  use_tool(tab, "Connect", [from, to])
  expect verdict_on(tab) == [
    "{from} to {to}",
    "Refused",
    "All seven colors are taken between {fiber}, and there's no room on any way round.",
  ]
}

test "a refusal passes over a full fiber that has a way round, and names the one that has none" {
  tab = open_with_a_bypass()
  expect_blamed(tab, "Alder", "Corra", "Brae and Corra")
  expect_blamed(tab, "Corra", "Alder", "Brae and Corra")
  use_tool(tab, "Connect", ["Alder", "Brae"])
  expect verdict_on(tab)[1] == "Connected"
  expect tab.texts(css(".chart text")) == ["Alder", "Kestrel", "Brae"]
}

test "a refusal names the fiber after the last city that the caller can reach, by any way" {
  tab = open_scene("Bare map")
  use_tool(tab, "Fiber", ["Alder", "Brae", "Brae", "Corra", "Corra", "Dunlin"])
  for _ in 0..7 { use_tool(tab, "Connect", ["Alder", "Dunlin"]) }
  use_tool(tab, "Fiber", ["Alder", "Kestrel", "Kestrel", "Larkin", "Larkin", "Corra"])
  expect_blamed(tab, "Alder", "Dunlin", "Corra and Dunlin")
  expect tab.texts(css(".chart text")) == ["Alder", "Brae", "Corra", "Dunlin"]
  expect_blamed(tab, "Dunlin", "Alder", "Corra and Dunlin")
  expect_blamed(tab, "Alder", "Brae", "Alder and Brae")
  expect_blamed(tab, "Brae", "Dunlin", "Brae and Corra")
}

test "of several full fibers with no way round, a refusal names the nearest to the caller" {
  tab = open_scene("Make room")
  use_tool(tab, "Connect", ["Kestrel", "Farrow"])
  expect_blamed(tab, "Alder", "Esker", "Alder and Kestrel")
  expect_blamed(tab, "Esker", "Alder", "Farrow and Larkin")
}

test "a request between cities that no fibers join says so" {
  tab = open_tab("/")
  tab.click("Bare map")
  use_tool(tab, "Connect", ["Brae", "Ivel"])
  expect verdict_on(tab) == ["Brae to Ivel", "Refused", "No fibers lead from Brae to Ivel."]
  tab.click("Close")
  expect tab.count(css(".report")) == 0
}

// ## Your calls and your card, amid the traffic

test "your call and its card outlast five minutes of a rush, and the call a reload too" {
  set_time_limit(15m)
  tab = open_running()
  tab.click("Off")
  use_tool(tab, "Connect", ["Kestrel", "Larkin"])
  tab.click("Rush")
  wait(5m)
  expect count_of_refusals(tab) > 20 and tab.has_text(css(".report"), "It's yours")
  [title, _, verdict] = verdict_on(tab) else panic("there's no card")
  [entry] = listed_as_yours(tab) else panic("just one beam should be yours")
  color = entry.words().list()[2]
  expect entry == "Show the {color} beam from Kestrel to Larkin (yours)"
  expect (title, verdict) == ("Kestrel to Larkin", "It's {color} all the way.")

  tab.reload()
  wait(2m)
  expect listed_as_yours(tab).map(it => it.contains("from Kestrel to Larkin")) == [true]
  find(tab, "(yours)")
  tab.click("Hang up")
  expect listed_as_yours(tab).is_empty() and tab.count(css(".report")) == 0
}

test "the map shows a city's refusal while the card stays on the beam that you picked" {
  set_time_limit(8m)
  viewer = open_map()
  viewer.tab.click("The knot")
  find(viewer.tab, "green beam")
  viewer.tab.click("Rush")
  expect becomes_true(1m, () => viewer.tab.texts(css(".log small")).first() == "refused")
  viewer.tab.click("Off")
  wait(2s)
  viewer.look()

  // The second scene that a page opens has the second seed.
  var model = World(:knot, 2)
  model.set_pace(:rush)
  while model.on_map is none { model.step(0.1) }
  for fiber in model.refused_fibers() {
    expect viewer.gaps_seen(Ribbon { ..Ribbon.of(fiber), swell: open_swell })
      == model.network.gaps([fiber])
  }

  expect verdict_on(viewer.tab)[..2] == ["Alder to Esker", "Connected"]
}
