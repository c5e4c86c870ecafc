import test_tabs { BrowserTab, becomes_true, css, wait }
import ../driver {
  await_result, clear_scene, count_of_refusals, find, latest_calls, listed, number_in, open_scene,
  open_with_a_bypass, scene_in, table_in, take_survey, use_tool, verdict_on,
}
import ../rules/cities { City }
import ../survey/counts { Counts }
import ../survey/whole { five_of, survey_of }
import ../viewer {
  are_apart, boxes_of, expect_controls_apart, is_inside, middle_of, open_map, open_running, resize,
  window_box,
}
import ../world/places { place_of }
import ../world/ribbons { Ribbon }
import ../world/world { World }

with test_tabs

// The five counts of the run with retuning, and those of the run without.
fn survey_counts(tab: BrowserTab) -> (List<Int>, List<Int>) {
  cells = table_in(tab)
  rows: List<Int> = [0, 1, 3, 4, 5]
  (rows.map(row => number_in(cells[row * 3 + 1])), rows.map(row => number_in(cells[row * 3 + 2])))
}

fn refused_of(counts: [Int]) -> Int { counts[2..].sum() }

fn change_in(tab: BrowserTab) -> Text { tab.texts(css(".change")).join(" ") }

fn lists_in(tab: BrowserTab) -> (List<Text>, List<Text>) {
  (tab.texts(css(".rankings .fibers li")), tab.texts(css(".rankings .cities li")))
}

// Each mark's meaning, as a screen reader has it.
fn marks_in(tab: BrowserTab) -> List<Text> {
  List
    .filled_by(tab.count(css(".mark")), i => tab.name_of(css(".mark:nth-child({i + 1})")))
    .sorted()
}

fn marks_for(counted: Counts) -> List<Text> {
  cities = counted.by_city.map((city, n) => "A converter in {city.title} would let {n} through")
  fibers = counted.by_fiber.map((it, n) => "{it.first.title}–{it.second.title} was full for {n}")
  (cities + fibers).sorted()
}

fn is_stale(tab: BrowserTab) -> Bool {
  expect tab.is_visible(css(".result"))
  if tab.is_visible("Out of date") { expect marks_in(tab).is_empty() }
  tab.is_visible("Out of date")
}

test "a survey gives each run's counts and share side by side, and leaves the scene as it was" {
  set_time_limit(5m)
  tab = open_scene("Islands")
  before = scene_in(tab)
  take_survey(tab)
  found = survey_of(World(:islands))
  expect survey_counts(tab) == (five_of(found.with_retuning), five_of(found.without_retuning))
  expect tab.texts(css(".runs th")) == ["Retuning", "With", "Without"]
  expect table_in(tab).chunks(3).map(row => row.join(" ")) == [
    "Through at once 4,105 4,556",
    "Through by retuning 646 0",
    "Refused 5.0% 8.9%",
    "Mismatched gaps 141 433",
    "Full fiber 108 11",
    "No route 0 0",
  ]
  expect lists_in(tab)
    == (
      ["Esker–Gannet 20", "Halden–Ivel 18", "Corra–Dunlin 12"],
      ["Ivel 18", "Corra 16", "Esker 16"],
    )
  expect change_in(tab) == "There's no earlier survey to compare it with."
  expect marks_in(tab) == marks_for(found.with_retuning)
  expect tab.texts(css(".mark.fibers")).sum(text => number_in(text)) == 108
  expect scene_in(tab) == before and not is_stale(tab)
}

test "the cities make the same calls whether or not a survey is run meanwhile" {
  set_time_limit(8m)
  tab = open_map(900, 600).tab
  tab.press("v")
  wait(20s)
  var model = World(:islands)
  for _ in 0..200 { model.step(0.1) }
  expect tab.is_visible(css(".result")) and model.tally.connected > 7
  expect latest_calls(tab) == model.latest.map(it => "{it.from.title} to {it.to.title}")
}

test "a survey shows its progress, and leaves no result if it's stopped, left or started over" {
  set_time_limit(5m)
  (tab, other) = (open_scene("The knot"), open_scene("The knot"))
  tab.press("v")
  wait(215ms)
  expect tab.texts(css(".surveying small")) == ["20%"] and tab.value(css("progress")) == "20"

  match each(0..5) {
    0 => tab.click("Stop the survey")
    1 => tab.press("v")
    2 => for scene in ["Islands", "The knot"] { tab.click(scene) }
    3 => clear_scene(tab)
    else => clear_scene(other)
  }

  expect not tab.is_visible(css("progress"))
  wait(5s)
  expect not tab.is_visible(css(".result")) and tab.is_visible("Survey")
}

test "another tab's changes don't stop a survey, and its result takes neither tab's card" {
  set_time_limit(5m)
  (tab, other) = (open_scene("The knot"), open_scene("The knot"))
  tab.click("Survey")
  use_tool(other, "Connect", ["Alder", "Esker"])
  find(tab, "green beam")
  await_result(tab)
  expect table_in(other) == table_in(tab) and table_in(tab).size == 18
  expect verdict_on(tab)[1] == "Connected" and verdict_on(other)[1] == "Refused"
}

// ## The result

test "a result outlasts the traffic and a reload, and a new survey gives the same" {
  set_time_limit(8m)
  tab = open_running()
  tab.click("Off")
  take_survey(tab)
  first = (table_in(tab), lists_in(tab), marks_in(tab))
  tab.click("Busy")
  wait(20s)
  tab.click("Off")
  tab.reload()
  expect (table_in(tab), lists_in(tab), marks_in(tab)) == first and not is_stale(tab)

  take_survey(tab)
  tab.reload()
  expect (table_in(tab), lists_in(tab), marks_in(tab)) == first
  expect change_in(tab) == "With retuning, about the same as last time."
}

test "a result says how much a fiber helped, and how much taking it up hurt" {
  set_time_limit(5m)
  tab = open_scene("Islands")
  take_survey(tab)
  (first, marks) = (survey_counts(tab), marks_in(tab))
  use_tool(tab, "Fiber", ["Farrow", "Halden"])
  expect is_stale(tab)

  take_survey(tab)
  saved = refused_of(first.0) - refused_of(survey_counts(tab).0)
  expect saved >= 50 and not is_stale(tab)
  expect change_in(tab) == "With retuning, {saved} fewer refused than last time."

  for ends in ["Farrow and Halden", "Alder and Brae"] {
    find(tab, "Remove the fiber between {ends}")
  }

  use_tool(tab, "Fiber", ["Alder", "Brae"])
  take_survey(tab)
  expect survey_counts(tab) == first and marks_in(tab) == marks
  expect change_in(tab) == "With retuning, {saved} more refused than last time."
}

test "the comparison, the lists and the marks follow the Retuning switch, with no new run" {
  set_time_limit(5m)
  tab = open_scene("Islands")
  take_survey(tab)
  first = survey_counts(tab)
  use_tool(tab, "Converter", ["Corra", "Larkin", "Ivel"])
  take_survey(tab)
  second = survey_counts(tab)
  expect second.0[1] * 3 <= first.0[1] * 2

  tab.click("Retuning")
  saved = refused_of(first.1) - refused_of(second.1)
  expect saved >= 100 and survey_counts(tab) == second and not is_stale(tab)
  expect change_in(tab) == "Without retuning, {saved} fewer refused than last time."

  var model = World(:islands)
  for city in [City.corra, :larkin, :ivel] { model.place_converter(city) }
  without = survey_of(model).without_retuning
  expect lists_in(tab)
    == (
      without.worst_fibers().map(it => "{it.0.first.title}–{it.0.second.title} {it.1}"),
      without.best_cities().map(it => "{it.0.title} {it.1}"),
    )
  expect marks_in(tab) == marks_for(without)
  expect without.best_cities().size == 3 and tab.is_visible("0 left")
  expect not model.network.converters.any(city => without.by_city.has(city))
}

test "on the bare map nothing has a route, until a fiber is laid, which your beams then fill" {
  set_time_limit(5m)
  tab = open_scene("Bare map")
  take_survey(tab)
  expect survey_counts(tab) == ([0, 0, 0, 0, 5000], [0, 0, 0, 0, 5000])
  expect table_in(tab)[7..9] == ["100.0%", "100.0%"] and lists_in(tab) == ([], [])
  expect marks_in(tab).is_empty()

  use_tool(tab, "Fiber", ["Alder", "Brae"])
  take_survey(tab)
  through = survey_counts(tab).0[0]
  expect 40 <= through <= 120 and survey_counts(tab).0 == [through, 0, 0, 0, 5000 - through]

  for _ in 0..7 { use_tool(tab, "Connect", ["Alder", "Brae"]) }
  beams = listed(tab)
  expect is_stale(tab) and beams.count(it => it.ends_with("(yours)")) == 7
  take_survey(tab)
  expect survey_counts(tab)
    == ([0, 0, 0, through, 5000 - through], [0, 0, 0, through, 5000 - through])
  expect lists_in(tab) == (["Alder–Brae {through}"], []) and listed(tab) == beams
  expect marks_in(tab) == ["Alder–Brae was full for {through}"]
}

test "a survey doesn't mark a full fiber that has a way round" {
  set_time_limit(5m)
  tab = open_with_a_bypass()
  take_survey(tab)
  expect (survey_counts(tab).0[3], survey_counts(tab).1[3]) == (246, 246)
  for _ in 0..2 {
    expect lists_in(tab).0 == ["Brae–Corra 246"]
    expect marks_in(tab).filter(it => it.contains("was full")) == ["Brae–Corra was full for 246"]
    tab.click("Retuning")
  }
}

test "in the knot a survey points to Larkin, and leaves your card and its offer alone" {
  set_time_limit(5m)
  tab = open_scene("The knot")
  use_tool(tab, "Connect", ["Alder", "Esker"])
  before = scene_in(tab)
  take_survey(tab)
  [city, count] = lists_in(tab).1[0].words().list() else panic("it isn't a name and a number")
  expect city == "Larkin" and number_in(count) > 1000 and scene_in(tab) == before

  for button in ["Close the result", "Survey's result"] { tab.click(button) }
  tab.click("Put a converter in Larkin")
  expect verdict_on(tab)[..2] == ["Alder to Esker", "Connected"] and is_stale(tab)
}

test "a result is out of date at another pace or with a new city, and then can't be compared" {
  set_time_limit(8m)
  tab = open_running()
  tab.click("Off")
  take_survey(tab)
  tab.click("Calm")
  expect is_stale(tab)
  tab.click("Busy")
  expect not is_stale(tab)

  expect becomes_true(3m, () => tab.is_visible("Marlow"))
  expect is_stale(tab) and count_of_refusals(tab) > 0
  take_survey(tab)
  expect 650 <= survey_counts(tab).0[4] <= 900
    and survey_counts(tab).1[4] == survey_counts(tab).0[4]
  expect change_in(tab) == "The last survey had different calls, so the two can't be compared."
}

test "a result is of the network as the survey began, and stays with its scene until it's cleared" {
  set_time_limit(5m)
  tab = open_scene("Islands")
  take_survey(tab)
  first = table_in(tab)
  tab.click("Survey")
  wait(200ms)
  tab.click("Stop the survey")
  wait(5s)
  expect table_in(tab) == first and change_in(tab).contains("no earlier survey")

  tab.click("Survey")
  use_tool(tab, "Fiber", ["Farrow", "Halden"])
  await_result(tab)
  expect table_in(tab) == first and is_stale(tab) and change_in(tab).contains("about the same")

  for button in ["Survey", "The knot"] { tab.click(button) }
  wait(5s)
  expect table_in(tab).is_empty() and tab.is_disabled("Survey's result")
  tab.click("Islands")
  expect table_in(tab) == first and change_in(tab).contains("about the same")

  clear_scene(tab)
  expect table_in(tab).is_empty()
  tab.reload()
  expect table_in(tab).is_empty() and tab.is_disabled("Survey's result")
}

test "a closed result stays closed through a reload, and opens again with no new run" {
  set_time_limit(5m)
  tab = open_scene("Bare map")
  take_survey(tab)
  first = table_in(tab)
  tab.press("escape")
  tab.press_in("Close the result", "enter")
  expect table_in(tab).is_empty() and tab.is_focused(css("#open-result"))

  tab.reload()
  tab.click("Bare map")
  expect table_in(tab).is_empty()
  tab.press("r")
  expect table_in(tab) == first and tab.is_visible("Survey")
}

test "a saved result whose counts don't add up is dropped, and the scene is kept" {
  set_time_limit(5m)
  tab = open_scene("Bare map")
  tab.click("Calm")
  take_survey(tab)
  saved = tab.stored(:local, "surveys") else panic("nothing was saved")
  tab.store(:local, "surveys", saved.replace(`"no_route":5000`, `"no_route":4999`))
  tab.reload()
  tab.click("Bare map")
  expect tab.is_disabled("Survey's result") and tab.attribute("Calm", "aria-pressed") == "true"
}

// ## The marks

test "the marks give way to a refusal's gaps, and go when the result is closed" {
  set_time_limit(5m)
  tab = open_scene("The knot")
  take_survey(tab)
  marks = marks_in(tab)
  use_tool(tab, "Connect", ["Alder", "Esker"])
  expect marks.size > 3 and marks_in(tab).is_empty() and not is_stale(tab)
  tab.click("Close")
  expect marks_in(tab) == marks

  tab.press("r")
  expect marks_in(tab).is_empty()
  tab.press("r")
  expect marks_in(tab) == marks
}

test "a refusal that's left on the map with traffic off can make way for the marks" {
  set_time_limit(8m)
  tab = open_map(320, 640).tab
  take_survey(tab)
  expect becomes_true(1m, () => tab.count(css(".mark")) == 0) and not tab.is_visible("Show marks")
  tab.click("Off")
  wait(20s)
  expect marks_in(tab).is_empty()
  expect_controls_apart(tab, 320, 640)
  tab.click("Show marks")
  expect marks_in(tab).size == 23

  // Your card stays, too.
  tab.click("The knot")
  use_tool(tab, "Connect", ["Alder", "Esker"])
  take_survey(tab)
  tab.click("Show marks")
  expect not marks_in(tab).is_empty() and tab.is_visible("Put a converter in Larkin")
}

test "each mark is on its own fiber or city, and the highest are the largest" {
  set_time_limit(8m)
  viewer = open_map()
  viewer.tab.click("Off")
  take_survey(viewer.tab)
  counted = survey_of(World(:islands)).with_retuning
  marks = boxes_of(viewer.tab, ".mark")
    .map(((text, box)) => (number_in(text), viewer.lens.to_map(middle_of(box)), box.height))

  expect marks.size == counted.by_city.size + counted.by_fiber.size
  for city, count in counted.by_city {
    expect marks.any(it => it.0 == count and (it.1 - place_of(city)).length() < 2)
  }

  for fiber, count in counted.by_fiber {
    expect marks.any(it => it.0 == count and Ribbon.of(fiber).middle().distance_to(it.1) < 2)
  }

  expect marks.filter(it => it.2 > 20.0).map(it => it.0).sorted() == [16, 16, 18, 18, 20]
}

// ## Small windows

// Every figure is in the window, uncut, and in letters that can be read.
fn expect_readable(tab: BrowserTab, width: Int, height: Int) {
  panel = tab.bounding_box(css(".result"))
  expect is_inside(panel, window_box(width, height))
  for part in [".result", ".runs", ".rankings"] { expect not tab.overflows_horizontally(css(part)) }
  for (text, box) in boxes_of(tab, ".runs td, .rankings li, .change") {
    expect (text, is_inside(box, panel) and box.height >= 14.0) == (text, true)
  }
}

fn expect_marks_uncovered(tab: BrowserTab, width: Int, height: Int) {
  marks = boxes_of(tab, ".mark")
  others = boxes_of(tab, ".result, .settings, .tools")
  for i, (text, box) in marks {
    expect is_inside(box, window_box(width, height))
    covering = (others + marks[..i]).filter(it => not are_apart(box, it.1))
    expect covering.map(it => "in {width} by {height}, {it.0} covers {text}") == []
  }
}

test "on a phone, the keyboard alone can survey, read all of the result, close it and open it" {
  set_time_limit(8m)
  (width, height) = each((390, 800), (320, 640))
  tab = open_map(width, height).tab
  tab.press_in("Off", "enter")
  while not tab.is_focused("Survey") { tab.press("tab") }
  tab.press("enter")
  expect_controls_apart(tab, width, height)
  await_result(tab)
  wait(200ms)
  marks = marks_in(tab)
  expect survey_counts(tab).0.sum() == 5000
    and tab.count(css(".rankings li")) == 6
    and marks.size == 23
  expect_readable(tab, width, height)
  expect_marks_uncovered(tab, width, height)
  expect_controls_apart(tab, width, height)

  for key in ["tab", "enter"] { tab.press(key) }
  expect table_in(tab).is_empty() and marks_in(tab).is_empty()
  tab.press("enter")
  expect table_in(tab).size == 18 and marks_in(tab) == marks
}

test "figures in the thousands fit in any window, and your card and the result don't cover each other" {
  set_time_limit(8m)
  tab = open_map(900, 600).tab
  tab.click("Make room")
  use_tool(tab, "Connect", ["Kestrel", "Farrow"])
  take_survey(tab)
  tab.click("Rush")
  take_survey(tab)
  tab.click("Off")
  tab.press("escape")
  expect is_stale(tab) and lists_in(tab).0[0].contains(",")
  for (width, height) in [(320, 640), (380, 800), (1024, 768), (1280, 720)] {
    resize(tab, width, height)
    expect_readable(tab, width, height)
    expect_controls_apart(tab, width, height)

    use_tool(tab, "Connect", ["Brae", "Gannet"])
    wait(100ms)
    expect are_apart(tab.bounding_box(css(".report")), tab.bounding_box(css(".result")))
    expect tab.bounding_box(css("#stage")).height > 170.0
    expect_controls_apart(tab, width, height)
    tab.click("Close")
  }
}

test "a city's refusal shows its gaps beside an open result, and neither closes nor covers it" {
  set_time_limit(8m)
  (width, height) = each((390, 800), (1280, 720))
  tab = open_map(width, height).tab
  take_survey(tab)
  expect becomes_true(1m, () => tab.is_visible(css(".chart")))
  chart = tab.bounding_box(css(".chart"))
  expect chart.height > 70.0 and chart.y + chart.height <= F64(height)
  expect are_apart(tab.bounding_box(css(".report")), tab.bounding_box(css(".result")))
  expect_readable(tab, width, height)
  expect marks_in(tab).is_empty() and becomes_true(5s, () => tab.count(css(".mark")) == 23)
}
