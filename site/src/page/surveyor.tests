import test_tabs { BrowserTab, becomes_true, css, open_tab, wait }
import ../driver { find, listed, pick, stock, verdict_on }
import ../survey/whole { five_of, survey_of }
import ../viewer { open_map }
import ../world/world { World }

with test_tabs

fn open_scene(title: Str) -> BrowserTab {
  tab = open_tab("/")
  tab.click(title)
  tab.click("Off")
  tab
}

fn await_result(tab: BrowserTab) {
  expect tab.is_visible("Stop the survey")
  expect becomes_true(10s, () => not tab.is_visible("Stop the survey"))
}

fn take_survey(tab: BrowserTab) {
  tab.click("Survey")
  await_result(tab)
}

fn table_in(tab: BrowserTab) -> List<Text> { tab.texts(css(".runs td")) }

fn number_in(text: Str) -> Int {
  text.replace(",", "").to_int() else panic("it isn't a number")
}

// The five counts of the run with retuning, and those of the run without.
fn counts_in(tab: BrowserTab) -> (List<Int>, List<Int>) {
  cells = table_in(tab)
  rows: List<Int> = [0, 1, 3, 4, 5]
  (rows.map(row => number_in(cells[row * 3 + 1])), rows.map(row => number_in(cells[row * 3 + 2])))
}

fn scene_in(tab: BrowserTab) -> List<Text> {
  listed(tab) + stock(tab) + tab.texts(css(".tally dd, .label, .log li, .report"))
}

test "a survey gives each run's counts and share side by side, and leaves the scene as it was" {
  set_time_limit(5m)
  tab = open_scene("Islands")
  before = scene_in(tab)
  take_survey(tab)
  found = survey_of(World(:islands))
  expect counts_in(tab) == (five_of(found.with_retuning), five_of(found.without_retuning))
  expect tab.texts(css(".runs th")) == ["Retuning", "With", "Without"]
  expect table_in(tab).chunks(3).map(row => row.join(" ")) == [
    "Through at once 4,105 4,556",
    "By retuning 646 0",
    "Refused 5.0% 8.9%",
    "Mismatched gaps 141 433",
    "Full fiber 108 11",
    "No route 0 0",
  ]
  expect scene_in(tab) == before
}

test "the cities make the same calls whether or not a survey is run meanwhile" {
  set_time_limit(8m)
  tab = open_map(900, 600).tab
  tab.press("v")
  wait(20s)
  var model = World(:islands)
  for _ in 0..200 { model.step(0.1) }
  expect tab.is_visible(css(".result")) and model.tally.connected > 7
  expect tab.texts(css(".log li > :nth-child(2)"))
    == model.latest.map(it => "{it.from.title} to {it.to.title}")
}

test "a survey shows its progress, and leaves no result if it's stopped, left or started over" {
  set_time_limit(5m)
  (tab, other) = (open_scene("The knot"), open_scene("The knot"))
  tab.press("v")
  wait(215ms)
  expect tab.texts(css(".surveying small")) == ["20%"] and tab.value(css("progress")) == "20"

  match each(0..5) {
    0 => tab.click("Stop the survey")
    1 => tab.press("v")
    2 => for scene in ["Islands", "The knot"] { tab.click(scene) }
    3 => for button in ["Start over", "Clear it"] { tab.click(button) }
    else => for button in ["Start over", "Clear it"] { other.click(button) }
  }

  expect not tab.is_visible(css("progress"))
  wait(5s)
  expect not tab.is_visible(css(".result")) and tab.is_visible("Survey")
}

test "another tab's changes don't stop a survey, and its result takes neither tab's card" {
  set_time_limit(5m)
  (tab, other) = (open_scene("The knot"), open_scene("The knot"))
  tab.click("Survey")
  for name in ["Alder", "Esker"] { pick(other, name) }
  find(tab, "green beam")
  await_result(tab)
  expect table_in(other) == table_in(tab) and table_in(tab).size == 18
  expect verdict_on(tab)[1] == "Connected" and verdict_on(other)[1] == "Refused"
}
