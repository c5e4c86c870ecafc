// Helpers that work the page by the keyboard and read it back, with no need of a GPU.
import test_tabs { BrowserTab, becomes_true, css, open_tab }

// Picks a city by the keyboard, which needs no layout.
pub fn pick(tab: BrowserTab, name: Str) { tab.press_in(name, "enter") }

// Runs the first command that these words find.
pub fn find(tab: BrowserTab, words: Str) {
  tab.press("f")
  tab.type(css("dialog input"), words)
  tab.press("enter")
}

// All that the keyboard's list has in it.
pub fn listed(tab: BrowserTab) -> List<Text> {
  tab.press("f")
  entries = tab.texts(css("dialog [role=option]"))
  tab.press("escape")
  entries
}

pub fn listed_as_yours(tab: BrowserTab) -> List<Text> {
  listed(tab).filter(entry => entry.ends_with("(yours)"))
}

pub fn stock(tab: BrowserTab) -> List<Text> { tab.texts(css(".tools small")) }

pub fn hint_in(tab: BrowserTab) -> Text { tab.texts(css(".hint"))[0] }

pub fn latest_calls(tab: BrowserTab) -> List<Text> { tab.texts(css(".log li > :nth-child(2)")) }

pub fn verdict_on(tab: BrowserTab) -> List<Text> {
  tab.texts(css(".report h2, .report .badge, .report .verdict"))
}

pub fn number_in(text: Str) -> Int {
  text.replace(",", "").to_int() else panic("it isn't a number")
}

// How many of the cities' calls have been connected, retuned and refused.
pub fn running_counts(tab: BrowserTab) -> List<Int> {
  tab.texts(css(".tally dd")).map(it => number_in(it))
}

pub fn count_of_refusals(tab: BrowserTab) -> Int { running_counts(tab)[2] }

pub fn glass_in(tab: BrowserTab) -> Int { number_in(stock(tab)[0].replace(" km", "")) }

pub fn open_scene(title: Str) -> BrowserTab {
  tab = open_tab("/")
  tab.click(title)
  tab.click("Off")
  tab
}

// Starts the scene over, and says yes when the page asks.
pub fn clear_scene(tab: BrowserTab) {
  for button in ["Start over", "Clear it"] { tab.click(button) }
}

pub fn await_result(tab: BrowserTab) {
  expect tab.is_visible("Stop the survey")
  expect becomes_true(10s, () => not tab.is_visible("Stop the survey"))
}

pub fn take_survey(tab: BrowserTab) {
  tab.click("Survey")
  await_result(tab)
}

pub fn table_in(tab: BrowserTab) -> List<Text> { tab.texts(css(".runs td")) }

pub fn use_tool(tab: BrowserTab, tool: Str, cities: [Str]) {
  tab.click(tool)
  for name in cities { pick(tab, name) }
}

// In The knot, requests Alder to Esker and takes the converter that's offered.
pub fn cure_the_knot(tab: BrowserTab) {
  use_tool(tab, "Connect", ["Alder", "Esker"])
  tab.click("Put a converter in Larkin")
}

// Alder–Brae and Brae–Corra are full, and only the first has a way round, by Kestrel.
pub fn open_with_a_bypass() -> BrowserTab {
  tab = open_scene("Bare map")
  use_tool(tab, "Fiber", ["Alder", "Brae", "Brae", "Corra"])
  for _ in 0..7 { use_tool(tab, "Connect", ["Alder", "Corra"]) }
  use_tool(tab, "Fiber", ["Alder", "Kestrel", "Kestrel", "Brae"])
  tab
}

pub fn scene_in(tab: BrowserTab) -> List<Text> {
  listed(tab) + stock(tab) + tab.texts(css(".tally dd, .label, .log li, .report"))
}
