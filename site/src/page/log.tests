import test_tabs { css }
import ../driver { latest_calls, open_scene, running_counts, stock, use_tool }

with test_tabs

test "the log has the latest seven requests, and your own earn nothing and aren't counted" {
  tab = open_scene("Bare map")
  use_tool(tab, "Fiber", ["Alder", "Brae"])
  use_tool(tab, "Connect", ["Alder", "Corra"])
  expect tab.texts(css(".log .refused small")) == ["refused"]
  for _ in 0..7 { use_tool(tab, "Connect", ["Alder", "Brae"]) }
  expect latest_calls(tab) == List.filled(7, Text("Alder to Brae"))

  use_tool(tab, "Connect", ["Brae", "Alder"])
  expect latest_calls(tab) == [Text("Brae to Alder")] + List.filled(6, Text("Alder to Brae"))
  expect tab.texts(css(".log li:first-child small")) == ["refused"]
  expect running_counts(tab) == [0, 0, 0] and stock(tab)[0] == "3,889 km"
}
