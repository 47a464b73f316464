import test_tabs { BrowserTab, css, open_tab, wait }
import ./steps { arrivals, go_to, put, ships_in, totals, two_going_up }

with test_tabs

fn notices(tab: BrowserTab) -> List<Text> { tab.texts(css(".toast")) }

fn notice_of(title: Str) -> Text {
  "Another tab changed {title}, so Undo and Redo have ended for it in this tab."
}

fn can_step(tab: BrowserTab) -> (Bool, Bool) { (tab.is_enabled("Undo"), tab.is_enabled("Redo")) }

test "a removed ship comes back by Undo after another tab's work on another day" {
  (first, second) = (two_going_up(), open_tab("/"))
  go_to(first, "Your own day")
  first.click("Ships and limits")
  for name in ["Alder", "Birch"] {
    first.type("Name", name)
    first.click("Add ship")
  }

  for button in ["Remove Birch", "Done"] { first.click(button) }
  put(second, "Marigold", "last in the wide lane")
  expect notices(first) == [] and first.is_enabled("Undo")
  first.click("Undo")
  expect arrivals(first) == ["Alder", "Birch"]
  go_to(first, "Last rains")
  for tab in [first, second] {
    expect ships_in(tab, "narrow") == ["Osprey"] and ships_in(tab, "wide") == ["Marigold"]
    expect totals(tab)[..2] == ["200 of 500 ML", "0 of 90 min"]
  }

  go_to(second, "The season")
  put(second, "Atlas", "last in the wide lane")
  go_to(first, "Your own day")
  expect can_step(first) == (true, true)
  put(first, "Alder", "last in the wide lane")
  expect can_step(second) == (true, false) and notices(first) == [] and notices(second) == []
}

test "a notice names the day whose steps another tab ended, and stays until it's dismissed" {
  (first, second) = (two_going_up(), open_tab("/"))
  first.click("Clear")
  go_to(first, "Giants")
  put(first, "Plover", "last in the narrow lane")
  put(second, "Atlas", "last in the wide lane")
  wait(1m)
  expect notices(first) == [notice_of("Last rains")]
  first.click("Dismiss")
  wait(1s)
  expect notices(first) == []
  first.click("Undo")
  expect ships_in(first, "narrow") == []
  go_to(first, "Last rains")
  expect can_step(first) == (false, false) and ships_in(first, "wide") == ["Atlas"]
}
