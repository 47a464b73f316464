// What one tab's saves do to another tab's Undo and Redo.
import random
import test_tabs { BrowserTab, css, open_tab, wait }
import ../rules/season { Season }
import ../steps {
  add_ship, arrivals, board, go_to, go_to_day, hold_over, open_season, opening_levels, put,
  ships_in, totals, two_going_up,
}

with test_tabs

fn notices(tab: BrowserTab) -> List<Text> { tab.texts(css(".toast")) }

// The × is its Dismiss button.
fn notice_of(title: Str) -> Text {
  "Another tab changed {title}, so Undo and Redo have ended for it in this tab. ×"
}

fn can_step(tab: BrowserTab) -> (Bool, Bool) { (tab.is_enabled("Undo"), tab.is_enabled("Redo")) }

test "two tabs work on different days, and neither undoes the other's work" {
  (first, second) = (two_going_up(), open_tab("/"))
  put(first, "Atlas", "last in the wide lane")
  second.click("Giants")
  put(second, "Plover", "last in the narrow lane")
  expect first.is_enabled("Undo") and ships_in(first, "wide") == ["Atlas"]
  first.click("Undo")
  put(first, "Wren", "last in the wide lane")
  expect ships_in(second, "narrow") == ["Plover"]
}

test "Undo doesn't erase what another tab did to a day while it wasn't showing here" {
  (first, second) = (two_going_up(), open_tab("/"))
  first.click("Clear")
  go_to(first, "Giants")
  put(second, "Atlas", "last in the wide lane")
  go_to(first, "Last rains")
  expect first.is_disabled("Undo") and ships_in(first, "wide") == ["Atlas"]
}

test "another tab's save ends the season's Undo just if it's in the season, and loses no work" {
  set_time_limit(120s)
  (first, second) = (open_season(Season()), open_tab("/"))
  go_to(second, "The season")
  go_to_day(second, 4)
  put(first, "Atlas", "last in the wide lane")
  expect opening_levels(second) == "sea, sea" and first.is_enabled("Undo")
  put(second, "Plover", "last in the narrow lane")
  expect first.is_disabled("Undo") and ships_in(first, "wide") == ["Atlas"]

  put(first, "Wren", "last in the wide lane")
  expect ships_in(second, "narrow") == ["Plover"]
  go_to(second, "Giants")
  put(second, "Saffron", "last in the narrow lane")
  expect first.is_enabled("Undo") and second.is_enabled("Undo")
  put(first, "Osprey", "last in the wide lane")
  expect second.is_enabled("Undo")
}

test "a removed ship comes back by Undo after another tab's work on another day" {
  (first, second) = (two_going_up(), open_tab("/"))
  go_to(first, "Your own day")
  first.click("Ships and limits")
  for name in ["Alder", "Birch"] { add_ship(first, name) }
  for button in ["Remove Birch", "Done"] { first.click(button) }
  put(second, "Marigold", "last in the wide lane")
  expect notices(first) == [] and first.is_enabled("Undo")
  first.click("Undo")
  expect arrivals(first) == ["Alder", "Birch"]
  go_to(first, "Last rains")
  for tab in [first, second] {
    expect ships_in(tab, "narrow") == ["Osprey"] and ships_in(tab, "wide") == ["Marigold"]
    expect totals(tab)[..2] == ["200 of 500 ML", "0 of 90 min"]
  }

  go_to(second, "The season")
  put(second, "Atlas", "last in the wide lane")
  go_to(first, "Your own day")
  expect can_step(first) == (true, true)
  put(first, "Alder", "last in the wide lane")
  expect can_step(second) == (true, false) and notices(first) == [] and notices(second) == []
}

test "a notice names the day whose steps another tab ended, and stays until it's dismissed" {
  set_time_limit(120s)
  (first, second) = (two_going_up(), open_tab("/"))
  first.click("Clear")
  go_to(first, "Giants")
  put(first, "Plover", "last in the narrow lane")
  put(second, "Atlas", "last in the wide lane")
  wait(1m)
  expect notices(first) == [notice_of("Last rains")]
  first.click("Dismiss")
  wait(1s)
  expect notices(first) == []
  first.click("Undo")
  expect ships_in(first, "narrow") == []
  go_to(first, "Last rains")
  expect can_step(first) == (false, false) and ships_in(first, "wide") == ["Atlas"]
}

test "a practice day's steps and the season's end apart, each with a notice of its own" {
  set_time_limit(120s)
  (first, second) = (two_going_up(), open_tab("/"))
  go_to(first, "Your own day")
  first.click("Ships and limits")
  add_ship(first, "Alder")
  first.click("Done")
  go_to(first, "The season")
  hold_over(first, "Wren")
  first.click("Undo")
  expect can_step(first) == (false, true)

  go_to(second, "Your own day")
  second.click("Ships and limits")
  second.type("Waiting limit (min)", "99")
  second.click("Done")
  expect notices(first) == [notice_of("Your own day")] and can_step(first) == (false, true)

  go_to(second, "The season")
  hold_over(second, "Atlas")
  expect can_step(first) == (false, false)
  wait(1m)
  expect notices(first) == [notice_of("the season"), notice_of("Your own day")]
  go_to(first, "Your own day")
  expect arrivals(first) == ["Alder"] and totals(first)[1] == "0 of 99 min"
  expect can_step(first) == (false, false)
}

// Each has an Undo and a Redo of its own. The season stays on its first day.
const titles: List<Text> = ["Last rains", "Giants", "Your own day", "The season"]

fn change_something(tab: BrowserTab, number: Int) {
  if arrivals(tab).first() is some(name) {
    put(tab, name, "last in the wide lane")
  } else if tab.is_visible("Ships and limits") {
    tab.click("Ships and limits")
    add_ship(tab, "{number}")
    tab.click("Done")
  } else {
    tab.click("Clear")
  }
}

// The boards that one tab's Undo and Redo should lead to, with the nearest last.
data Trail { back: List<List<Text>> = [], forward: List<List<Text>> = [] }

// Each run opens a browser, so there are just a few, from seeds.
test "in any order of work in two tabs, each keeps just the steps that the other hasn't overtaken" {
  set_time_limit(480s)
  var dice = random.new(each(0..4))
  tabs = [two_going_up(), open_tab("/")]
  var boards = List<List<Text>>()
  for title in titles {
    go_to(tabs[0], title)
    boards.push(board(tabs[0]))
  }

  var trails = List.filled(2, List.filled(titles.size, Trail {}))
  for number in 0..30 {
    (who, place) = (dice.below(2), dice.below(titles.size))
    (tab, other) = (tabs[who], tabs[1 - who])
    go_to(tab, titles[place])
    before = board(tab)
    edit trail = trails[who][place]
    expect before == boards[place]
    expect can_step(tab) == (not trail.back.is_empty(), not trail.forward.is_empty())

    if dice.chance(0.4) and trail.forward.pop() is some(later) {
      tab.click("Redo")
      expect board(tab) == later
      trail.back.push(before)
    } else if dice.chance(0.5) and trail.back.pop() is some(earlier) {
      tab.click("Undo")
      expect board(tab) == earlier
      trail.forward.push(before)
    } else {
      change_something(tab, number)
      trail = Trail { back: trail.back + [before] }
    }

    boards[place] = board(tab)
    if replace(edit trails[1 - who][place], Trail {}) != Trail {} {
      expect notices(other) == [notice_of(titles[place].replace("The season", "the season"))]
      other.click("Dismiss")
      wait(1s)
    }

    expect notices(tab) == [] and notices(other) == []
  }
}

test "Undo and Redo don't erase a save that this tab hasn't heard of yet" {
  (title, key, text) = each(
    ("Last rains", "desk", `{"plans":{"last_rains":{"wide":[[4]]}}}`),
    ("The season", "season", `{"plans":[{"wide":[[104]]},{},{},{},{}],"held":[]}`),
  )
  tab = two_going_up()
  go_to(tab, title)
  for name in ["Atlas", "Calypso"] { put(tab, name, "last in the wide lane") }
  tab.click("Undo")
  tab.store(:local, key, text, is_heard: false)
  tab.click(each("Undo", "Redo"))
  expect ships_in(tab, "wide") == ["Wren"] and tab.stored(:local, key) == text
  expect can_step(tab) == (false, false) and notices(tab).size == 1
}

test "Undo goes on working while nothing can be saved" {
  tab = two_going_up()
  go_to(tab, each("Last rains", "The season"))
  put(tab, "Atlas", "last in the wide lane")
  tab.set_storage_full(true)
  for name in ["Wren", "Calypso"] { put(tab, name, "last in the wide lane") }
  tab.click("Undo")
  expect ships_in(tab, "wide") == ["Atlas", "Wren"] and can_step(tab) == (true, true)
}
