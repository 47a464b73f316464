import test_tabs { BrowserTab, css, open_blank_tab, open_tab, role }
import ./steps { add_ship, arrivals, lockages_in, put, ships_in, totals }

with test_tabs

fn open_editor() -> BrowserTab {
  tab = open_tab("/")
  tab.click("Your own day")
  tab.click("Ships and limits")
  tab
}

test "a day of one's own is entered, planned past midnight and saved" {
  tab = open_editor()
  tab.type("Water allowance (ML)", "200")
  tab.type("Waiting limit (min)", "45")
  tab.type("Narrow lane opens at", "lake level")
  tab.type("Going", "Down to the sea")
  tab.type("Arrives at", "23:40")
  for name in ["Nightjar", "Owl"] { add_ship(tab, name) }
  tab.click("Done")
  for name in ["Nightjar", "Owl"] { put(tab, name, "last in the narrow lane") }
  tab.reload()
  expect lockages_in(tab, "narrow")
    == "23:40 Down to the sea 120 ML 00:15 +1d Empty fill 00:30 +1d Down to the sea 120 ML"
  expect totals(tab) == ["240 of 200 ML", "50 of 45 min", "40 ML over the allowance."]
}

test "a ship that can't be added is explained" {
  tab = open_editor()
  add_ship(tab, "Owl")
  for (name, length, problem) in [
    (" ", "150", "Give the ship a name of 1 to 16 letters."),
    ("owl ", "150", "Another ship has that name."),
    ("Whale", "", "Give the ship a length, a beam and a time of arrival."),
    ("Whale", "381", "Neither lane takes a ship over 380 m long."),
  ] {
    tab.type("Length (m)", length)
    add_ship(tab, name)
    expect tab.is_visible(problem) and tab.texts(css(".fleet span")) == ["06:00 Owl"]
  }
}

const limit_wanted = "Give a whole number from 0 to 99,999."
const length_wanted = "Give whole meters from 50 to 380, rounded up."
const beam_wanted = "Give whole meters from 1 to 46, rounded up."

fn refusals(tab: BrowserTab) -> List<Text> {
  tab.texts(role(:alert)).map(it => it.replace(" Dismiss", ""))
}

test "a limit that's refused says what's wanted, and the old one stays" {
  tab = open_editor()
  tab.type("Water allowance (ML)", "100000")
  tab.type("Waiting limit (min)", "2.5")
  tab.press("tab")
  expect refusals(tab)
    == ["Water allowance (ML): {limit_wanted}", "Waiting limit (min): {limit_wanted}"]
  expect totals(tab)[..2] == ["0 of 600 ML", "0 of 180 min"]
  tab.type("Water allowance (ML)", "1,200")
  tab.click("Done")
  expect totals(tab)[..2] == ["0 of 1,200 ML", "0 of 180 min"]
}

test "a length or a beam that's refused says what's wanted, and adds no ship" {
  (field, entry, wanted) =
    each(("Beam (m)", "32.3", beam_wanted), ("Length (m)", "1000", length_wanted))
  tab = open_editor()
  tab.type(field, entry)
  add_ship(tab, "Owl")
  expect refusals(tab) == ["{field}: {wanted}"] and tab.count(css(".fleet li")) == 0
}

const figures: List<(Text, Text)> = [
  ("Water allowance (ML)", limit_wanted),
  ("Waiting limit (min)", limit_wanted),
  ("Length (m)", length_wanted),
  ("Beam (m)", beam_wanted),
]

test "every field for a figure says what it wants, whatever is wrong with the entry" {
  set_time_limit(120s)
  (field, wanted) = figures[each(0..figures.size)]
  tab = open_editor()
  expect tab.count(css("dialog [inputmode]")) == figures.size
  tab.type("Name", "Owl")
  for entry in ["100000", "-5", "2.5", "60.0", "1e2", "1 200", "ten", "9".repeat(30)] {
    tab.type(field, entry)
    tab.press("enter")
    expect refusals(tab) == ["{field}: {wanted}"]
  }

  tab.click("Done")
  expect not tab.screen().contains("isn't valid")
  expect totals(tab) == ["0 of 600 ML", "0 of 180 min", "No ships are expected."]
}

test "a limit that's refused as the editor closes says what's wanted too" {
  tab = open_editor()
  tab.type("Waiting limit (min)", "-5")
  tab.click("Done")
  expect refusals(tab) == ["Waiting limit (min): {limit_wanted}"]
  tab.click("Dismiss")
  expect refusals(tab).is_empty()
}

test "figures are read as the person's language writes them, and other refusals keep their words" {
  tab = open_blank_tab()
  tab.set_language("de")
  tab.visit("/")
  for button in ["Your own day", "Ships and limits"] { tab.click(button) }
  for (length, beam, problem) in [
    ("49", "24", "The lock takes no ship under 50 m."),
    ("999", "24", "Neither lane takes a ship over 380 m long."),
    ("150", "47", "Neither lane takes a ship over 46 m wide."),
    ("150", "", "Give the ship a length, a beam and a time of arrival."),
  ] {
    tab.type("Length (m)", length)
    tab.type("Beam (m)", beam)
    add_ship(tab, "Owl")
    expect refusals(tab) == [problem]
  }

  tab.type("Beam (m)", "٢٤")
  add_ship(tab, "Owl")
  expect tab.texts(css(".fleet span")) == ["06:00 Owl"]
  tab.type("Water allowance (ML)", "1,200")
  tab.press("enter")
  expect refusals(tab) == ["Water allowance (ML): That could be two numbers. Write 1200 or 1,2."]
}

test "a limit that's typed is kept when Escape closes the editor, unless it's no number" {
  tab = open_editor()
  tab.type("Waiting limit (min)", "-5")
  tab.type("Water allowance (ML)", "0")
  tab.press("escape")
  expect totals(tab) == ["0 of 0 ML", "0 of 180 min", "No ships are expected."]
}

test "a new ship doesn't inherit the passage of one that was removed" {
  tab = open_editor()
  add_ship(tab, "Owl")
  tab.click("Done")
  put(tab, "Owl", "last in the wide lane")
  tab.click("Ships and limits")
  tab.click("Remove Owl")
  add_ship(tab, "Lark")
  tab.click("Done")
  expect arrivals(tab) == ["Lark"] and ships_in(tab, "wide").is_empty()
}

test "a made-up day starts with no plan, and Undo brings the old day back" {
  tab = open_editor()
  add_ship(tab, "Owl")
  tab.click("Done")
  put(tab, "Owl", "last in the wide lane")
  tab.click("Make up a day")
  tab.click("Replace it")
  expect arrivals(tab).size == 10
  tab.click("Undo")
  expect ships_in(tab, "wide") == ["Owl"] and arrivals(tab).is_empty()
}

test "a stray press on Make up a day doesn't lose the ships that were entered" {
  tab = open_editor()
  add_ship(tab, "Owl")
  tab.click("Done")
  tab.click("Make up a day")
  if each(false, true) { tab.click("Keep it") }
  tab.reload()
  expect arrivals(tab) == ["Owl"]
}

test "a ship that's been typed isn't lost if Done is pressed before Add ship" {
  tab = open_editor()
  tab.type("Name", "Owl")
  tab.click("Done")
  tab.click("Ships and limits")
  expect tab.value("Name") == "Owl"
}

test "every field of the editor keeps its entry, however the editor is closed" {
  entries = [
    ("Name", "Owl"),
    ("Kind", "Tanker"),
    ("Going", "Down to the sea"),
    ("Length (m)", "222"),
    ("Beam (m)", "33"),
    ("Arrives at", "11:11"),
    ("Narrow lane opens at", "lake level"),
    ("Wide lane opens at", "sea level"),
    ("Water allowance (ML)", "7"),
    ("Waiting limit (min)", "8"),
  ]
  tab = open_editor()
  expect tab.count(css("dialog :is(input, select)")) == entries.size
  for (field, entry) in entries { tab.type(field, entry) }
  entered = entries.map(it => tab.value(it.0))

  if each(true, false) { tab.click("Done") } else { tab.press("escape") }
  for button in ["Giants", "Your own day", "Ships and limits"] { tab.click(button) }
  expect entries.map(it => tab.value(it.0)) == entered
}
