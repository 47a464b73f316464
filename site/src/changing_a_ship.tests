import test_tabs { BrowserTab, css, open_tab, role, wait }
import ./rules/canal { Ship }
import ./rules/helpers { down, plan_of, up }
import ./rules/saved_day { SavedDay }
import ./rules/lessons { Lesson }
import ./steps {
  add_ship, arrivals, board, go_to, lockages_in, open_plan, open_saved_day, ship, ships_in,
  show_best_plans, totals,
}

with test_tabs

const alder = Ship { ..up(1, length: 120), name: "Alder", kind: :container }
const birch = Ship { ..alder, id: 2, name: "Birch", length: 130, arrives: 370 }

const cedar = Ship {
  ..down(3, length: 200, beam: 30, arrives: 390),
  name: "Cedar",
  kind: :container,
}

const damson = Ship { ..alder, id: 4, name: "Damson", length: 150, beam: 24, arrives: 420 }

const passed: List<Text> = [
  "320 of 600 ML",
  "25 of 180 min",
  "Every ship is through, within both limits.",
]

fn four_ships() -> BrowserTab {
  own_day = SavedDay { ..SavedDay(Lesson.own_day.day()), ships: [alder, birch, cedar, damson] }
  open_saved_day(own_day, plan_of([[alder, birch], [cedar]], wide: [[damson]]))
}

fn begin_change(tab: BrowserTab, name: Str) {
  tab.click("Ships and limits")
  tab.click("Change {name}")
}

fn save(tab: BrowserTab, entries: List<(Text, Text)>) {
  for (field, entry) in entries { tab.type(field, entry) }
  tab.click("Save ship")
}

fn change(tab: BrowserTab, name: Str, entries: List<(Text, Text)>) {
  begin_change(tab, name)
  save(tab, entries)
  tab.click("Done")
}

const fields: List<Text> = ["Name", "Kind", "Going", "Length (m)", "Beam (m)", "Arrives at"]

fn form(tab: BrowserTab) -> List<Text> { fields.map(it => tab.value(it)) }
fn form_buttons(tab: BrowserTab) -> List<Text> { tab.texts(css("form button")) }
fn listed(tab: BrowserTab) -> List<Text> { tab.texts(css(".fleet span")) }
fn log(tab: BrowserTab) -> List<Text> { tab.texts(css("#log tbody tr")) }

test "a ship that's running late keeps its passage, through Undo, Redo and a reload" {
  tab = four_ships()
  before = board(tab)
  expect totals(tab) == passed
  begin_change(tab, "Birch")
  expect form(tab) == ["Birch", "container", "sea", "130", "20", "06:10"]
  expect form_buttons(tab) == ["Save ship", "Cancel"]
  save(tab, [("Arrives at", "07:30")])
  expect form_buttons(tab) == ["Add ship"]
  tab.click("Done")
  expect log(tab) == [
    "Alder narrow 06:00 07:30 90 min",
    "Cedar narrow 06:30 08:05 95 min",
    "Damson wide 07:00 07:00 0 min",
    "Birch narrow 07:30 07:30 0 min",
  ]
  late: List<Text> = [
    "320 of 600 ML",
    "185 of 180 min",
    "Within the allowance, but the ships wait 5 min too long.",
  ]
  expect totals(tab) == late

  tab.click("Undo")
  expect board(tab) == before and log(tab)[1] == "Birch narrow 06:10 06:10 0 min"
  expect tab.is_disabled("Undo")
  tab.click("Redo")
  expect totals(tab) == late
  tab.reload()
  expect totals(tab) == late
}

test "plans that were found before a change are no longer offered" {
  tab = four_ships()
  show_best_plans(tab)
  change(tab, "Damson", [("Arrives at", "07:15")])
  expect lockages_in(tab, "wide") == "06:55 Empty drain 200 ML 07:15 Up to the lake"
  expect totals(tab) == passed
  expect tab.texts(css("#best-plans button")) == ["Show the best plans"]
}

test "a ship may keep its own name in other letters, and is drawn as its new kind" {
  tab = four_ships()
  containers = css("#ship-2 rect")
  tanks = css("#ship-2 path.house[d*='a13 12']")
  expect tab.count(containers) > 0 and tab.count(tanks) == 0
  change(tab, "Birch", [("Name", "BIRCH"), ("Kind", "Tanker")])
  expect tab.count(containers) == 0 and tab.count(tanks) == 3
  expect tab.texts(css("#lane-narrow .chamber:has(#ship-2) strong")) == ["Alder", "BIRCH"]
  expect totals(tab) == passed
}

test "a refusal leaves the form as typed, and neither it nor the same details is a step" {
  tab = four_ships()
  before = board(tab)
  begin_change(tab, "Birch")
  save(tab, [("Name", "alder")])
  expect tab.texts(role(:alert)) == ["Another ship has that name."] and tab.value("Name") == "alder"
  save(tab, [("Name", "Birch"), ("Length (m)", "40")])
  expect tab.texts(role(:alert)) == ["The lock takes no ship under 50 m."]
  expect form(tab) == ["Birch", "container", "sea", "40", "20", "06:10"]
  tab.click("Cancel")
  expect tab.count(role(:alert)) == 0
  tab.click("Done")
  expect board(tab) == before and tab.is_disabled("Undo")
  change(tab, "Birch", [])
  expect board(tab) == before and tab.is_disabled("Undo")
}

test "a ship that's changed in the arrivals stays there" {
  tab = four_ships()
  tab.click(ship("Damson"))
  tab.click("Send Damson back")
  change(tab, "Damson", [
    ("Going", "Down to the sea"), ("Arrives at", "05:30"), ("Length (m)", "310"),
  ])
  expect tab.texts(css("#arrivals li :is(strong, time, small)"))
    == ["Damson", "05:30", "310 × 24 m, wide only", "Down"]
  expect totals(tab) == ["120 of 600 ML", "25 of 180 min", "1 ship still to plan."]
}

test "a half-typed ship is back once a change is canceled, or its ship is removed" {
  tab = four_ships()
  tab.click("Ships and limits")
  tab.type("Name", "Elm")
  tab.click("Change Cedar")
  tab.type("Arrives at", "09:00")
  tab.click("Cancel")
  expect listed(tab) == ["06:00 Alder", "06:10 Birch", "06:30 Cedar", "07:00 Damson"]
  expect tab.value("Name") == "Elm" and form_buttons(tab) == ["Add ship"]
  tab.click("Change Cedar")
  expect form(tab) == ["Cedar", "container", "lake", "200", "30", "06:30"]
  tab.click("Remove Cedar")
  expect tab.value("Name") == "Elm" and form_buttons(tab) == ["Add ship"]
  expect listed(tab) == ["06:00 Alder", "06:10 Birch", "07:00 Damson"]
}

test "a day of 20 ships can still be corrected" {
  set_time_limit(120s)
  tab = four_ships()
  tab.click("Ships and limits")
  for number in 5..=21 { add_ship(tab, "Ship {number}") }
  expect tab.texts(role(:alert)) == ["A day has room for 20 ships."]
  tab.click("Change Alder")
  save(tab, [("Arrives at", "06:05")])
  expect tab.count(role(:alert)) == 0
  expect listed(tab).size == 20 and listed(tab).has("06:05 Alder")
  tab.click("Done")
  expect totals(tab) == ["320 of 600 ML", "20 of 180 min", "16 ships still to plan."]
}

test "a ship that no longer fits goes to the arrivals alone, and one Undo brings it back" {
  (field, entry, reason) = each(
    ("Length (m)", "141", "Too long by 1 m."),
    ("Beam (m)", "37", "Too wide: the limit is 36 m."),
    ("Going", "Down to the sea", "Going the other way."),
  )
  tab = four_ships()
  before = board(tab)
  change(tab, "Alder", [(field, entry)])
  expect tab.is_visible("Alder no longer fits its passage, and is back in the arrivals. {reason}")
  expect arrivals(tab) == ["Alder"] and ships_in(tab, "narrow") == ["Birch", "Cedar"]
  after = board(tab)
  tab.click("Undo")
  expect board(tab) == before and tab.is_disabled("Undo")
  tab.click("Redo")
  tab.reload()
  expect board(tab) == after
}

const elm: List<(Text, Text)> = [
  ("Name", "Elm"),
  ("Kind", "Tanker"),
  ("Going", "Down to the sea"),
  ("Length (m)", "222"),
  ("Beam (m)", ""),
  ("Arrives at", "11:11"),
]

test "however a change ends, every field of a half-typed ship is back, and no refusal is left" {
  set_time_limit(120s)
  tab = four_ships()
  tab.click("Ships and limits")
  for (field, entry) in elm { tab.type(field, entry) }
  for ending in ["Cancel", "Done", "escape", "Save ship", "Remove Birch"] {
    tab.click("Change Birch")
    expect form(tab) == ["Birch", "container", "sea", "130", "20", "06:10"]
    save(tab, [("Arrives at", "09:00"), ("Beam (m)", "32.3")])
    expect tab.has_text(role(:alert), "Beam (m): Give whole meters from 1 to 46, rounded up.")
    expect tab.value("Beam (m)") == "32.3"
    match ending {
      "escape" => tab.press("escape")
      "Save ship" => save(tab, [("Arrives at", "06:10"), ("Beam (m)", "20")])
      else => tab.click(ending)
    }

    if tab.count(css("dialog")) == 0 { tab.click("Ships and limits") }
    expect form(tab) == ["Elm", "tanker", "lake", "222", "", "11:11"]
    expect form_buttons(tab) == ["Add ship"] and tab.texts(role(:alert)) == []
  }
}

test "a change is dropped for another ship's, but outlasts other work in the editor" {
  tab = four_ships()
  begin_change(tab, "Birch")
  save(tab, [("Name", "Cedar")])
  tab.click("Change Alder")
  expect form(tab) == ["Alder", "container", "sea", "120", "20", "06:00"]
  expect tab.count(role(:alert)) == 0
    and tab.texts(css(".fleet [aria-current=true] span")) == ["06:00 Alder"]
  tab.type("Name", "Aspen")
  tab.type("Waiting limit (min)", "99")
  for button in ["Remove Damson", "Change Alder", "Save ship"] { tab.click(button) }
  expect listed(tab) == ["06:00 Aspen", "06:10 Birch", "06:30 Cedar"]
  expect totals(tab)[..2] == ["120 of 600 ML", "25 of 99 min"]
}

test "a change is made by keys, and a second Enter or click doesn't add the half-typed ship" {
  tab = four_ships()
  tab.click("Ships and limits")
  tab.type("Name", "Elm")
  tab.press_in("Change Birch", "enter")
  expect tab.is_focused("Name")
  tab.type("Name", "Beech")
  tab.press("enter")
  expect tab.is_focused("Change Beech")
  tab.press("enter")
  tab.double_click("Save ship")
  expect listed(tab) == ["06:00 Alder", "06:10 Beech", "06:30 Cedar", "07:00 Damson"]
  expect tab.value("Name") == "Elm"
}

test "a change is dropped once another tab removes its ship, so it can't land on a new one" {
  (first, second) = (four_ships(), open_tab("/"))
  begin_change(first, "Damson")
  first.type("Arrives at", "09:00")
  go_to(second, "Your own day")
  change(second, "Alder", [("Name", "Aspen")])
  expect first.value("Arrives at") == "09:00"
  for button in ["Ships and limits", "Remove Damson"] { second.click(button) }
  add_ship(second, "Elm")
  expect form_buttons(first) == ["Add ship"]
  expect listed(first) == ["06:00 Aspen", "06:00 Elm", "06:10 Birch", "06:30 Cedar"]
}

test "a change is dropped once another tab changes its ship, so it can't write over that" {
  (first, second) = (four_ships(), open_tab("/"))
  begin_change(first, "Damson")
  go_to(second, "Your own day")
  change(second, "Damson", [("Arrives at", "07:15")])
  expect form_buttons(first) == ["Add ship"] and listed(first).has("07:15 Damson")
}

test "a made-up day's ship can be changed, and no other day's is or can be" {
  set_time_limit(120s)
  tab = open_tab("/")
  titles = ["Last rains", "The season"]
  var before = List<List<Text>>()
  for title in titles {
    go_to(tab, title)
    before.push(board(tab))
    expect not tab.is_visible("Ships and limits")
  }

  go_to(tab, "Your own day")
  tab.click("Make up a day")
  wait(1s)
  (names, limits) = (arrivals(tab), totals(tab))
  change(tab, "Aurora", [("Name", "Zenith"), ("Arrives at", "23:59")])
  expect arrivals(tab) == names[1..] + ["Zenith"] and totals(tab) == limits
  for at, title in titles {
    go_to(tab, title)
    expect board(tab) == before[at] and tab.is_disabled("Undo")
  }
}

test "the advice follows a change" {
  tab = four_ships()
  expect tab.texts(css("#advice article b")).has("Saves 200 ML")
  change(tab, "Damson", [("Going", "Down to the sea"), ("Beam (m)", "40")])
  expect tab.texts(css("#advice article > :is(p, small)"))
    == ["Put Cedar with Damson in the wide lane", "Saves 120 ML for 15 min more waiting"]
}

test "on a phone, the last of 20 long-named ships is changed with the form in sight" {
  set_time_limit(120s)
  ships = List.filled_by(20, id => Ship { ..up(id), name: "{"W".repeat(14)}{id.zero_pad(2)}" })
  plan = plan_of(List.filled_by(10, at => [ships[2 * at], ships[2 * at + 1]]))
  tab = open_plan(plan, Lesson.own_day.day().opening)
  tab.resize(360, 740)
  begin_change(tab, ships[19].name)
  for target in ["Name", "Save ship", "Cancel"] {
    box = tab.bounding_box(target)
    expect box.y >= 0.0 and box.y + box.height <= 740.0
  }

  expect not tab.overflows_horizontally(css("dialog"))
  save(tab, [("Length (m)", "171")])
  expect arrivals(tab) == [ships[19].name] and ships_in(tab, "narrow").size == 19
}
