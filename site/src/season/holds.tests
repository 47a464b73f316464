import test_tabs { BrowserTab, css }
import ../rules/lessons { Lesson }
import ../rules/season { Season }
import ../rules/season_helpers { named, passing_season, sketch_of }
import ../steps {
  arrivals, go_to, go_to_day, hold_over, lockages_in, marked_ships, offers, open_season,
  opening_levels, plan_lane, ship, ships_in, show_best_plans, totals, whereabouts,
}

with test_tabs

fn held_ships(tab: BrowserTab) -> List<Text> { tab.texts(css("#held-ships b")) }

fn with_papaya_held() -> BrowserTab {
  var season = passing_season()
  season.hold(1, named("Papaya"))
  open_season(season)
}

test "a held ship leaves its day, and arrives on the next at 06:00, through a reload" {
  set_time_limit(120s)
  tab = open_season(passing_season())
  go_to_day(tab, 2)
  hold_over(tab, "Papaya")
  expect totals(tab)
    == ["320 of 410 ML", "115 of 120 min", "Every ship is through, within both limits."]
  expect held_ships(tab) == ["Papaya"] and tab.count(css(".spot")) == 0
  tab.reload()
  expect held_ships(tab) == ["Papaya"] and tab.count(ship("Papaya")) == 0

  go_to_day(tab, 3)
  expect opening_levels(tab) == "sea, sea"
  expect totals(tab) == ["440 of 740 ML", "145 of 160 min", "1 ship still to plan."]
  expect arrivals(tab) == ["Papaya"] and tab.texts(css("#arrivals time")) == ["06:00"]
  expect marked_ships(tab) == ["Papaya"] and tab.is_visible("Held over")
  expect held_ships(tab).is_empty()
  go_to_day(tab, 4)
  expect totals(tab)[0] == "720 of 850 ML" and totals(tab)[2] == "Finish The convoy first."
}

test "the search plans a held ship on the next day alone, and Use plan keeps the hold" {
  set_time_limit(120s)
  tab = with_papaya_held()
  number = each(2, 3)
  go_to_day(tab, number)
  show_best_plans(tab)
  for offer in offers(tab) {
    tab.click(offer)
    expect arrivals(tab).is_empty() and tab.count(ship("Papaya")) == Int(number == 3)
  }

  go_to_day(tab, 2)
  tab.click("Clear")
  expect held_ships(tab) == ["Papaya"] and arrivals(tab).size == 7
}

test "Bring back takes a ship out of the next day's plan, and one Undo puts it there again" {
  set_time_limit(120s)
  tab = with_papaya_held()
  go_to_day(tab, 3)
  tab.click("Clear")
  plan_lane(tab, "narrow", "Papaya + Lark")
  expect tab.texts(css(".aboard small")) == ["waits 10 min", "no wait"]
  expect marked_ships(tab) == ["Papaya"]

  go_to_day(tab, 2)
  tab.click("Bring back Papaya")
  expect arrivals(tab) == ["Papaya"] and tab.texts(css("#arrivals time")) == ["07:30"]
  expect held_ships(tab).is_empty() and marked_ships(tab).is_empty()
  go_to_day(tab, 3)
  expect ships_in(tab, "narrow") == ["Lark"] and tab.count(ship("Papaya")) == 0

  tab.click("Undo")
  expect whereabouts(tab) == "The season, day 2 of 5: Small craft" and held_ships(tab) == ["Papaya"]
  go_to_day(tab, 3)
  expect ships_in(tab, "narrow") == ["Papaya", "Lark"] and tab.count(css(".passage")) == 1
}

fn expect_refusal(tab: BrowserTab, name: Str, reason: Str) {
  before = tab.stored(:local, "season")
  hold_over(tab, name)
  expect tab.is_visible("{name} can't be held over. {reason}.")
  expect tab.texts(css("#hold-over-preview")) == [reason]
  expect tab.stored(:local, "season") == before and arrivals(tab).has(name)
  tab.press("escape")
}

test "a refused hold gives its reason, changes nothing and isn't a step" {
  set_time_limit(120s)
  tab = open_season(Season())
  hold_over(tab, "Wren")
  go_to_day(tab, 2)
  expect_refusal(tab, "Wren", "Already held over once")
  for name in ["Pipit", "Coral"] { hold_over(tab, name) }
  expect_refusal(tab, "Skua", "All 3 holds are used")
  go_to_day(tab, 5)
  expect_refusal(tab, "Swift", "The season ends today")

  tab.click("Undo")
  expect held_ships(tab) == ["Pipit"]
  tab.click("Redo")
  tab.click("Bring back Coral")
  hold_over(tab, "Skua")
  expect held_ships(tab) == ["Pipit", "Skua"]
  for _ in 0..5 { tab.click("Undo") }
  expect tab.is_disabled("Undo") and arrivals(tab).size == 6
}

test "no practice day offers a hold, or shows the season's" {
  set_time_limit(120s)
  tab = with_papaya_held()
  go_to_day(tab, 2)
  tab.click(ship("Skua"))
  expect tab.is_visible("Hold over") and tab.is_visible("Until 06:00 tomorrow (2 holds left)")
  for lesson in Lesson.all[..5] {
    go_to(tab, lesson.title)
    tab.click(css("#ship-2"))
    expect tab.count(css(".spot")) > 0 and not tab.is_visible("Hold over")
    expect tab.count(css(".ship")) == lesson.day().ships.size
    expect held_ships(tab).is_empty() and marked_ships(tab).is_empty()
  }
}

test "a ship is held and brought back by the keys alone, and the focus follows it" {
  tab = open_season(Season())
  wren = css("#ship-104")
  tab.press_in(wren, "enter")
  tab.press_in("Hold over", "escape")
  expect tab.is_focused(wren)
  tab.press("enter")
  tab.press_in("Hold over", "enter")
  expect tab.is_focused("Bring back Wren")
  if each(false, true) { tab.press_in(css("#ship-100"), "enter") }
  tab.press_in("Bring back Wren", "enter")
  expect tab.is_focused(wren) and held_ships(tab).is_empty()
}

test "a double click holds one ship, or brings one back" {
  set_time_limit(120s)
  tab = open_season(Season())
  tab.resize(each(360, 1280), 800)
  for name in ["Marigold", "Osprey"] {
    tab.click(ship(name))
    tab.double_click("Hold over")
  }

  expect held_ships(tab) == ["Marigold", "Osprey"] and not tab.overflows_horizontally(css("html"))
  tab.double_click("Bring back Marigold")
  expect held_ships(tab) == ["Osprey"]
}

test "Hold over is in the window once a ship is chosen, even on the busiest day" {
  tab = open_season(Season())
  tab.resize(each(360, 1280), 800)
  go_to_day(tab, 5)
  tab.click(ship("Sirocco"))
  box = tab.bounding_box("Hold over")
  expect 0.0 <= box.y and box.y + box.height <= 800.0
}

test "the previews, the log and the replay use the levels and the ships that a day inherits" {
  set_time_limit(120s)
  var season = Season()
  season.set_plan(0, sketch_of("Marigold", "Atlas"))
  season.hold(1, named("Papaya"))
  tab = open_season(season)
  go_to_day(tab, 3)

  // On the practice day, the narrow lane opens at sea level and the wide one at lake level.
  expect tab.texts(css(".pictures figcaption span"))
    == ["Standing at lake level", "Standing at sea level"]
  tab.click(ship("Papaya"))
  expect tab.texts(css(".spot")) == ["New passage: +120 ML, +0 min", "New passage: +0 ML, +0 min"]
  tab.click("Put Papaya last in the narrow lane")
  expect lockages_in(tab, "narrow") == "05:45 Empty drain 120 ML 06:00 Up to the lake"
  expect tab.texts(css("#log tbody td")) == ["Papaya", "narrow", "06:00", "06:00", "0 min"]
}
