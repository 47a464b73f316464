import random
import test_tabs { BrowserTab, css, open_tab, role }
import ../rules/season { Season }
import ../rules/season_helpers { passing_plans, passing_season }
import ../steps {
  arrivals, go_to, go_to_day, hold_over, left_in_chambers, offers, open_season, opening_levels,
  plan_lane, put, ship, ships_in, show_best_plans, totals, two_going_up, whereabouts,
}

with test_tabs

// A day's opening levels, water, waiting and verdict.
fn figures(tab: BrowserTab, number: Int) -> Text {
  go_to_day(tab, number)
  ([opening_levels(tab)] + totals(tab)).join(" | ")
}

fn all_figures(tab: BrowserTab) -> List<Text> { List.filled_by(5, at => figures(tab, at + 1)) }

const passing_figures: List<Text> = [
  "sea, lake | 440 of 500 ML | 70 of 90 min | Every ship is through, within both limits.",
  "sea, sea | 320 of 410 ML | 115 of 120 min | Every ship is through, within both limits.",
  "lake, sea | 560 of 740 ML | 145 of 160 min | Every ship is through, within both limits.",
  "lake, lake | 720 of 730 ML | 210 of 240 min | Every ship is through, within both limits.",
  "lake, lake | 840 of 860 ML | 225 of 240 min | Every ship is through, within both limits.",
]

test "a new season is empty, and its first day's levels and water flow forward" {
  set_time_limit(120s)
  tab = two_going_up()
  go_to(tab, "The season")
  expect all_figures(tab) == [
    "sea, lake | 0 of 500 ML | 0 of 90 min | 6 ships still to plan.",
    "sea, lake | 0 of 850 ML | 0 of 120 min | Finish Last rains first.",
    "sea, lake | 0 of 1,500 ML | 0 of 160 min | Finish Last rains first.",
    "sea, lake | 0 of 2,050 ML | 0 of 240 min | Finish Last rains first.",
    "sea, lake | 0 of 2,900 ML | 0 of 240 min | Finish Last rains first.",
  ]

  go_to_day(tab, 1)
  plan_lane(tab, "wide", "Marigold, Osprey, Calypso, Atlas, Wren, Juniper")
  expect totals(tab)[0] == "1,200 of 500 ML"
  expect figures(tab, 2) == "sea, sea | 0 of 0 ML | 0 of 120 min | 8 ships still to plan."
  expect figures(tab, 3) == "sea, sea | 0 of 300 ML | 0 of 160 min | Finish Small craft first."
}

test "five plans pass the season, outlast a reload, and leave the practice Giants alone" {
  set_time_limit(120s)
  tab = two_going_up()
  go_to(tab, "The season")
  for at, (narrow, wide) in passing_plans {
    expect tab.count(css("[aria-label=Days] .passed")) == 0
    plan_lane(tab, "narrow", narrow)
    plan_lane(tab, "wide", wide)
    expect tab.count(css(".season-days .passed")) == at + 1
    if at < 4 { tab.click(css("#totals button")) }
  }

  expect tab.count(css("#totals button")) == 0
  tab.reload()
  expect whereabouts(tab) == "The season, day 5 of 5: Drought" and tab.is_disabled("Undo")
  expect left_in_chambers(tab) == ["320 ML left in the chambers, not counted until it drains"]
  expect all_figures(tab) == passing_figures
  expect tab.texts(css("[aria-label=Days] [role=tab]:has(.passed)")) == ["The season"]

  go_to(tab, "Giants")
  expect arrivals(tab).size == 11
  plan_lane(tab, "narrow", passing_plans[3].0)
  plan_lane(tab, "wide", passing_plans[3].1)
  expect totals(tab)[0] == "520 of 550 ML"
}

test "a change reaches the later days, and Undo and Redo open the day where it was made" {
  set_time_limit(120s)
  tab = open_season(passing_season())
  go_to_day(tab, 2)
  put(tab, "Papaya", "last in the wide lane")
  expect totals(tab)[..2] == ["320 of 410 ML", "175 of 120 min"]
  expect figures(tab, 3).starts_with("sea, lake | 640 of 740 ML")
  expect totals(tab)[2] == "Every ship is through, within both limits."
  expect figures(tab, 4).contains("720 of 650 ML") and figures(tab, 5).contains("840 of 780 ML")
  expect tab.count(css("[aria-label=Days] .passed")) == 0

  tab.click("Undo")
  expect whereabouts(tab) == "The season, day 2 of 5: Small craft"
  expect all_figures(tab) == passing_figures
  tab.click("Redo")
  expect whereabouts(tab) == "The season, day 2 of 5: Small craft"
  expect totals(tab)[1] == "175 of 120 min"
}

test "the season's Undo and a practice day's leave each other alone" {
  set_time_limit(120s)
  tab = open_season(Season())
  put(tab, "Atlas", "last in the wide lane")
  go_to(tab, "Giants")
  expect tab.is_disabled("Undo")
  put(tab, "Plover", "last in the narrow lane")
  go_to(tab, "The season")
  tab.click("Undo")
  expect arrivals(tab).has("Atlas") and tab.is_disabled("Undo")
  go_to(tab, "Giants")
  expect ships_in(tab, "narrow") == ["Plover"] and tab.is_disabled("Redo")
  tab.click("Undo")
  go_to(tab, "The season")
  tab.click("Redo")
  expect ships_in(tab, "wide") == ["Atlas"]
}

test "another tab's save ends the season's Undo just if it's in the season, and loses no work" {
  set_time_limit(120s)
  (first, second) = (open_season(Season()), open_tab("/"))
  go_to(second, "The season")
  go_to_day(second, 4)
  put(first, "Atlas", "last in the wide lane")
  expect opening_levels(second) == "sea, sea" and first.is_enabled("Undo")
  put(second, "Plover", "last in the narrow lane")
  expect first.is_disabled("Undo") and ships_in(first, "wide") == ["Atlas"]

  put(first, "Wren", "last in the wide lane")
  expect ships_in(second, "narrow") == ["Plover"]
  go_to(second, "Giants")
  put(second, "Saffron", "last in the narrow lane")
  expect first.is_enabled("Undo") and second.is_enabled("Undo")
  put(first, "Osprey", "last in the wide lane")
  expect second.is_enabled("Undo")
}

test "a search or a ship in hand doesn't pass between the two Last rains" {
  tab = two_going_up()
  tab.click("Clear")
  show_best_plans(tab)
  tab.click(ship("Wren"))
  expect tab.count(css(".spot")) == 2 and offers(tab).size == 2
  go_to(tab, "The season")
  expect tab.count(css(".spot")) == 0 and offers(tab).is_empty()
}

test "a damaged season keeps what it can and says so, and the practice days don't notice" {
  tab = two_going_up()
  (text, planned) = each((`{"plans":[{"wide":[[103]]},7],"held":[]}`, 1), ("[oops", 0))
  tab.store(:local, "season", text)
  expect tab.count(role(:alert)) == 0 and ships_in(tab, "narrow") == ["Marigold", "Osprey"]
  go_to(tab, "The season")
  expect tab.count(role(:alert)) == 1 and ships_in(tab, "wide").size == planned
  put(tab, "Wren", "last in the wide lane")
  expect tab.count(role(:alert)) == 0 and ships_in(tab, "wide").size == planned + 1
}

test "a phone shows every day's tab, and what kind of day is open even far down the page" {
  tab = open_season(passing_season())
  tab.resize(360, 740)
  go_to_day(tab, 4)
  expect tab.bounding_boxes(css("[role=tab]"))
    .all(box => 0.0 <= box.x and box.x + box.width <= 360.0)
  expect not tab.overflows_horizontally(css("html"))
  label = css("#totals .whereabouts")
  tab.focus(css("#ship-410"))
  expect tab.texts(label) == ["The season, day 4 of 5: Giants"]
  expect tab.bounding_box(css("h1")).y < -740.0 and 0.0 <= tab.bounding_box(label).y < 100.0
  go_to(tab, "Giants")
  expect tab.texts(label) == ["Practice day: Giants"] and whereabouts(tab) == "Practice day: Giants"
}

// The season as a step left it, and the day that was open for that step.
data Version { saved: Text?, day: Text }

// Each run opens a browser, so there are just a few, from seeds.
test "in any order of work, Undo and Redo step through the season's versions, each on its day" {
  set_time_limit(120s)
  var dice = random.new(each(0..3))
  tab = open_season(passing_season())
  var versions: List<Version> = [Version { saved: tab.stored(:local, "season"), day: "" }], at = 0
  for _ in 0..30 {
    go_to_day(tab, 1 + dice.below(5))
    var showing = whereabouts(tab)
    names = tab.texts(css(".ship strong"))
    name = names[dice.below(names.size)]
    deed = dice.below(8)
    match deed {
      0 | 1 => {
        tab.press("ctrl+z")
        if at > 0 { (showing, at) = (versions[at].day, at - 1) }
      }
      2 | 3 => {
        tab.press("ctrl+shift+z")
        if at + 1 < versions.size { (showing, at) = (versions[at + 1].day, at + 1) }
      }
      4 => put(tab, name, "last in the wide lane")
      5 if tab.is_enabled("Clear") => tab.click("Clear")
      6 if tab.texts(css("#held-ships b")).first() is some(held) => tab.click("Bring back {held}")
      else => {
        hold_over(tab, name)
        tab.press("escape")
      }
    }

    saved = tab.stored(:local, "season")
    if deed >= 4 and saved != versions[at].saved {
      at += 1
      versions.truncate(at)
      versions.push(Version { saved, day: showing })
    }

    expect saved == versions[at].saved and whereabouts(tab) == showing
    expect tab.is_enabled("Undo") == (at > 0) and tab.is_enabled("Redo") == (at + 1 < versions.size)
  }

  expect tab.stored(:local, "desk") is none
}
