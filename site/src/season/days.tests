import test_tabs { BrowserTab, css }
import ../rules/season { Season }
import ../rules/season_helpers { passing_plans, passing_season }
import ../steps {
  arrivals, go_to, go_to_day, left_in_chambers, offers, open_season, opening_levels, plan_lane, put,
  ship, show_best_plans, totals, two_going_up, whereabouts,
}

with test_tabs

// A day's opening levels, water, waiting and verdict.
fn figures(tab: BrowserTab, number: Int) -> Text {
  go_to_day(tab, number)
  ([opening_levels(tab)] + totals(tab)).join(" | ")
}

fn all_figures(tab: BrowserTab) -> List<Text> { List.filled_by(5, at => figures(tab, at + 1)) }

const passing_figures: List<Text> = [
  "sea, lake | 440 of 500 ML | 70 of 90 min | Every ship is through, within both limits.",
  "sea, sea | 320 of 410 ML | 115 of 120 min | Every ship is through, within both limits.",
  "lake, sea | 560 of 740 ML | 145 of 160 min | Every ship is through, within both limits.",
  "lake, lake | 720 of 730 ML | 210 of 240 min | Every ship is through, within both limits.",
  "lake, lake | 840 of 860 ML | 225 of 240 min | Every ship is through, within both limits.",
]

test "a new season is empty, and its first day's levels and water flow forward" {
  set_time_limit(120s)
  tab = two_going_up()
  go_to(tab, "The season")
  expect all_figures(tab) == [
    "sea, lake | 0 of 500 ML | 0 of 90 min | 6 ships still to plan.",
    "sea, lake | 0 of 850 ML | 0 of 120 min | Finish Last rains first.",
    "sea, lake | 0 of 1,500 ML | 0 of 160 min | Finish Last rains first.",
    "sea, lake | 0 of 2,050 ML | 0 of 240 min | Finish Last rains first.",
    "sea, lake | 0 of 2,900 ML | 0 of 240 min | Finish Last rains first.",
  ]

  go_to_day(tab, 1)
  plan_lane(tab, "wide", "Marigold, Osprey, Calypso, Atlas, Wren, Juniper")
  expect totals(tab)[0] == "1,200 of 500 ML"
  expect figures(tab, 2) == "sea, sea | 0 of 0 ML | 0 of 120 min | 8 ships still to plan."
  expect figures(tab, 3) == "sea, sea | 0 of 300 ML | 0 of 160 min | Finish Small craft first."
}

test "five plans pass the season, outlast a reload, and leave the practice Giants alone" {
  set_time_limit(120s)
  tab = two_going_up()
  go_to(tab, "The season")
  for at, (narrow, wide) in passing_plans {
    expect tab.count(css("[aria-label=Days] .passed")) == 0
    plan_lane(tab, "narrow", narrow)
    plan_lane(tab, "wide", wide)
    expect tab.count(css(".season-days .passed")) == at + 1
    if at < 4 { tab.click(css("#totals button")) }
  }

  expect tab.count(css("#totals button")) == 0
  tab.reload()
  expect whereabouts(tab) == "The season, day 5 of 5: Drought" and tab.is_disabled("Undo")
  expect left_in_chambers(tab) == ["320 ML left in the chambers, not counted until it drains"]
  expect all_figures(tab) == passing_figures
  expect tab.texts(css("[aria-label=Days] [role=tab]:has(.passed)")) == ["The season"]

  go_to(tab, "Giants")
  expect arrivals(tab).size == 11
  plan_lane(tab, "narrow", passing_plans[3].0)
  plan_lane(tab, "wide", passing_plans[3].1)
  expect totals(tab)[0] == "520 of 550 ML"
}

test "a change reaches the later days, and Undo and Redo open the day where it was made" {
  set_time_limit(120s)
  tab = open_season(passing_season())
  go_to_day(tab, 2)
  put(tab, "Papaya", "last in the wide lane")
  expect totals(tab)[..2] == ["320 of 410 ML", "175 of 120 min"]
  expect figures(tab, 3).starts_with("sea, lake | 640 of 740 ML")
  expect totals(tab)[2] == "Every ship is through, within both limits."
  expect figures(tab, 4).contains("720 of 650 ML") and figures(tab, 5).contains("840 of 780 ML")
  expect tab.count(css("[aria-label=Days] .passed")) == 0

  tab.click("Undo")
  expect whereabouts(tab) == "The season, day 2 of 5: Small craft"
  expect all_figures(tab) == passing_figures
  tab.click("Redo")
  expect whereabouts(tab) == "The season, day 2 of 5: Small craft"
  expect totals(tab)[1] == "175 of 120 min"
}

test "a search or a ship in hand doesn't pass between the two Last rains" {
  tab = two_going_up()
  tab.click("Clear")
  show_best_plans(tab)
  tab.click(ship("Wren"))
  expect tab.count(css(".spot")) == 2 and offers(tab).size == 2
  go_to(tab, "The season")
  expect tab.count(css(".spot")) == 0 and offers(tab).is_empty()
}

test "a phone shows every day's tab, and what kind of day is open even far down the page" {
  tab = open_season(passing_season())
  tab.resize(360, 740)
  go_to_day(tab, 4)
  expect tab.bounding_boxes(css("[role=tab]"))
    .all(box => 0.0 <= box.x and box.x + box.width <= 360.0)
  expect not tab.overflows_horizontally(css("html"))
  label = css("#totals .whereabouts")
  tab.focus(css("#ship-410"))
  expect tab.texts(label) == ["The season, day 4 of 5: Giants"]
  expect tab.bounding_box(css("h1")).y < -740.0 and 0.0 <= tab.bounding_box(label).y < 100.0
  go_to(tab, "Giants")
  expect tab.texts(label) == ["Practice day: Giants"] and whereabouts(tab) == "Practice day: Giants"
}
