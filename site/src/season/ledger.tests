import test_tabs { BrowserTab, css }
import ../rules/season { Season }
import ../rules/season_helpers { passing_season, sketch_of }
import ../steps { go_to, go_to_day, hold_over, open_season, plan_lane, put }

with test_tabs

fn rows(tab: BrowserTab) -> List<Text> {
  tab.texts(css("#season-ledger tbody td > span")).chunks(6).map(cells => cells.join(" | "))
}

fn sums(tab: BrowserTab) -> List<Text> {
  tab.texts(css("#season-water, #holds-left, #season-verdict p"))
}

fn running_down(tab: BrowserTab) -> Text { tab.texts(css("#season-ledger .left")).join(" ") }

test "a passed season's ledger shows with each of its days, and with no practice day" {
  set_time_limit(120s)
  tab = open_season(passing_season())
  for number in 1..=5 {
    go_to_day(tab, number)
    expect rows(tab) == [
      "1. Last rains | sea, lake | 440 of 500 ML | 70 of 90 min | None | Passed",
      "2. Small craft | sea, sea | 320 of 410 ML | 115 of 120 min | None | Passed",
      "3. The convoy | lake, sea | 560 of 740 ML | 145 of 160 min | None | Passed",
      "4. Giants | lake, lake | 720 of 730 ML | 210 of 240 min | None | Passed",
      "5. Drought | lake, lake | 840 of 860 ML | 225 of 240 min | None | Passed",
    ]
    expect sums(tab)
      == ["2,880 of 2,900 ML", "3 holds left", "The season is passed, with 20 ML to spare."]
  }

  expect running_down(tab) == "2,900 2,460 2,140 1,580 860 20"
  go_to(tab, "Drought")
  expect tab.count(css("#season-ledger")) == 0
}

test "the ledger follows a change at once, and marks what's over its limit" {
  set_time_limit(120s)
  tab = open_season(passing_season())
  go_to_day(tab, 2)
  put(tab, "Papaya", "last in the wide lane")
  expect rows(tab)[1..] == [
    "2. Small craft | sea, sea | 320 of 410 ML | 175 of 120 min | None | Not passed",
    "3. The convoy | sea, lake | 640 of 740 ML | 145 of 160 min | None | Passed",
    "4. Giants | lake, lake | 720 of 650 ML | 210 of 240 min | None | Not passed",
    "5. Drought | lake, lake | 840 of 780 ML | 225 of 240 min | None | Not passed",
  ]
  expect sums(tab) == ["2,960 of 2,900 ML", "3 holds left"]
  expect tab.texts(css("#season-ledger td .over"))
    == ["175 of 120 min", "720 of 650 ML", "840 of 780 ML"]
  expect running_down(tab) == "2,900 2,460 2,140 1,500 780 −60"
}

test "a saving on one day can raise the season's water" {
  set_time_limit(120s)
  tab = open_season(passing_season())
  go_to_day(tab, 2)
  tab.click("Clear")
  plan_lane(tab, "narrow", "Tamarind, Sorrel")
  expect sums(tab)[0] == "2,680 of 2,900 ML"
  tab.click("Apply: Put Tamarind last in the wide lane")
  expect sums(tab)[0] == "2,760 of 2,900 ML"
}

test "the ledger names the held ships on their home day, and counts the holds left" {
  set_time_limit(120s)
  tab = open_season(passing_season())
  go_to_day(tab, 2)
  hold_over(tab, "Papaya")
  expect rows(tab)[1..3] == [
    "2. Small craft | sea, sea | 320 of 410 ML | 115 of 120 min | Papaya | Passed",
    "3. The convoy | sea, sea | 440 of 740 ML | 145 of 160 min | None | Not passed",
  ]
  expect sums(tab) == ["2,760 of 2,900 ML", "2 holds left"]
  hold_over(tab, "Pipit")
  expect rows(tab)[1].contains("Pipit and Papaya") and sums(tab)[1] == "1 hold left"
  tab.click("Bring back Papaya")
  expect sums(tab)[1] == "2 holds left"
}

// Each ship has a passage to itself in the wide lane, with those going down first. So a day
// drains it once for each ship but one.
fn wasteful_season() -> Season {
  var wasteful = Season()
  for index in all_days {
    names = wasteful.ships(index).sorted_by(it => it.from == :sea).map(it => it.name)
    wasteful.set_plan(index, sketch_of("", names.join(", ")))
  }

  wasteful
}

test "the bars are to scale on a phone, with an overdraft below the line and no figure covered" {
  tab = open_season(wasteful_season())
  tab.resize(360, 740)
  expect running_down(tab) == "2,900 1,900 500 −1,300 −3,300 −5,700"

  // The chart is 160 px high for 8,600 ML, and nothing is left at 77 px.
  bars = List.filled_by(6, at => css("#season-ledger g:nth-of-type({at + 1}) rect"))
  expect bars.map(bar => "{tab.attribute(bar, "y") else ""}+{tab.attribute(bar, "height") else ""}")
    == ["24+53", "42+35", "68+9", "77+25", "77+62", "77+107"]

  boxes = tab.bounding_boxes(css("#season-ledger :is(text, rect)"))
  expect boxes.all(box => boxes.count(other => other.overlaps(box)) == 1)
  expect not tab.overflows_horizontally(css("html"))
}
