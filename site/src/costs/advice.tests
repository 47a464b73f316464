import test_tabs { BrowserTab, css }
import ../rules/canal { Level, Ship }
import ../rules/helpers { down, keepers_intake, keepers_totals, plan_from_seed, plan_of, up }
import ../rules/schedule { Opening }
import ../rules/season { Season }
import ../rules/season_helpers { passing_season, sketch_of }
import ../steps {
  alder_and_birch, go_to_day, open_season, plan_lane, left_in_chambers, open_plan, put, ships_in,
  totals, two_going_up,
}

with test_tabs

test "a suggestion does what it says, and saves what it says" {
  tab = two_going_up()
  put(tab, "Calypso", "last in the narrow lane")
  expect totals(tab)[..2] == ["240 of 500 ML", "65 of 90 min"]
  expect tab.texts(css("#advice small"))[0] == "Saves 120 ML and 20 min of waiting"
  tab.click("Apply: Put Osprey last in the narrow lane")
  expect ships_in(tab, "narrow") == ["Marigold", "Calypso", "Osprey"]
  expect totals(tab)[..2] == ["120 of 500 ML", "45 of 90 min"]
  expect tab.is_visible("No single move would save water.")
}

test "a suggestion owns up to the waiting that it adds" {
  tab = two_going_up()
  put(tab, "Wren", "last in the wide lane")
  expect tab.texts(css("#advice article p"))[0] == "Put Wren before Osprey in the narrow lane"
  expect tab.texts(css("#advice small"))[0] == "Saves 200 ML for 75 min more waiting"
}

test "a saving that only puts a drain off says so" {
  tab = alder_and_birch(200)
  expect totals(tab)[..2] == ["120 of 0 ML", "50 of 0 min"]
  expect tab.texts(css("#advice article > :not(button)")) == [
    "Put Alder last in the wide lane",
    "Saves 120 ML and 50 min of waiting",
    "Leaves 200 ML more in the chambers, to drain later",
  ]
  expect left_in_chambers(tab) == ["120 ML left in the chambers, not counted until it drains"]
  tab.click("Apply: Put Alder last in the wide lane")
  expect totals(tab)[..2] == ["0 of 0 ML", "0 of 0 min"]
  expect left_in_chambers(tab) == ["320 ML left in the chambers, not counted until it drains"]
}

test "a saving that leaves no more in the chambers says nothing about them" {
  tab = alder_and_birch(100)
  expect tab.texts(css("#advice article > :not(button)"))
    == ["Put Alder with Birch in the narrow lane", "Saves 120 ML and 50 min of waiting"]
  expect left_in_chambers(tab) == ["120 ML left in the chambers, not counted until it drains"]
  tab.click("Apply: Put Alder with Birch in the narrow lane")
  expect left_in_chambers(tab) == ["120 ML left in the chambers, not counted until it drains"]
}

test "a double click applies one suggestion" {
  tab = two_going_up()
  put(tab, "Calypso", "last in the wide lane")
  put(tab, "Wren", "last in the wide lane")
  tab.double_click("Apply: Put Calypso before Osprey in the narrow lane")
  expect ships_in(tab, "wide") == ["Wren"]
}

test "a ship that could use an empty drain is pointed out, until it does" {
  tab = two_going_up()
  expect tab.has_text(css(".hint"), "Put Calypso before Osprey in the narrow lane")
  put(tab, "Calypso", "before Osprey in the narrow lane")
  expect totals(tab)[0] == "120 of 500 ML" and tab.count(css(".hint")) == 0
}

test "the page doesn't say that no move saves water while a whole passage's would" {
  tab = open_plan(plan_of([], wide: [[down(1), down(2)]]), Opening { narrow: :lake, wide: :lake })
  expect not tab.is_visible("No single move would save water.")
  tab.click("Apply: Put Ship 1 and Ship 2 last in the narrow lane")
  expect totals(tab)[0] == "120 of 0 ML" and tab.is_visible("No single move would save water.")
}

test "two moves that are worded alike are both offered" {
  salt = Ship { ..down(1, arrives: 0), name: "Salt" }
  spray = Ship { ..down(2, arrives: 0), name: "Spray" }
  namesake = Ship { ..down(3, length: 280, arrives: 0), name: "Salt and Spray" }
  tab = open_plan(plan_of([], wide: [[salt, spray], [namesake]]), Opening {
    narrow: :sea,
    wide: :lake,
  })

  expect tab.texts(css("#advice small"))
    == ["Saves 80 ML and 45 min of waiting", "Saves 80 ML and 30 min of waiting"]
  tab.click(css("#advice article:last-child button"))
  expect ships_in(tab, "narrow") == ["Salt", "Spray"]
}

test "each suggestion owns up to any of its saving that the lake doesn't see" {
  set_time_limit(120s)
  var rises = List<Int>()

  // A saving that also empties a chamber is rare, so the first plan is made to have one.
  plans =
    [plan_of([[up(1)]], wide: [[down(2)]])] + List.filled_by(12, seed => plan_from_seed(seed, 5))
  for number, plan in plans {
    opening = Opening { narrow: Level.all[number % 2], wide: Level.all[number / 2 % 2] }
    tab = open_plan(plan, opening)
    for at, offered in suggestions.for_plan(plan, opening) {
      saved = keepers_totals(plan, opening).water - keepers_totals(offered.plan, opening).water
      spared = keepers_intake(plan, opening) - keepers_intake(offered.plan, opening)
      rise = saved - spared
      rises.push(rise)
      lines = tab.texts(css("#advice article:nth-of-type({at + 1}) > :not(button)"))
      expect lines[1].starts_with("Saves {saved} ML")
      if rise > 0 {
        expect lines[2..] == ["Leaves {rise} ML more in the chambers, to drain later"]
      } else {
        expect lines.size == 2
      }
    }

    tab.close()
  }

  // The plans give moves that leave more, the same and less.
  expect rises.any(it => it > 0) and rises.has(0) and rises.any(it => it < 0)
}

fn advice(tab: BrowserTab) -> List<Text> { tab.texts(css("#advice article > :not(button)")) }

test "in the season, a suggestion says what it costs the later days" {
  set_time_limit(120s)
  tab = open_season(passing_season())
  go_to_day(tab, 2)
  tab.click("Clear")
  plan_lane(tab, "narrow", "Tamarind, Sorrel")
  expect advice(tab) == [
    "Put Tamarind last in the wide lane",
    "Saves 120 ML and 25 min of waiting",
    "Leaves 200 ML more in the chambers, to drain later",
    "Later days spend 200 ML more",
  ]

  tab.click("Apply: Put Tamarind last in the wide lane")
  go_to_day(tab, 3)
  expect totals(tab)[0] == "760 of 1,060 ML"
}

test "what later days spend is reckoned past days with no plan, and left unsaid if it's the same" {
  set_time_limit(120s)

  // The move empties the narrow chamber and leaves the wide one full, until Giants.
  (narrow, wide, said) = each<(Text, Text, List<Text>)>(
    ("Kestrel", "", ["Later days spend 120 ML less"]),
    ("Kestrel", "Leviathan", ["Later days spend 80 ML more"]),
    ("Saffron", "Goliath", []),
  )

  var season = Season()
  season.set_plan(0, sketch_of("Marigold", "Calypso"))
  season.set_plan(3, sketch_of(narrow, wide))
  lines = open_season(season).texts(css("#advice article:first-of-type > :not(button)"))
  expect lines[..3] == [
    "Put Calypso last in the narrow lane",
    "Saves 80 ML with no more waiting",
    "Leaves 80 ML more in the chambers, to drain later",
  ]
  expect lines[3..] == said
}
