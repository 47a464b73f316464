import test_tabs { BrowserTab, css, wait }
import ../rules/canal { Level, Meters, Ship }
import ../rules/helpers { down, up }
import ../rules/plan { Plan }
import ../rules/saved_day { SavedDay }
import ../rules/schedule { Opening }
import ../rules/season { Season }
import ../rules/season_helpers { passing_season }
import ../steps {
  arrivals, go_to_day, hold_over, offers, open_saved_day, open_season, put, show_best_plans, totals,
  two_going_up, use_plan,
}

with test_tabs

test "the best plans are charted, and each costs what its button says" {
  tab = two_going_up()
  show_best_plans(tab)

  // The axes run to 769 ML and 109 minutes.
  expect tab.attribute(css("#best-plans polyline"), "points") == "297,72 432,155"
  expect tab.attribute(css(".allowed"), "width") == "338"
    and tab.attribute(css(".allowed"), "y") == "35"
  expect tab.count(css(".own")) == 0

  tab.click("Use plan 2: 640 ML, 25 min")
  expect totals(tab) == ["640 of 500 ML", "25 of 90 min", "140 ML over the allowance."]
  expect tab.attribute(css(".own"), "cx") == "432" and tab.attribute(css(".own"), "cy") == "155"
}

test "one day's plans aren't offered on another" {
  tab = two_going_up()
  tab.click("Show the best plans")
  tab.click("Giants")
  wait(1s)
  expect offers(tab).is_empty() and tab.is_enabled("Show the best plans")
}

// Each of the chart's words and numbers that lies over another, or on a disc that isn't its own.
fn clashes(tab: BrowserTab) -> List<(Text, Text)> {
  (labels, boxes) =
    (tab.texts(css("#best-plans text")), tab.bounding_boxes(css("#best-plans text")))
  discs = tab.bounding_boxes(css("#best-plans circle:not(.own)"))
  var found = List<(Text, Text)>()
  for at, box in boxes {
    own_discs = Int(labels[at].to_int() is not none)
    if discs.count(disc => disc.overlaps(box)) > own_discs { found.push((labels[at], "a disc")) }
    for earlier in 0..at {
      if box.overlaps(boxes[earlier]) { found.push((labels[earlier], labels[at])) }
    }
  }

  found
}

test "on Drought with plan 2 in use, all six numbers and Your plan can be read" {
  tab = two_going_up()
  tab.click("Drought")
  show_best_plans(tab)
  use_plan(tab, 2)
  expect tab.texts(css(".rank")) == ["1", "2", "3", "4", "5", "6"] and tab.is_visible("Your plan")
  expect clashes(tab) == []
}

const crowded_sizes: List<(Meters, Meters, Level)> = [
  (160, 24, :sea), (170, 25, :lake), (90, 15, :sea), (340, 46, :lake), (110, 17, :lake),
  (160, 24, :lake), (100, 16, :sea), (160, 24, :lake), (210, 30, :sea), (200, 29, :lake),
  (270, 37, :lake), (140, 21, :lake), (170, 25, :lake), (230, 32, :lake), (100, 16, :lake),
  (180, 26, :lake), (280, 39, :lake), (140, 21, :lake), (140, 21, :sea), (190, 27, :lake),
]

fn crowded_ships() -> List<Ship> {
  List.filled_by(crowded_sizes.size, at => {
    (length, beam, from) = crowded_sizes[at]
    Ship { ..up(at, length: length, beam: beam, arrives: 360 + 20 * at), from }
  })
}

fn open_chart(ships: [Ship], budget: Cost) -> BrowserTab {
  opening = Opening { narrow: :sea, wide: :sea }
  tab = open_saved_day(SavedDay { ships, opening, budget }, Plan())
  show_best_plans(tab)
  tab
}

test "two plans that cost nearly the same both show their numbers" {
  set_time_limit(120s)
  tab = open_chart(crowded_ships(), Cost { water: 1500, waiting: 400 })
  expect tab.texts(css(".rank")) == ["1", "2", "3", "4", "5"]
  expect clashes(tab) == []
}

// The chart is read with no plan and with the first, a middle and the last in use, on a wide
// screen and on a phone, whose text is larger.
fn expect_readable_chart(tab: BrowserTab) {
  plans = offers(tab).size
  for number in [0, 1, (plans + 1) / 2, plans] {
    if number > 0 { use_plan(tab, number) }
    for window in [1280, 360] {
      tab.resize(window, 800)
      expect tab.texts(css(".rank")) == List.filled_by(plans, at => "{at + 1}")
      expect clashes(tab) == []
      for box in tab.bounding_boxes(css("#best-plans text")) {
        expect box.x >= 0 and box.x + box.width <= F64(window)
      }
    }
  }
}

fn coordinates(tab: BrowserTab, selector: Str, number: Int, names: [Str]) -> List<Text?> {
  names.map(name => tab.attribute(css(":nth-child({number} of #best-plans {selector})"), name))
}

test "a line joins each number to the point of the plan that it names" {
  set_time_limit(120s)
  tab = open_chart(crowded_ships(), Cost { water: 1500, waiting: 400 })
  for number in 1..=5 {
    use_plan(tab, number)
    in_use = coordinates(tab, ".own", 1, ["cx", "cy"])
    expect coordinates(tab, ".best", number, ["cx", "cy"]) == in_use
    expect coordinates(tab, ".leader", number, ["x2", "y2"]) == in_use
    expect coordinates(tab, ".leader", number, ["x1"]) == coordinates(tab, ".rank", number, ["x"])
  }
}

test "nothing on a set day's chart covers a number or a label" {
  set_time_limit(120s)
  tab = two_going_up()
  tab.click(each("Last rains", "Small craft", "The convoy", "Giants", "Drought"))
  show_best_plans(tab)
  expect_readable_chart(tab)
}

// Short ships that come ever further apart can be planned in many ways.
fn straggling_ships(count: Size) -> List<Ship> {
  List.filled_by(count, at => down(at, length: 50, arrives: 60 + 3 * at * at))
}

test "nothing covers a number or a label when a limit is 0, or squeezes the points together" {
  set_time_limit(120s)
  (water, waiting) = each((0, 0), (99_999, 400), (1500, 99_999), (99_999, 99_999))
  tab = open_chart(straggling_ships(12), Cost { water, waiting })
  expect offers(tab).size >= 10
  expect_readable_chart(tab)
}

test "a chart of 24 plans has room for all their numbers" {
  set_time_limit(480s)
  tab = open_chart(straggling_ships(20), Cost { water: 1500, waiting: 400 })
  expect offers(tab).size == 24
  expect_readable_chart(tab)
}

test "in the season, found plans cost what they say, and go once an earlier day changes this one" {
  set_time_limit(120s)
  tab = open_season(passing_season())
  go_to_day(tab, 2)
  show_best_plans(tab)
  use_plan(tab, 1)
  (water, waiting) = (tab.texts(css("#water b"))[0], tab.texts(css("#waiting b"))[0])
  expect offers(tab)[0] == "Use plan 1: {water} ML, {waiting} min"
  expect tab.texts(css("#best-plans .limit")) == ["120 min", "410 ML"]

  // These change just the allowance, just the ships, and just the levels.
  go_to_day(tab, 1)
  match each(0..3) {
    0 => put(tab, "Juniper", "last in the narrow lane")
    1 => hold_over(tab, "Wren")
    else => put(tab, "Osprey", "last in the narrow lane")
  }

  go_to_day(tab, 2)
  expect offers(tab).is_empty() and tab.is_enabled("Show the best plans")
}

test "each set day is offered the best plans that there are, and each costs what it says" {
  set_time_limit(120s)
  (title, best) = each(
    ("Last rains", "440 70, 640 25"),
    ("Small craft", "240 140, 320 115, 440 65"),
    ("The convoy", "560 275, 640 145, 720 110, 840 100"),
    ("Giants", "520 210, 640 160, 760 140, 840 100, 960 80"),
    ("Drought", "720 485, 760 310, 840 225, 880 205, 960 145, 1,080 120"),
  )
  tab = two_going_up()
  tab.click(title)
  show_best_plans(tab)
  var used = List<Text>()
  for at, offer in offers(tab) {
    use_plan(tab, at + 1)
    figures = tab.texts(css("#water b, #waiting b"))
    expect offer == "Use plan {at + 1}: {figures[0]} ML, {figures[1]} min"
    expect tab.count(css(".arrival")) == 0
    used.push(figures.join(" "))
  }

  expect used.join(", ") == best
}

test "a held ship makes Drought too large to search in full, and it's still offered whole plans" {
  set_time_limit(120s)
  tab = open_season(Season())
  go_to_day(tab, 4)
  hold_over(tab, "Sprat")
  go_to_day(tab, 5)
  expect arrivals(tab).size == 14
  show_best_plans(tab)
  expect offers(tab) == [
    "Use plan 1: 720 ML, 225 min",
    "Use plan 2: 760 ML, 220 min",
    "Use plan 3: 840 ML, 145 min",
    "Use plan 4: 960 ML, 120 min",
  ]

  use_plan(tab, 1)
  expect arrivals(tab).is_empty() and totals(tab)[..2] == ["720 of 2,900 ML", "225 of 240 min"]
}
