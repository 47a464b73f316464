// Saves that an earlier version wrote, and saves that are damaged.
import json
import test_tabs { BrowserTab, open_blank_tab, role }
import ../rules/canal { Lane }
import ../rules/lessons { Lesson }
import ../rules/salvage
import ../rules/saved_desk { Saved }
import ../steps {
  arrivals, go_to, go_to_day, lineup, open_own_day, opening_levels, put, ships_in, totals,
  two_going_up,
}

with test_tabs

test "saved text that can't be read gives a first visit" {
  tab = open_blank_tab()
  tab.store(:local, "desk", "[oops")
  tab.visit("/")
  expect ships_in(tab, "narrow") == ["Marigold", "Osprey"]
}

// This is how the page's first version saved a day of one's own.
const saved_own_day = """
  \{"plans":\{"own_day":\{"narrow":[[1]],"wide":[[2]]}},"own_day":\{"ships":[
  \{"id":1,"name":"Owl","kind":"bulk","length":50,"beam":9,"from":"lake","arrives":0},
  \{"id":2,"name":"Whale","kind":"tanker","length":380,"beam":46,"from":"sea","arrives":1439}],
  "opening":\{"narrow":"sea","wide":"lake"},"budget":\{"water":320,"waiting":15}}}
  """

test "a day that an earlier version saved is still read" {
  expect totals(open_own_day(saved_own_day))
    == ["320 of 320 ML", "15 of 15 min", "Every ship is through, within both limits."]
}

// This is how the season has been saved since it was added. Wren is held over.
const saved_season_text = """
  \{"plans":[\{"narrow":[[100]],"wide":[[103]]},\{"narrow":[[104,200]],"wide":[]},
  \{"narrow":[],"wide":[]},\{"narrow":[],"wide":[]},\{"narrow":[],"wide":[]}],"held":[104]}
  """

test "a season that an earlier version saved is still read" {
  tab = open_blank_tab()
  tab.store(:local, "season", saved_season_text)
  tab.visit("/")
  go_to(tab, "The season")
  expect tab.count(role(:alert)) == 0
  expect lineup(tab) == [["Marigold"], ["Atlas"]]
  expect totals(tab)[..2] == ["200 of 500 ML", "0 of 90 min"]
  expect arrivals(tab) == ["Osprey", "Calypso", "Juniper"]
  go_to_day(tab, 2)
  expect opening_levels(tab) == "lake, sea" and lineup(tab) == [["Wren + Pipit"], []]
  expect totals(tab) == ["120 of 650 ML", "0 of 120 min", "Finish Last rains first."]
}

test "a saved ship that's too short, too large or named twice goes, with its passage" {
  (good, bad) = each((":380,", ":49,"), (":380,", ":381,"), (":46,", ":47,"), ("Whale", "OWL"))
  tab = open_own_day(saved_own_day.replace(good, bad))
  expect ships_in(tab, "narrow") == ["Owl"] and totals(tab)[0] == "120 of 320 ML"
  expect ships_in(tab, "wide").is_empty() and arrivals(tab).is_empty()
}

// The same day of one's own, and a plan for Giants.
const saved_days = saved_own_day.replace(`"plans":{`, `"plans":{"giants":{"narrow":[[3]]},`)

test "one saved ship that can't be read doesn't cost another day its plan" {
  tab = open_own_day(saved_days.replace("tanker", "tug"))
  tab.click("Giants")
  expect ships_in(tab, "narrow") == ["Fennel"]
}

// Each value in `saved_days`, and the planned ships that can't do without it.
const saved_values: List<(Text, List<Text>)> = [
  (":[[3]]", ["Fennel"]), (":[[1]]", ["Owl", "Whale"]), (":[[2]]", ["Owl", "Whale"]),
  (`"id":1`, ["Owl"]), (`:"Owl"`, ["Owl"]), (`:"bulk"`, ["Owl"]), (":50", ["Owl"]),
  (":9", ["Owl"]), (`"from":"lake"`, ["Owl"]), (":0", ["Owl"]),
  (":2", ["Whale"]), (`:"Whale"`, ["Whale"]), (`:"tanker"`, ["Whale"]), (":380", ["Whale"]),
  (":46", ["Whale"]), (`"from":"sea"`, ["Whale"]), (":1439", ["Whale"]),
  (`"narrow":"sea"`, []), (`"wide":"lake"`, []), (":320", []), (":15", []),
]

fn with_damage(member: Str, damage: Str) -> Text {
  saved_days.replace(member, "{member.cut(':').0}:{damage}")
}

fn names_planned(saved: Saved?) -> List<Text> {
  found = saved else return []
  own = found.own_day?.restore() else Lesson.own_day.day()
  var names = List<Text>()
  for (name, its_day) in [("giants", Lesson.giants.day()), ("own_day", own)] {
    its_plan = found.plans.get(name)?.plan_for(its_day.ships) else continue
    for lane in Lane.all {
      names += its_plan.passages(lane).flat_map(it => it.ships.map(ship => ship.name))
    }
  }

  names
}

test "damage to any saved value costs just what needs it, and the rest is saved whole" {
  (member, lost) = saved_values[each(0..saved_values.size)]
  saved = salvage.read_practice_days(with_damage(member, each("true", "1.5")))
  planned: List<Text> = ["Fennel", "Owl", "Whale"]
  expect names_planned(saved) == planned.filter(name => not lost.has(name))
  expect json.try_decode<Saved>(json.encode(saved))
    == saved.map(it => Saved { ..it, is_salvaged: false })
}

fn planned_ships(tab: BrowserTab) -> List<Text> {
  tab.click("Giants")
  giants = ships_in(tab, "narrow")
  go_to(tab, "Your own day")
  giants + ships_in(tab, "narrow") + ships_in(tab, "wide")
}

test "what can be read of another tab's damaged save is kept, and so is a copy of its text" {
  tab = two_going_up()
  put(tab, "Atlas", "last in the wide lane")
  tab.store(:local, "desk", with_damage(":380", "1000"))
  expect tab.is_disabled("Undo")
  expect planned_ships(tab) == ["Fennel", "Owl"]
  tab.store(:local, "desk", with_damage(":50", "0"))
  expect planned_ships(tab) == ["Fennel", "Whale"]
  tab.click("Clear")
  tab.reload()
  expect planned_ships(tab) == ["Fennel"] and arrivals(tab) == ["Whale"]
  expect tab.stored(:local, "desk.replaced") == with_damage(":50", "0")
}

test "a day isn't called complete without naming the saved ship that it left out" {
  tab = open_own_day(with_damage(":380", "381"))
  expect tab.texts(role(:alert))
    == ["Left out of this day, for a size or a name that it can't have: Whale."]
}

test "the page speaks up just when something that was saved isn't showing" {
  set_time_limit(120s)
  tab = open_own_day(saved_days)
  rule_breakers = [
    (":50", "49"),
    (":46", "47"),
    (`:"Owl"`, `""`),
    (`:"Whale"`, `"OWL"`),
    (":2", "1"),
  ]
  damaged = saved_values.map(it => with_damage(it.0, "true"))
    + rule_breakers.map(it => with_damage(it.0, it.1))
    + ["[oops", "null"]
  for text in damaged {
    tab.store(:local, "desk", text)
    tab.reload()
    expect tab.count(role(:alert)) == 1
    tab.store(:local, "desk", saved_days)
    expect tab.count(role(:alert)) == 0
  }
}

test "a damaged season keeps what it can and says so, and the practice days don't notice" {
  tab = two_going_up()
  (text, planned) = each((`{"plans":[{"wide":[[103]]},7],"held":[]}`, 1), ("[oops", 0))
  tab.store(:local, "season", text)
  expect tab.count(role(:alert)) == 0 and ships_in(tab, "narrow") == ["Marigold", "Osprey"]
  go_to(tab, "The season")
  expect tab.count(role(:alert)) == 1 and ships_in(tab, "wide").size == planned
  put(tab, "Wren", "last in the wide lane")
  expect tab.count(role(:alert)) == 0 and ships_in(tab, "wide").size == planned + 1
}
