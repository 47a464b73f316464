import random
import test_tabs { BrowserTab, css, open_blank_tab, open_tab, role, wait }
import ./rules/canal { Lane }
import ./steps {
  add_ship, alder_and_birch, arrivals, board, finish_first_day, go_to, open_own_day, put, ship,
  ships_in, show_best_plans, totals, two_going_up,
}

with test_tabs

test "each day keeps its own plan, through a reload" {
  tab = two_going_up()
  tab.click("Small craft")
  expect totals(tab) == ["0 of 350 ML", "0 of 120 min", "8 ships still to plan."]
  put(tab, "Pipit", "last in the narrow lane")
  put(tab, "Coral", "with Pipit in the narrow lane")
  tab.reload()
  expect totals(tab) == ["120 of 350 ML", "20 of 120 min", "6 ships still to plan."]
  tab.click("Last rains")
  expect ships_in(tab, "narrow") == ["Marigold", "Osprey"]
}

test "a day that's passed gets a tick, and leads to the next" {
  tab = two_going_up()
  expect tab.count(css(".passed")) == 0
  finish_first_day(tab)
  tab.click("Next day: Small craft")
  expect tab.count(css(".passed")) == 1 and arrivals(tab)[0] == "Pipit"
  expect tab.is_disabled("Undo")
}

test "clearing the plan is undone and redone, by the buttons or the keys" {
  tab = two_going_up()
  uses_keys = each(true, false)
  tab.click("Clear")
  expect arrivals(tab).size == 6 and tab.is_disabled("Clear")
  if uses_keys { tab.press("ctrl+z") } else { tab.click("Undo") }
  expect ships_in(tab, "narrow") == ["Marigold", "Osprey"] and tab.is_disabled("Undo")
  if uses_keys { tab.press("ctrl+shift+z") } else { tab.click("Redo") }
  expect arrivals(tab).size == 6
}

const first_day_passed: List<Text> = [
  "440 of 500 ML",
  "70 of 90 min",
  "Every ship is through, within both limits.",
]

test "a cleared plan comes back by Undo after a look at another day" {
  tab = two_going_up()
  finish_first_day(tab)
  tab.click("Clear")
  go_to(tab, "Small craft")
  expect tab.is_disabled("Undo")
  go_to(tab, "Last rains")
  expect tab.is_enabled("Undo")
  tab.click("Undo")
  expect totals(tab) == first_day_passed
}

test "a plan that Use plan replaced comes back by Undo after a look at another day" {
  tab = two_going_up()
  show_best_plans(tab)
  tab.click("Use plan 2: 640 ML, 25 min")
  for title in ["Giants", "Last rains"] { go_to(tab, title) }
  tab.press("ctrl+z")
  expect ships_in(tab, "narrow") == ["Marigold", "Osprey"] and arrivals(tab).size == 4
}

test "two days are undone and redone in turn, and neither changes the other" {
  tab = two_going_up()
  finish_first_day(tab)
  tab.click("Clear")
  go_to(tab, "Small craft")
  put(tab, "Pipit", "last in the narrow lane")
  go_to(tab, "Last rains")
  tab.click("Undo")
  expect totals(tab) == first_day_passed
  go_to(tab, "Small craft")
  expect ships_in(tab, "narrow") == ["Pipit"]
  tab.click("Undo")
  expect ships_in(tab, "narrow").is_empty() and arrivals(tab)[0] == "Pipit"
  go_to(tab, "Last rains")
  expect totals(tab) == first_day_passed
  tab.click("Redo")
  expect arrivals(tab).size == 6
  go_to(tab, "Small craft")
  tab.click("Redo")
  expect ships_in(tab, "narrow") == ["Pipit"]
}

test "a removed ship comes back to its day and its passage, after work on another day" {
  tab = alder_and_birch(200)
  for button in ["Ships and limits", "Remove Birch", "Done", "Giants"] { tab.click(button) }
  put(tab, "Plover", "last in the narrow lane")
  go_to(tab, "Your own day")
  tab.click("Undo")
  expect ships_in(tab, "narrow") == ["Alder", "Birch"]
  expect totals(tab)[..2] == ["120 of 0 ML", "50 of 0 min"]
  go_to(tab, "Giants")
  expect ships_in(tab, "narrow") == ["Plover"]
}

test "putting a ship where it was leaves nothing to undo" {
  tab = two_going_up()
  put(tab, "Osprey", "last in the narrow lane")
  expect tab.is_disabled("Undo") and tab.count(css(".spot")) == 0
}

test "a ship in hand isn't carried into another day" {
  tab = two_going_up()
  tab.click("Clear")
  tab.click(ship("Wren"))
  tab.click("Giants")
  expect tab.count(css(".spot")) == 0
}

test "two tabs work on different days, and neither undoes the other's work" {
  (first, second) = (two_going_up(), open_tab("/"))
  put(first, "Atlas", "last in the wide lane")
  second.click("Giants")
  put(second, "Plover", "last in the narrow lane")
  expect first.is_enabled("Undo") and ships_in(first, "wide") == ["Atlas"]
  first.click("Undo")
  put(first, "Wren", "last in the wide lane")
  expect ships_in(second, "narrow") == ["Plover"]
}

test "Undo doesn't erase what another tab did to a day while it wasn't showing here" {
  (first, second) = (two_going_up(), open_tab("/"))
  first.click("Clear")
  go_to(first, "Giants")
  put(second, "Atlas", "last in the wide lane")
  go_to(first, "Last rains")
  expect first.is_disabled("Undo") and ships_in(first, "wide") == ["Atlas"]
}

test "saved text that can't be read gives a first visit" {
  tab = open_blank_tab()
  tab.store(:local, "desk", "[oops")
  tab.visit("/")
  expect ships_in(tab, "narrow") == ["Marigold", "Osprey"]
}

// This is how the page's first version saved a day of one's own.
const saved_own_day = """
  \{"plans":\{"own_day":\{"narrow":[[1]],"wide":[[2]]}},"own_day":\{"ships":[
  \{"id":1,"name":"Owl","kind":"bulk","length":50,"beam":9,"from":"lake","arrives":0},
  \{"id":2,"name":"Whale","kind":"tanker","length":380,"beam":46,"from":"sea","arrives":1439}],
  "opening":\{"narrow":"sea","wide":"lake"},"budget":\{"water":320,"waiting":15}}}
  """

test "a day that an earlier version saved is still read" {
  expect totals(open_own_day(saved_own_day))
    == ["320 of 320 ML", "15 of 15 min", "Every ship is through, within both limits."]
}

test "a saved ship that's too short, too large or named twice goes, with its passage" {
  (good, bad) = each((":380,", ":49,"), (":380,", ":381,"), (":46,", ":47,"), ("Whale", "OWL"))
  tab = open_own_day(saved_own_day.replace(good, bad))
  expect ships_in(tab, "narrow") == ["Owl"] and totals(tab)[0] == "120 of 320 ML"
  expect ships_in(tab, "wide").is_empty() and arrivals(tab).is_empty()
}

// The same day of one's own, and a plan for Giants.
const saved_days = saved_own_day.replace(`"plans":{`, `"plans":{"giants":{"narrow":[[3]]},`)

test "one saved ship that can't be read doesn't cost another day its plan" {
  tab = open_own_day(saved_days.replace("tanker", "tug"))
  tab.click("Giants")
  expect ships_in(tab, "narrow") == ["Fennel"]
}

// Each value in `saved_days`, and the planned ships that can't do without it.
const saved_values: List<(Text, List<Text>)> = [
  (":[[3]]", ["Fennel"]), (":[[1]]", ["Owl", "Whale"]), (":[[2]]", ["Owl", "Whale"]),
  (`"id":1`, ["Owl"]), (`:"Owl"`, ["Owl"]), (`:"bulk"`, ["Owl"]), (":50", ["Owl"]),
  (":9", ["Owl"]), (`"from":"lake"`, ["Owl"]), (":0", ["Owl"]),
  (":2", ["Whale"]), (`:"Whale"`, ["Whale"]), (`:"tanker"`, ["Whale"]), (":380", ["Whale"]),
  (":46", ["Whale"]), (`"from":"sea"`, ["Whale"]), (":1439", ["Whale"]),
  (`"narrow":"sea"`, []), (`"wide":"lake"`, []), (":320", []), (":15", []),
]

fn with_damage(member: Str, damage: Str) -> Text {
  saved_days.replace(member, "{member.cut(':').0}:{damage}")
}

fn names_planned(saved: Saved?) -> List<Text> {
  found = saved else return []
  own = found.own_day?.restore() else Lesson.own_day.day()
  var names = List<Text>()
  for (name, its_day) in [("giants", Lesson.giants.day()), ("own_day", own)] {
    its_plan = found.plans.get(name)?.plan_for(its_day.ships) else continue
    for lane in Lane.all {
      names += its_plan.passages(lane).flat_map(it => it.ships.map(ship => ship.name))
    }
  }

  names
}

test "damage to any saved value costs just what needs it, and the rest is saved whole" {
  (member, lost) = saved_values[each(0..saved_values.size)]
  saved = read_saved(with_damage(member, each("true", "1.5")))
  planned: List<Text> = ["Fennel", "Owl", "Whale"]
  expect names_planned(saved) == planned.filter(name => not lost.has(name))
  expect json.try_decode<Saved>(json.encode(saved))
    == saved.map(it => Saved { ..it, is_salvaged: false })
}

fn planned_ships(tab: BrowserTab) -> List<Text> {
  tab.click("Giants")
  giants = ships_in(tab, "narrow")
  go_to(tab, "Your own day")
  giants + ships_in(tab, "narrow") + ships_in(tab, "wide")
}

test "what can be read of another tab's damaged save is kept, and so is a copy of its text" {
  tab = two_going_up()
  put(tab, "Atlas", "last in the wide lane")
  tab.store(:local, "desk", with_damage(":380", "1000"))
  expect tab.is_disabled("Undo")
  expect planned_ships(tab) == ["Fennel", "Owl"]
  tab.store(:local, "desk", with_damage(":50", "0"))
  expect planned_ships(tab) == ["Fennel", "Whale"]
  tab.click("Clear")
  tab.reload()
  expect planned_ships(tab) == ["Fennel"] and arrivals(tab) == ["Whale"]
  expect tab.stored(:local, "desk.replaced") == with_damage(":50", "0")
}

test "a day isn't called complete without naming the saved ship that it left out" {
  tab = open_own_day(with_damage(":380", "381"))
  expect tab.texts(role(:alert))
    == ["Left out of this day, for a size or a name that it can't have: Whale."]
}

test "the page speaks up just when something that was saved isn't showing" {
  set_time_limit(120s)
  tab = open_own_day(saved_days)
  rule_breakers = [
    (":50", "49"),
    (":46", "47"),
    (`:"Owl"`, `""`),
    (`:"Whale"`, `"OWL"`),
    (":2", "1"),
  ]
  damaged = saved_values.map(it => with_damage(it.0, "true"))
    + rule_breakers.map(it => with_damage(it.0, it.1))
    + ["[oops", "null"]
  for text in damaged {
    tab.store(:local, "desk", text)
    tab.reload()
    expect tab.count(role(:alert)) == 1
    tab.store(:local, "desk", saved_days)
    expect tab.count(role(:alert)) == 0
  }
}

type Step =
  | open_another
  | plan_a_ship
  | clear
  | set_a_limit
  | add_a_ship
  | make_up_a_day
  | undo
  | redo

fn take_step(tab: BrowserTab, step: Step, number: Int) {
  match step {
    :plan_a_ship if arrivals(tab).first() is some(name) => put(tab, name, "last in the wide lane")
    :clear if tab.is_enabled("Clear") => tab.click("Clear")
    :set_a_limit | :add_a_ship if tab.is_visible("Ships and limits") => {
      tab.click("Ships and limits")
      if step == :add_a_ship {
        add_ship(tab, "{number}")
      } else {
        tab.type("Waiting limit (min)", "{number}")
      }

      tab.click("Done")
    }
    :make_up_a_day if tab.is_visible("Make up a day") => {
      tab.click("Make up a day")
      wait(1s)
      if tab.is_visible("Replace it") { tab.click("Replace it") }
    }
    :undo => tab.press("ctrl+z")
    :redo => tab.press("ctrl+shift+z")
    else => {}
  }
}

// Each board that a day has shown, oldest first, and which of them it should show now.
data Versions { boards: List<List<Text>>, at: Int = 0 }

// Each run opens a browser, so there are just a few, from seeds.
test "in any order of work, each day steps through its own versions and no other's" {
  set_time_limit(120s)
  var dice = random.new(each(0..4))
  tab = two_going_up()
  titles = ["Last rains", "Small craft", "Your own day"]
  var days = List<Versions>()
  for title in titles {
    go_to(tab, title)
    days.push(Versions { boards: [board(tab)] })
  }

  var showing = 2
  for number in 0..50 {
    step = if dice.chance(0.5) {
      [Step.open_another, :undo, :redo][dice.below(3)]
    } else {
      Step.all[dice.below(Step.all.size)]
    }

    if step == :open_another {
      showing = (showing + 1 + dice.below(2)) % 3
      go_to(tab, titles[showing])
    }

    take_step(tab, step, number)
    edit versions = days[showing]
    match step {
      :open_another => {}
      :undo => versions.at = max(0, versions.at - 1)
      :redo => versions.at = min(versions.boards.size - 1, versions.at + 1)
      else => if board(tab) != versions.boards[versions.at] {
        versions.at += 1
        versions.boards.truncate(versions.at)
        versions.boards.push(board(tab))
      }
    }

    expect board(tab) == versions.boards[versions.at]
    expect tab.is_enabled("Undo") == (versions.at > 0)
    expect tab.is_enabled("Redo") == (versions.at < versions.boards.size - 1)
  }

  for at, versions in days {
    go_to(tab, titles[at])
    expect board(tab) == versions.boards[versions.at]
  }
}
