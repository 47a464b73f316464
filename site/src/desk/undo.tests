// Undo and Redo within one tab. What another tab does to them is in two_tabs.tests.
import random
import test_tabs { BrowserTab, css, wait }
import ../rules/season { Season }
import ../rules/season_helpers { passing_season }
import ../steps {
  add_ship, alder_and_birch, arrivals, board, finish_first_day, go_to, go_to_day, hold_over,
  open_season, put, ships_in, show_best_plans, totals, two_going_up, whereabouts,
}

with test_tabs

test "clearing the plan is undone and redone, by the buttons or the keys" {
  tab = two_going_up()
  uses_keys = each(true, false)
  tab.click("Clear")
  expect arrivals(tab).size == 6 and tab.is_disabled("Clear")
  if uses_keys { tab.press("ctrl+z") } else { tab.click("Undo") }
  expect ships_in(tab, "narrow") == ["Marigold", "Osprey"] and tab.is_disabled("Undo")
  if uses_keys { tab.press("ctrl+shift+z") } else { tab.click("Redo") }
  expect arrivals(tab).size == 6
}

const first_day_passed: List<Text> = [
  "440 of 500 ML",
  "70 of 90 min",
  "Every ship is through, within both limits.",
]

test "a cleared plan comes back by Undo after a look at another day" {
  tab = two_going_up()
  finish_first_day(tab)
  tab.click("Clear")
  go_to(tab, "Small craft")
  expect tab.is_disabled("Undo")
  go_to(tab, "Last rains")
  expect tab.is_enabled("Undo")
  tab.click("Undo")
  expect totals(tab) == first_day_passed
}

test "a plan that Use plan replaced comes back by Undo after a look at another day" {
  tab = two_going_up()
  show_best_plans(tab)
  tab.click("Use plan 2: 640 ML, 25 min")
  for title in ["Giants", "Last rains"] { go_to(tab, title) }
  tab.press("ctrl+z")
  expect ships_in(tab, "narrow") == ["Marigold", "Osprey"] and arrivals(tab).size == 4
}

test "two days are undone and redone in turn, and neither changes the other" {
  tab = two_going_up()
  finish_first_day(tab)
  tab.click("Clear")
  go_to(tab, "Small craft")
  put(tab, "Pipit", "last in the narrow lane")
  go_to(tab, "Last rains")
  tab.click("Undo")
  expect totals(tab) == first_day_passed
  go_to(tab, "Small craft")
  expect ships_in(tab, "narrow") == ["Pipit"]
  tab.click("Undo")
  expect ships_in(tab, "narrow").is_empty() and arrivals(tab)[0] == "Pipit"
  go_to(tab, "Last rains")
  expect totals(tab) == first_day_passed
  tab.click("Redo")
  expect arrivals(tab).size == 6
  go_to(tab, "Small craft")
  tab.click("Redo")
  expect ships_in(tab, "narrow") == ["Pipit"]
}

test "a removed ship comes back to its day and its passage, after work on another day" {
  tab = alder_and_birch(200)
  for button in ["Ships and limits", "Remove Birch", "Done", "Giants"] { tab.click(button) }
  put(tab, "Plover", "last in the narrow lane")
  go_to(tab, "Your own day")
  tab.click("Undo")
  expect ships_in(tab, "narrow") == ["Alder", "Birch"]
  expect totals(tab)[..2] == ["120 of 0 ML", "50 of 0 min"]
  go_to(tab, "Giants")
  expect ships_in(tab, "narrow") == ["Plover"]
}

test "putting a ship where it was leaves nothing to undo" {
  tab = two_going_up()
  put(tab, "Osprey", "last in the narrow lane")
  expect tab.is_disabled("Undo") and tab.count(css(".spot")) == 0
}

test "the season's Undo and a practice day's leave each other alone" {
  set_time_limit(120s)
  tab = open_season(Season())
  put(tab, "Atlas", "last in the wide lane")
  go_to(tab, "Giants")
  expect tab.is_disabled("Undo")
  put(tab, "Plover", "last in the narrow lane")
  go_to(tab, "The season")
  tab.click("Undo")
  expect arrivals(tab).has("Atlas") and tab.is_disabled("Undo")
  go_to(tab, "Giants")
  expect ships_in(tab, "narrow") == ["Plover"] and tab.is_disabled("Redo")
  tab.click("Undo")
  go_to(tab, "The season")
  tab.click("Redo")
  expect ships_in(tab, "wide") == ["Atlas"]
}

type Step =
  | open_another
  | plan_a_ship
  | clear
  | set_a_limit
  | add_a_ship
  | make_up_a_day
  | undo
  | redo

fn take_step(tab: BrowserTab, step: Step, number: Int) {
  match step {
    :plan_a_ship if arrivals(tab).first() is some(name) => put(tab, name, "last in the wide lane")
    :clear if tab.is_enabled("Clear") => tab.click("Clear")
    :set_a_limit | :add_a_ship if tab.is_visible("Ships and limits") => {
      tab.click("Ships and limits")
      if step == :add_a_ship {
        add_ship(tab, "{number}")
      } else {
        tab.type("Waiting limit (min)", "{number}")
      }

      tab.click("Done")
    }
    :make_up_a_day if tab.is_visible("Make up a day") => {
      tab.click("Make up a day")
      wait(1s)
      if tab.is_visible("Replace it") { tab.click("Replace it") }
    }
    :undo => tab.press("ctrl+z")
    :redo => tab.press("ctrl+shift+z")
    else => {}
  }
}

// Each board that a day has shown, oldest first, and which of them it should show now.
data Versions { boards: List<List<Text>>, at: Int = 0 }

// Each run opens a browser, so there are just a few, from seeds.
test "in any order of work, each day steps through its own versions and no other's" {
  set_time_limit(120s)
  var dice = random.new(each(0..4))
  tab = two_going_up()
  titles = ["Last rains", "Small craft", "Your own day"]
  var days = List<Versions>()
  for title in titles {
    go_to(tab, title)
    days.push(Versions { boards: [board(tab)] })
  }

  var showing = 2
  for number in 0..50 {
    step = if dice.chance(0.5) {
      [Step.open_another, :undo, :redo][dice.below(3)]
    } else {
      Step.all[dice.below(Step.all.size)]
    }

    if step == :open_another {
      showing = (showing + 1 + dice.below(2)) % 3
      go_to(tab, titles[showing])
    }

    take_step(tab, step, number)
    edit versions = days[showing]
    match step {
      :open_another => {}
      :undo => versions.at = max(0, versions.at - 1)
      :redo => versions.at = min(versions.boards.size - 1, versions.at + 1)
      else => if board(tab) != versions.boards[versions.at] {
        versions.at += 1
        versions.boards.truncate(versions.at)
        versions.boards.push(board(tab))
      }
    }

    expect board(tab) == versions.boards[versions.at]
    expect tab.is_enabled("Undo") == (versions.at > 0)
    expect tab.is_enabled("Redo") == (versions.at < versions.boards.size - 1)
  }

  for at, versions in days {
    go_to(tab, titles[at])
    expect board(tab) == versions.boards[versions.at]
  }
}

// The season as a step left it, and the day that was open for that step.
data SeasonVersion { saved: Text?, day: Text }

// Each run opens a browser, so there are just a few, from seeds.
test "in any order of work, Undo and Redo step through the season's versions, each on its day" {
  set_time_limit(120s)
  var dice = random.new(each(0..3))
  tab = open_season(passing_season())
  var versions: List<SeasonVersion> = [
    SeasonVersion { saved: tab.stored(:local, "season"), day: "" },
  ]
  var at = 0
  for _ in 0..30 {
    go_to_day(tab, 1 + dice.below(5))
    var showing = whereabouts(tab)
    names = tab.texts(css(".ship strong"))
    name = names[dice.below(names.size)]
    deed = dice.below(8)
    match deed {
      0 | 1 => {
        tab.press("ctrl+z")
        if at > 0 { (showing, at) = (versions[at].day, at - 1) }
      }
      2 | 3 => {
        tab.press("ctrl+shift+z")
        if at + 1 < versions.size { (showing, at) = (versions[at + 1].day, at + 1) }
      }
      4 => put(tab, name, "last in the wide lane")
      5 if tab.is_enabled("Clear") => tab.click("Clear")
      6 if tab.texts(css("#held-ships b")).first() is some(held) => tab.click("Bring back {held}")
      else => {
        hold_over(tab, name)
        tab.press("escape")
      }
    }

    saved = tab.stored(:local, "season")
    if deed >= 4 and saved != versions[at].saved {
      at += 1
      versions.truncate(at)
      versions.push(SeasonVersion { saved, day: showing })
    }

    expect saved == versions[at].saved and whereabouts(tab) == showing
    expect tab.is_enabled("Undo") == (at > 0) and tab.is_enabled("Redo") == (at + 1 < versions.size)
  }

  expect tab.stored(:local, "desk") is none
}
