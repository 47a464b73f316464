import test_tabs { BrowserTab, css }
import ../rules/canal { Lane, Level }
import ../rules/helpers { keepers_intake, keepers_totals, plan_from_seed }
import ../rules/schedule { Opening }
import ../steps {
  finish_first_day, left_in_chambers, open_plan, put, ships_in, totals, two_going_up,
}

with test_tabs

test "the totals and the gauge count loaded and empty drains alike" {
  tab = two_going_up()
  put(tab, "Atlas", "last in the wide lane")
  expect totals(tab) == ["320 of 500 ML", "20 of 90 min", "3 ships still to plan."]
  expect tab.is_visible("120 ML of it carries no ship")
  expect tab.attribute(css("#water .used"), "width") == "320"
  expect tab.attribute(css("#water .wasted"), "x") == "200"
  expect tab.attribute(css("#waiting .used"), "width") == "20"

  // The bars run to 625 ML and 112 minutes, and the marks are at 500 and 90.
  expect tab.attribute(css("#water .track"), "width") == "625"
  expect tab.attribute(css("#water line"), "x1") == "80.00%"
  expect tab.attribute(css("#waiting .track"), "width") == "112"
  expect tab.attribute(css("#waiting line"), "x1") == "80.36%"
}

test "a finished plan is judged on its water, and then on its waiting" {
  tab = two_going_up()
  finish_first_day(tab)
  expect totals(tab)
    == ["440 of 500 ML", "70 of 90 min", "Every ship is through, within both limits."]
  put(tab, "Osprey", "before Marigold in the narrow lane")
  expect totals(tab) == ["560 of 500 ML", "290 of 90 min", "60 ML over the allowance."]
  put(tab, "Calypso", "before Marigold in the narrow lane")
  expect totals(tab) == [
    "440 of 500 ML",
    "200 of 90 min",
    "Within the allowance, but the ships wait 110 min too long.",
  ]
}

test "the totals show any water that's left in the chambers, even in a lane with no passage" {
  tab = two_going_up()
  expect left_in_chambers(tab) == ["320 ML left in the chambers, not counted until it drains"]
  finish_first_day(tab)
  expect left_in_chambers(tab).is_empty()
  tab.click("Clear")
  expect totals(tab)[0] == "0 of 500 ML"
  expect left_in_chambers(tab) == ["200 ML left in the chambers, not counted until it drains"]
}

// Adds up figures such as "1,200 ML" and "waits 5 min".
fn sum_shown(tab: BrowserTab, selector: Str) -> Int {
  tab.texts(css(selector)).sum(text => {
    text.replace(",", "").split(' ').list().filter_map(word => word.to_int()).sum()
  })
}

// Each run opens a browser, so there are just a few, from seeds.
test "on a full day, the lanes, the log and the totals all agree with a lock keeper" {
  set_time_limit(120s)
  seed = each(0..8)
  opening = Opening { narrow: Level.all[seed % 2], wide: Level.all[seed / 2 % 2] }
  plan = plan_from_seed(seed, 20)
  kept = keepers_totals(plan, opening)
  tab = open_plan(plan, opening)
  for figures in ["#water b", ".lane .spent"] { expect sum_shown(tab, figures) == kept.water }
  expect sum_shown(tab, "#water b, #totals .standing") == keepers_intake(plan, opening)
  for figures in ["#waiting b", ".aboard small", "#log tbody td:last-child"] {
    expect sum_shown(tab, figures) == kept.waiting
  }

  for (lane, level) in [(Lane.narrow, opening.narrow), (Lane.wide, opening.wide)] {
    expect ships_in(tab, lane.name)
      == plan.passages(lane).flat_map(it => it.ships.map(ship => ship.name))

    var is_full = level == :lake
    for heading in tab.texts(css("#lane-{lane.name} .lockage > strong")) {
      expect is_full == (heading is "Down to the sea" | "Empty drain")
      is_full = not is_full
    }
  }
}
