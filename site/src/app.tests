import test_tabs { css, open_tab }
import ./rules/season_helpers { passing_season }
import ./steps { finish_first_day, open_season, totals, two_going_up }

with test_tabs

test "the first day can be finished on a phone or a tablet, with nothing off the side" {
  tab = two_going_up()
  tab.resize(each(360, 820), 800)
  finish_first_day(tab)
  expect totals(tab)[2] == "Every ship is through, within both limits."
  expect not tab.overflows_horizontally(css("html"))
}

test "random use never makes the page panic" {
  set_time_limit(120s)
  open_tab("/").run_random_steps(80)
}

test "random use of the season never makes the page panic" {
  set_time_limit(120s)
  open_season(passing_season()).run_random_steps(40)
}

test "the help gives each lane's figures" {
  tab = open_tab("/")
  tab.click("How it works")
  expect tab.is_visible("The wide lane fills or drains in 20 min, and a drain spends 200 ML.")
  expect tab.is_visible("Each chamber opens where the day before's plan leaves it.")
  expect tab.has_text(css("dialog"), "at 06:00, and waits from then. The season has 3 holds.")
  expect tab.has_text(css("dialog"), "open Ships and limits and press Change beside a ship.")
  expect tab.has_text(css("dialog"), "A passage that's dropped on another doesn't join it")
  tab.click("Close")
  expect tab.count(css("dialog")) == 0
}
