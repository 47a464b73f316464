import test_tabs { css, wait }
import ../steps { totals, two_going_up }

with test_tabs

test "the best plans are charted, and each costs what its button says" {
  tab = two_going_up()
  tab.click("Show the best plans")
  wait(1s)

  // The axes run to 769 ML and 109 minutes.
  expect tab.attribute(css("#best-plans polyline"), "points") == "297,72 432,155"
  expect tab.attribute(css(".allowed"), "width") == "338"
    and tab.attribute(css(".allowed"), "y") == "35"
  expect tab.count(css(".own")) == 0

  tab.click("Use plan 2: 640 ML, 25 min")
  expect totals(tab) == ["640 of 500 ML", "25 of 90 min", "140 ML over the allowance."]
  expect tab.attribute(css(".own"), "cx") == "432" and tab.attribute(css(".own"), "cy") == "155"
}

test "one day's plans aren't offered on another" {
  tab = two_going_up()
  tab.click("Show the best plans")
  tab.click("Giants")
  wait(1s)
  expect tab.count(css(".choices button")) == 0 and tab.is_enabled("Show the best plans")
}
