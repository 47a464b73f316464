import test_tabs { css }
import ../steps { finish_first_day, put, totals, two_going_up }

with test_tabs

test "the totals and the gauge count loaded and empty drains alike" {
  tab = two_going_up()
  put(tab, "Atlas", "last in the wide lane")
  expect totals(tab) == ["320 of 500 ML", "20 of 90 min", "3 ships still to plan."]
  expect tab.is_visible("120 ML of it carries no ship")
  expect tab.attribute(css("#water .used"), "width") == "320"
  expect tab.attribute(css("#water .wasted"), "x") == "200"
  expect tab.attribute(css("#water line"), "x1") == "500"
  expect tab.attribute(css("#waiting .used"), "width") == "20"
  expect tab.attribute(css("#waiting line"), "x1") == "90"
}

test "a finished plan is judged on its water, and then on its waiting" {
  tab = two_going_up()
  finish_first_day(tab)
  expect totals(tab)
    == ["440 of 500 ML", "70 of 90 min", "Every ship is through, within both limits."]
  put(tab, "Osprey", "before Marigold in the narrow lane")
  expect totals(tab) == ["560 of 500 ML", "290 of 90 min", "60 ML over the allowance."]
  put(tab, "Calypso", "before Marigold in the narrow lane")
  expect totals(tab) == [
    "440 of 500 ML",
    "200 of 90 min",
    "Within the allowance, but the ships wait 110 min too long.",
  ]
}
