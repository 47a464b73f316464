import test_tabs { css }
import ./steps { arrivals, finish_first_day, put, ship, ships_in, totals, two_going_up }

with test_tabs

test "each day keeps its own plan, through a reload" {
  tab = two_going_up()
  tab.click("Small craft")
  expect totals(tab) == ["0 of 350 ML", "0 of 120 min", "8 ships still to plan."]
  put(tab, "Pipit", "last in the narrow lane")
  put(tab, "Coral", "with Pipit in the narrow lane")
  tab.reload()
  expect totals(tab) == ["120 of 350 ML", "20 of 120 min", "6 ships still to plan."]
  tab.click("Last rains")
  expect ships_in(tab, "narrow") == ["Marigold", "Osprey"]
}

test "a day that's passed gets a tick, and leads to the next" {
  tab = two_going_up()
  expect tab.count(css(".passed")) == 0
  finish_first_day(tab)
  tab.click("Next day: Small craft")
  expect tab.count(css(".passed")) == 1 and arrivals(tab)[0] == "Pipit"
  expect tab.is_disabled("Undo")
}

test "a ship in hand isn't carried into another day" {
  tab = two_going_up()
  tab.click("Clear")
  tab.click(ship("Wren"))
  tab.click("Giants")
  expect tab.count(css(".spot")) == 0
}
