import test_tabs { css }
import ../steps { finish_first_day, two_going_up }

with test_tabs

test "the log has each planned ship's times" {
  tab = two_going_up()
  finish_first_day(tab)
  expect tab.texts(css("#log tbody tr")) == [
    "Marigold narrow 06:00 06:00 0 min",
    "Osprey narrow 06:30 07:15 45 min",
    "Calypso narrow 06:40 06:40 0 min",
    "Atlas wide 07:00 07:00 0 min",
    "Wren narrow 07:30 07:50 20 min",
    "Juniper narrow 07:45 07:50 5 min",
  ]
  tab.click("Clear")
  expect tab.is_visible("No ship has a passage yet.")
}
