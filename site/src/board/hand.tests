import test_tabs { css }
import ../steps { arrivals, lockages_in, put, ship, ships_in, two_going_up }

with test_tabs

test "the arrivals give each ship's time, size and way" {
  tab = two_going_up()
  expect arrivals(tab) == ["Calypso", "Atlas", "Wren", "Juniper"]
  expect tab.texts(css("#arrivals time")) == ["06:40", "07:00", "07:30", "07:45"]
  expect tab.texts(css("#arrivals small"))[..4]
    == ["220 × 28 m", "Down", "330 × 45 m, wide only", "Down"]
}

test "an empty drain is inserted, and goes when a ship takes its place" {
  tab = two_going_up()
  expect lockages_in(tab, "narrow")
    == "06:00 Up to the lake 06:35 Empty drain 120 ML 06:50 Up to the lake"
  put(tab, "Calypso", "before Osprey in the narrow lane")
  expect lockages_in(tab, "narrow")
    == "06:00 Up to the lake 06:40 Down to the sea 120 ML 07:15 Up to the lake"
  expect tab.texts(css(".aboard small")) == ["no wait", "no wait", "waits 45 min"]
}

test "pairing two ships does away with an empty fill and a drain" {
  tab = two_going_up()
  put(tab, "Wren", "last in the wide lane")
  put(tab, "Juniper", "last in the wide lane")
  expect lockages_in(tab, "wide")
    == "07:30 Down to the sea 200 ML 08:10 Empty fill 08:30 Down to the sea 200 ML"
  put(tab, "Juniper", "with Wren in the wide lane")
  expect lockages_in(tab, "wide") == "07:45 Down to the sea 200 ML"
  expect tab.texts(css("#lane-wide .room")) == ["110 m free"]
}

test "each spot says what it would cost, or why it's refused" {
  tab = two_going_up()
  tab.click(ship("Calypso"))
  expect tab.texts(css(".spot")) == [
    "New passage: +120 ML, +150 min", "Going the other way", "New passage: +0 ML, +25 min",
    "Going the other way", "New passage: +120 ML, +45 min", "New passage: +200 ML, +0 min",
  ]
}

test "a ship that's refused stays in hand and keeps its place" {
  tab = two_going_up()
  put(tab, "Osprey", "with Marigold in the narrow lane")
  expect tab.is_visible("Osprey can't go there. Too long by 160 m.")
  expect ships_in(tab, "narrow") == ["Marigold", "Osprey"]
  tab.click("Send Osprey back")
  expect ships_in(tab, "narrow") == ["Marigold"] and arrivals(tab)[0] == "Osprey"
  put(tab, "Atlas", "last in the narrow lane")
  expect tab.is_visible("Atlas can't go there. Too wide: the limit is 36 m.")
}

test "Escape, or a second click, lets go of a ship" {
  tab = two_going_up()
  tab.click(ship("Wren"))
  expect tab.count(css(".spot")) == 6
  if each(true, false) { tab.press("escape") } else { tab.click(ship("Wren")) }
  expect tab.count(css(".spot")) == 0
}

test "a ship is placed and sent back by the keys alone, and keeps the focus" {
  tab = two_going_up()
  tab.press_in(css("#ship-2"), "enter")
  expect tab.is_focused("Put Calypso before Marigold in the narrow lane")
  tab.press("enter")
  expect ships_in(tab, "narrow")[0] == "Calypso" and tab.is_focused(css("#ship-2"))
  tab.press("enter")
  tab.press_in("Send Calypso back", "enter")
  expect arrivals(tab)[0] == "Calypso" and tab.is_focused(css("#ship-2"))
}

test "Escape takes the focus back to the ship that was in hand" {
  tab = two_going_up()
  tab.press_in(css("#ship-4"), "enter")
  tab.press("escape")
  expect tab.is_focused(css("#ship-4"))
}

test "whichever key lets go of a ship, and wherever, the focus goes to that ship" {
  set_time_limit(120s)
  tab = two_going_up()
  osprey = css("#ship-1")
  tab.press_in(css("#ship-4"), "enter")
  tab.press_in("Put Wren last in the wide lane", "enter")
  tab.press_in("Clear", "enter")
  tab.press("ctrl+z")

  tab.press_in(osprey, "enter")
  place = each("Put Osprey last in the wide lane", "Send Osprey back")
  tab.press_in(place, each("enter", "escape", "ctrl+z", "ctrl+shift+z"))
  expect tab.count(css(".spot")) == 0 and tab.is_focused(osprey)
}

test "letting go of a ship leaves the focus alone if it has moved on" {
  tab = two_going_up()
  tab.press_in(css("#ship-4"), "enter")
  tab.press_in("Play", "escape")
  expect tab.count(css(".spot")) == 0 and tab.is_focused("Play")
}
