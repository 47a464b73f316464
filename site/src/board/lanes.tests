import test_tabs { css }
import ../steps { put, two_going_up }

with test_tabs

test "each lane gives its size, its water and its opening level" {
  expect two_going_up().texts(css(".lane .column-head p")) == [
    "300 × 40 m · 120 ML a drain · opens at sea level",
    "400 × 50 m · 200 ML a drain · opens at lake level",
  ]
}

test "a ship is drawn to its chamber's scale" {
  tab = two_going_up()
  put(tab, "Calypso", "last in the wide lane")
  expect tab.attribute(css("#ship-0"), "style") == "width: 80%;"
  expect tab.attribute(css("#ship-2"), "style") == "width: 55%;"
}
