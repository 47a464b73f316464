import test_tabs { css }
import ../rules/canal { Meters }
import ../rules/helpers { plan_of, up }
import ../rules/schedule { Opening }
import ../steps { open_plan, put, two_going_up }

with test_tabs

test "each lane gives its size, its water and its opening level" {
  expect two_going_up().texts(css(".lane .column-head p")) == [
    "300 × 40 m · 120 ML a drain · opens at sea level",
    "400 × 50 m · 200 ML a drain · opens at lake level",
  ]
}

test "a ship is drawn to its chamber's scale" {
  tab = two_going_up()
  put(tab, "Calypso", "last in the wide lane")
  expect tab.attribute(css("#ship-0"), "style") == "width: 80%;"
  expect tab.attribute(css("#ship-2"), "style") == "width: 55%;"
}

const both_low = Opening { narrow: :sea, wide: :sea }

test "a short ship's wait of 120 minutes isn't cut down to 12" {
  tab = open_plan(
    plan_of([], wide: [[up(1, length: 60, arrives: 0), up(2, arrives: 120)]]),
    both_low,
  )
  expect tab.texts(css("#ship-1 small")) == ["waits 120 min"]
  expect not tab.overflows_horizontally(css("#ship-1 small"))
}

test "no figure in a lane is cut off, whatever the ship, the wait or the window" {
  set_time_limit(120s)
  lengths: List<Meters> = [50, 60, 75, 90, 110]
  ships = List.filled_by(5, id => up(id, length: lengths[id], arrives: 0))
  late = up(5, arrives: each(5, 120, 1439))
  tab = open_plan(plan_of([], wide: [[late], ships[..3], ships[3..]]), both_low)
  for width in [360, 720, 1160, 1280] {
    tab.resize(width, 800)
    expect not tab.overflows_horizontally(css(".lane :is(small, .lockage)"))
  }
}
