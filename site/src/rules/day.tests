import ./helpers { down, plan_of, up }

fn day_with(water: Int, waiting: Int) -> Day {
  Day {
    ships: [down(2, arrives: 370), up(1)],
    opening: Opening { narrow: :sea, wide: :sea },
    budget: Cost { water, waiting },
  }
}

test "a plan may use all of the budget, and no more" {
  plan = plan_of([[up(1)], [down(2, arrives: 370)]])
  expect day_with(120, 25).judge(plan) == :met
  expect day_with(119, 25).judge(plan) == :too_much_water(1)
  expect day_with(120, 24).judge(plan) == :too_much_waiting(1)
}

test "leaving ships out doesn't meet the targets" {
  expect day_with(500, 500).judge(plan_of([[up(1)]])) == :unfinished(1)
  expect Day { ..day_with(500, 500), ships: [] }.judge(Plan()) == :no_ships
}

test "the ships still to plan are in order of arrival" {
  expect day_with(0, 0).unplanned(Plan()).map(ship => ship.id) == [1, 2]
  expect day_with(0, 0).unplanned(plan_of([[up(1)]])).map(ship => ship.id) == [2]
}
