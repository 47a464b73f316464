import ./helpers { Wish, down, keepers_intake, keepers_totals, plan_from, plan_of, up }

const both_low = Opening { narrow: :sea, wide: :sea }

test "a fill costs nothing until the chamber drains" {
  expect Schedule(plan_of([[up(1)]]), both_low).cost() == Cost { water: 0, waiting: 0 }
}

test "a drain costs the same with two ships, one or none" {
  expect Schedule(plan_of([[down(1), down(2)]]), both_low).cost().water == 120
  expect Schedule(plan_of([[down(1)]]), both_low).cost().water == 120
  expect Schedule(plan_of([[up(1)], [up(2)]]), both_low).cost().water == 120
}

test "both lanes are added up, each from its own opening level" {
  plan = plan_of([[up(1)], [down(2)]], wide: [[up(3)], [up(4)]])
  schedule = Schedule(plan, Opening { narrow: :sea, wide: :lake })
  expect schedule.cost() == Cost { water: 120 + 200 + 200, waiting: 35 + 60 }
  expect schedule.wasted_water() == 400
}

test "the totals match a lock keeper's" (wishes: List<Wish>, opening: Opening) {
  plan = plan_from(wishes)
  schedule = Schedule(plan, opening)
  expect schedule.cost() == keepers_totals(plan, opening)
  expect schedule.cost().water + schedule.water_left() == keepers_intake(plan, opening)
}
