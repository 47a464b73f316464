import ./helpers { Wish, down, plan_from, plan_of, up }
import ./passage { Passage }

const both_low = Opening { narrow: :sea, wide: :sea }

test "a fill costs nothing until the chamber drains" {
  expect Schedule(plan_of([[up(1)]]), both_low).cost() == Cost { water: 0, waiting: 0 }
}

test "a drain costs the same with two ships, one or none" {
  expect Schedule(plan_of([[down(1), down(2)]]), both_low).cost().water == 120
  expect Schedule(plan_of([[down(1)]]), both_low).cost().water == 120
  expect Schedule(plan_of([[up(1)], [up(2)]]), both_low).cost().water == 120
}

test "both lanes are added up, each from its own opening level" {
  plan = plan_of([[up(1)], [down(2)]], wide: [[up(3)], [up(4)]])
  schedule = Schedule(plan, Opening { narrow: :sea, wide: :lake })
  expect schedule.cost() == Cost { water: 120 + 200 + 200, waiting: 35 + 60 }
  expect schedule.wasted_water() == 400
}

// A lock keeper who goes through the day by the minute, and measures what leaves the chamber.
fn keep_lock(lane: Lane, opening: Level, passages: [Passage]) -> Cost {
  (area, turn) = if lane == :narrow { (300 * 40, 15) } else { (400 * 50, 20) }
  var height = if opening == :lake { 10 } else { 0 }
  var now = 0, cubic_meters = 0, waiting = 0
  for passage in passages {
    outside = if passage.ships[0].from == :lake { 10 } else { 0 }
    if height != outside { now += turn }
    while passage.ships.any(ship => ship.arrives > now) { now += 1 }
    for ship in passage.ships { waiting += now - ship.arrives }

    for next_height in [outside, 10 - outside] {
      cubic_meters += area * max(0, height - next_height)
      height = next_height
    }

    now += 10 + turn + 10
  }

  Cost { water: cubic_meters / 1000, waiting }
}

test "the totals match a lock keeper's" (wishes: List<Wish>, opening: Opening) {
  plan = plan_from(wishes)
  narrow = keep_lock(:narrow, opening.narrow, plan.passages(:narrow))
  wide = keep_lock(:wide, opening.wide, plan.passages(:wide))
  expect Schedule(plan, opening).cost()
    == Cost { water: narrow.water + wide.water, waiting: narrow.waiting + wide.waiting }
}
