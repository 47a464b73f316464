import ./helpers { Wish, down, plan_from, plan_of, ships_from, up }

const both_low = Opening { narrow: :sea, wide: :sea }
const both_high = Opening { narrow: :lake, wide: :lake }

test "there's nothing to suggest for an empty plan, or one that can't use less" {
  expect for_plan(Plan(), both_low).is_empty()
  expect for_plan(plan_of([[up(1)], [down(2)]]), both_low).is_empty()
}

test "two short ships are paired, and that's suggested once" {
  found = for_plan(plan_of([[down(1)], [down(2)]]), both_high)
  expect found.map(it => it.plan.ids(:narrow)) == [[[2, 1]]]
  expect found[0].change == Cost { water: -120, waiting: -50 }
}

test "a ship going down takes the place of an empty drain" {
  (first, second, third) = (up(1, length: 300), up(2, length: 300), down(3, length: 300))
  found = for_plan(plan_of([], wide: [[first], [second], [third]]), both_low)
  expect found[0].plan.ids(:wide)[1] == [3]
  expect found[0].change == Cost { water: -200, waiting: -40 }
}

test "a pair moves together to the lane that spills less" {
  found = for_plan(plan_of([], wide: [[down(1), down(2)]]), both_high)
  expect found.map(it => (it.ships.size, it.spot.lane, it.change.water)) == [(2, :narrow, -80)]
}

test "no move of a ship or a whole passage saves more than the first suggestion" (
  wishes: List<Wish>,
  opening: Opening,
) {
  expect_best_move_first(plan_from(wishes[..min(wishes.size, 20)]), opening)
}

test "the best move comes first on a full day too" (wishes: [Wish; 20], opening: Opening) {
  expect_best_move_first(plan_from(wishes), opening)
}

fn expect_best_move_first(plan: Plan, opening: Opening) {
  least = Schedule(for_plan(plan, opening).first()?.plan else plan, opening).cost().water
  for passage in plan.passages(:narrow) + plan.passages(:wide) {
    for ships in passage.ships.map(ship => List.filled(1, ship)) + [passage.ships] {
      for spot in plan.spots(:narrow) + plan.spots(:wide) {
        var moved = copy plan
        moved.place(ships, spot) catch _ { continue }
        expect Schedule(moved, opening).cost().water >= least
      }
    }
  }
}

test "a free ride takes no more water" (wishes: List<Wish>, opening: Opening) {
  plan = plan_from(wishes[..min(wishes.size, 20)])
  ride = free_ride(plan, opening, [up(-1), down(-2)])
  expect (ride is none) == (Schedule(plan, opening).wasted_water() == 0)
  if ride is some(found) {
    expect found.change.water == 0 and found.ships == [down(-2)]
    expect found.more_left == 0
  }
}
