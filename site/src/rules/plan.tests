import ./helpers { down, plan_of, up }
import ./passage { Refusal }

test "a ship gets a passage of its own, or joins one" {
  var plan = plan_of([[up(1)]])
  plan.place([down(2)], Spot { lane: :narrow, index: 0 })
  plan.place([up(3)], Spot { lane: :narrow, index: 1, joins: true })
  expect plan.ids(:narrow) == [[2], [1, 3]]
}

test "a ship that moves later lands at the spot, though its old passage has gone" {
  var plan = plan_of([[up(1)], [down(2)], [up(3)]])
  plan.place([up(1)], Spot { lane: :narrow, index: 2 })
  expect plan.ids(:narrow) == [[2], [1], [3]]
  plan.place([up(1)], Spot { lane: :narrow, index: 2, joins: true })
  expect plan.ids(:narrow) == [[2], [3, 1]]
}

test "a ship that changes lanes leaves its partner behind" {
  var plan = plan_of([[up(1), up(2)]])
  plan.place([up(1)], Spot { lane: :wide, index: 0 })
  expect plan.ids(:narrow) == [[2]] and plan.ids(:wide) == [[1]]
}

test "a whole passage moves at once" {
  var plan = plan_of([[down(3)], [up(1), up(2)]])
  plan.place([up(1), up(2)], Spot { lane: :narrow, index: 0 })
  expect plan.ids(:narrow) == [[1, 2], [3]]
}

test "a ship that's refused keeps its place" {
  var plan = plan_of([[up(1)], [down(2)]])
  expect plan.place([up(1)], Spot {
    lane: :narrow,
    index: 1,
    joins: true,
  }) fails Refusal.opposite_ways

  expect plan.ids(:narrow) == [[1], [2]]
}

test "removing a passage's last ship removes the passage" {
  var plan = plan_of([[up(1), up(2)], [down(3)]])
  plan.remove([up(1), down(3)])
  expect plan.ids(:narrow) == [[2]]
  expect plan.has(2) and not plan.has(1)
}

test "a lane has a spot before, in and after each passage" {
  spots = plan_of([[up(1)]]).spots(:narrow)
  expect spots.map(spot => (spot.index, spot.joins)) == [(0, false), (0, true), (1, false)]
}
