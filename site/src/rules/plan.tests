import ./helpers { Wish, down, plan_from, plan_of, up }
import ./passage { Refusal }

test "a ship gets a passage of its own, or joins one" {
  var plan = plan_of([[up(1)]])
  plan.place([down(2)], Spot { lane: :narrow, index: 0 })
  plan.place([up(3)], Spot { lane: :narrow, index: 1, joins: true })
  expect plan.ids(:narrow) == [[2], [1, 3]]
}

test "a ship that moves later lands at the spot, though its old passage has gone" {
  var plan = plan_of([[up(1)], [down(2)], [up(3)]])
  plan.place([up(1)], Spot { lane: :narrow, index: 2 })
  expect plan.ids(:narrow) == [[2], [1], [3]]
  plan.place([up(1)], Spot { lane: :narrow, index: 2, joins: true })
  expect plan.ids(:narrow) == [[2], [3, 1]]
}

test "a ship that changes lanes leaves its partner behind" {
  var plan = plan_of([[up(1), up(2)]])
  plan.place([up(1)], Spot { lane: :wide, index: 0 })
  expect plan.ids(:narrow) == [[2]] and plan.ids(:wide) == [[1]]
}

test "a whole passage moves at once" {
  var plan = plan_of([[down(3)], [up(1), up(2)]])
  plan.place([up(1), up(2)], Spot { lane: :narrow, index: 0 })
  expect plan.ids(:narrow) == [[1, 2], [3]]
}

test "a whole passage that takes a place in either lane ends up there" (wishes: List<Wish>) {
  plan = plan_from(wishes[..min(wishes.size, 6)])
  for moving in plan.passages(:narrow) + plan.passages(:wide) {
    for lane in Lane.all {
      others = plan.passages(lane).map(it => it.ships).filter(ships => ships != moving.ships)
      for index in 0..=others.size {
        var moved = copy plan
        spot = plan.spot_in_place_of(lane, index, moving.ships)
        moved.place(moving.ships, spot) catch :too_long(_) { continue }
        expect moved.passages(lane).map(it => it.ships)
          == others[..index] + [moving.ships] + others[index..]
      }
    }
  }
}

test "a ship that's refused keeps its place" {
  var plan = plan_of([[up(1)], [down(2)]])
  expect plan.place([up(1)], Spot {
    lane: :narrow,
    index: 1,
    joins: true,
  }) fails Refusal.opposite_ways

  expect plan.ids(:narrow) == [[1], [2]]
}

test "removing a passage's last ship removes the passage" {
  var plan = plan_of([[up(1), up(2)], [down(3)]])
  plan.remove([up(1), down(3)])
  expect plan.ids(:narrow) == [[2]]
  expect plan.has(2) and not plan.has(1)
}

test "a lane has a spot before, in and after each passage" {
  spots = plan_of([[up(1)]]).spots(:narrow)
  expect spots.map(spot => (spot.index, spot.joins)) == [(0, false), (0, true), (1, false)]
}

test "a corrected ship that still fits keeps its lane, its passage and its place in line" {
  var plan = plan_of([[down(3)], [up(1), up(2)]], wide: [[up(4)]])
  (longest, turned) = (up(1, length: 170, beam: 36, arrives: 900), down(4, length: 380, beam: 46))
  for ship in [longest, turned] { expect plan.correct(ship) is none }
  expect plan == plan_of([[down(3)], [longest, up(2)]], wide: [[turned]])
}

test "a corrected ship that no longer fits is the one to leave, whether it's first or last" {
  id = each(1, 2)
  (ship, reason) = each(
    (up(id, length: 171), Refusal.too_long(1)),
    (up(id, beam: 37), Refusal.too_wide),
    (down(id), Refusal.opposite_ways),
  )
  var plan = plan_of([[up(1), up(2)], [down(3)]])
  expect plan.correct(ship) == reason
  expect plan == plan_of([[up(3 - id)], [down(3)]])
}

test "a passage goes if its only ship outgrows the lane" {
  var plan = plan_of([[up(1)], [down(2)]])
  expect plan.correct(up(1, length: 310)) == Refusal.too_long(30)
  expect plan == plan_of([[down(2)]])
}

test "correcting a ship that isn't planned leaves the plan alone" (wishes: List<Wish>, ship: Ship) {
  var plan = plan_from(wishes)
  expect plan.correct(Ship { ..ship, id: wishes.size }) is none and plan == plan_from(wishes)
}
