// A plan as it's saved, which is just its ships' ids.
import json { Json }
import ./canal { Lane, Ship }
import ./day { Day }
import ./passage { Passage, first_few_may_share, keeps_the_rule, may_share, times_listed }
import ./plan {
  Plan, Spot, bookings_in, lineup, move_brings_no_stranger, newcomer_goes_last, partners_at,
}

pub data Sketch { narrow: List<List<Int>> = [], wide: List<List<Int>> = [] }
Sketch is Json

pub fn Sketch.new(plan: Plan) -> Sketch {
  Sketch { narrow: plan.ids(:narrow), wide: plan.ids(:wide) }
}

// Each ship is placed afresh, so that nothing which was saved can get round the rules. One that's
// refused is left among the arrivals.
pub fn Sketch.plan_for(self, ships: [Ship]) -> Plan {
  claim result.draws_on(ships)
  claim every original: Plan {
    if @is_of(original, ships) { result == original }
  }

  var plan = Plan()
  add_lane(edit plan, :narrow, @narrow, ships)
  add_lane(edit plan, :wide, @wide, ships)
  plan
}

// The page builds its plan from the sketch after every move, so this is what it shows.
pub proof fn comes_back(plan: Plan, day: Day) {
  require plan.draws_on(day.ships)
  claim Sketch(plan).plan_for(day.ships) == plan

  prove every ship in day.ships { day.ships.first_where(it => it.id == ship.id) == ship }
  prove Sketch(plan).is_of(plan, day.ships)
}

pub spec fn Sketch.is_of(self, plan: Plan, ships: [Ship]) -> Bool {
  lists(@narrow, plan.passages(:narrow), ships) and lists(@wide, plan.passages(:wide), ships)
}

spec fn lists(rows: [List<Int>], passages: [Passage], ships: [Ship]) -> Bool {
  rows.size == passages.size and every at, ids in rows { picks(ids, passages[at].ships, ships) }
}

spec fn picks(ids: [Int], group: [Ship], ships: [Ship]) -> Bool {
  ids.size == group.size
    and every at, id in ids { ships.first_where(it => it.id == id) == group[at] }
}

fn add_lane(edit plan: Plan, lane: Lane, rows: [List<Int>], ships: [Ship]) {
  proved require plan.draws_on(ships)
  claim plan.draws_on(ships)
  claim every original: Plan {
    if lists(rows, original.passages(lane), ships) and is_built_to(old plan, original, lane, 0) {
      is_built_to(plan, original, lane, rows.size)
    }
  }

  for at, ids in rows {
    invariant every original: Plan {
      if lists(rows, original.passages(lane), ships) and is_built_to(old plan, original, lane, 0) {
        is_built_to(plan, original, lane, at)
      }
    }

    group = with_ids(ids, ships)
    spec before = plan
    add_passage(edit plan, lane, group, ships)
    prove every original: Plan {
      if lists(rows, original.passages(lane), ships) and is_built_to(before, original, lane, at) {
        is_built_to(plan, original, lane, at + 1)
      }
    } by {
      next_one_fits(before, original, lane, at)
    }
  }
}

// The narrow lane is built first, and `count` is how many of this lane's passages are in place.
spec fn is_built_to(plan: Plan, original: Plan, lane: Lane, count: Int) -> Bool {
  0 <= count <= original.passages(lane).size
    and lineup(plan.passages(lane)) == lineup(original.passages(lane)[..count])
    and if lane == :narrow {
      plan.passages(:wide).size == 0
    } else {
      lineup(plan.passages(:narrow)) == lineup(original.passages(:narrow))
    }
}

proof fn next_one_fits(plan: Plan, original: Plan, lane: Lane, at: Int) {
  require is_built_to(plan, original, lane, at) and at < original.passages(lane).size

  spec next = original.passages(lane)[at]
  claim may_share(lane, next.ships)
  claim every ship in next.ships { not plan.has(ship.id) }

  keeps_the_rule(next)
  prove plan.passages(lane) == original.passages(lane)[..at]
  prove lane == :narrow or plan.passages(:narrow) == original.passages(:narrow)
  prove every id: Int {
    bookings_in(original.passages(lane)[..at], id) + times_listed(next.ships, id)
      <= bookings_in(original.passages(lane), id)
  }
}

fn with_ids(ids: [Int], ships: [Ship]) -> List<Ship> {
  claim every ship in result { ships.has(ship) }
  claim every passage: Passage {
    if picks(ids, passage.ships, ships) { result == passage.ships }
  }

  ids.filter_map(id => ships.first_where(it => it.id == id))
}

fn add_passage(edit plan: Plan, lane: Lane, group: [Ship], ships: [Ship]) {
  proved require plan.draws_on(ships) and every ship in group { ships.has(ship) }
  spec fits = may_share(lane, group) and every ship in group { not (old plan).has(ship.id) }
  claim plan.draws_on(ships)
  claim if fits { is_extended(old plan, lane, group, plan) }

  index = plan.passages(lane).size
  for at, ship in group {
    invariant if at == 0 { plan == old plan }
    invariant if fits and at > 0 { is_extended(old plan, lane, group[..at], plan) }

    prove if fits { not plan.has(ship.id) }
    if plan.has(ship.id) { continue }
    spot = Spot { lane, index, joins: plan.passages(lane).size > index }
    spec before = plan
    prove if fits {
      partners_at(plan.passages(lane), spot) + [ship] == group[..at + 1]
    }

    prove if fits { may_share(lane, group[..at + 1]) } by {
      first_few_may_share(lane, group, at + 1)
    }

    plan.place([ship], spot) catch _ { continue }
    prove every id: Int {
      plan.bookings(id) == before.bookings(id) + Int(id == ship.id)
    }

    prove every id: Int {
      times_listed(group[..at + 1], id) == times_listed(group[..at], id) + Int(id == ship.id)
    }

    proof newcomer_goes_last(before, ship, spot, plan)
    proof move_brings_no_stranger(before, ship, spot, plan, ships)
    prove if fits { is_extended(old plan, lane, group[..at + 1], plan) }
  }
}

// The ships have a new passage at the end of the lane, and nothing else has changed.
spec fn is_extended(before: Plan, lane: Lane, group: [Ship], after: Plan) -> Bool {
  other: Lane = if lane == :narrow { :wide } else { :narrow }
  lineup(after.passages(lane)) == lineup(before.passages(lane)) + [group]
    and lineup(after.passages(other)) == lineup(before.passages(other))
    and every id: Int {
      after.bookings(id) == before.bookings(id) + times_listed(group, id)
    }
}
