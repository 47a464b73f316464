// The lemmas about plans. They're only for the prover, and add nothing to what the moves promise.
part of plan

// ## For the moves' own claims

// If a move leads to any plan at all, its ships fit there.
proof fn move_fits(before: Plan, ships: [Ship], spot: Spot, after: Plan) {
  require is_move(before, ships, spot, after)
  claim may_share(spot.lane, partners_at(before.passages(spot.lane), spot) + ships)

  at = lineup_without(before.passages(spot.lane)[..spot.index], ships).size
  passage.keeps_the_rule(after.passages(spot.lane)[at])
}

proof fn corrected_are_among(passages: [Passage], ship: Ship, ships: [Ship]) {
  require are_among(lineup(passages), ships)
  claim stay_among(passages, ship, ships)

  rest_are_among(passages, [ship], ships)
}

// Whether the ship stays or leaves, those that are planned are the corrected day's.
spec fn stay_among(passages: [Passage], ship: Ship, ships: [Ship]) -> Bool {
  are_among(lineup_corrected(passages, ship), with_details(ships, ship))
    and are_among(lineup_without(passages, [ship]), with_details(ships, ship))
}

proof fn rest_are_among(passages: [Passage], leaving: [Ship], ships: [Ship]) {
  require are_among(lineup(passages), ships)
  claim are_among(lineup_without(passages, leaving), ships)
}

// ## For sketch.stet

pub proof fn move_brings_no_stranger(
  before: Plan,
  ship: Ship,
  spot: Spot,
  after: Plan,
  ships: [Ship],
) {
  require is_move(before, [ship], spot, after) and before.draws_on(ships) and ships.has(ship)
  claim after.draws_on(ships)

  passages = before.passages(spot.lane)
  rest_are_among(before.narrow, [ship], ships)
  rest_are_among(before.wide, [ship], ships)
  rest_are_among(passages[..spot.index], [ship], ships)
  rest_are_among(passages[spot.index + Int(spot.joins)..], [ship], ships)
}

// A ship from the arrivals that goes at the end of a lane disturbs no other passage.
pub proof fn newcomer_goes_last(before: Plan, ship: Ship, spot: Spot, after: Plan) {
  require is_move(before, [ship], spot, after) and not before.has(ship.id)
  require spot.index + Int(spot.joins) == before.passages(spot.lane).size

  spec passages = before.passages(spot.lane)
  claim lineup(after.passages(spot.lane))
    == lineup(passages[..spot.index]) + [partners_at(passages, spot) + [ship]]
  claim every lane: Lane {
    lane == spot.lane or lineup(after.passages(lane)) == lineup(before.passages(lane))
  }

  none_leaves(before.narrow, ship)
  none_leaves(before.wide, ship)
  none_leaves(passages[..spot.index], ship)
}

proof fn none_leaves(passages: [Passage], ship: Ship) {
  require bookings_in(passages, ship.id) == 0
  claim lineup_without(passages, [ship]) == lineup(passages)

  if passages.last() is some(last) {
    none_leaves(passages[..passages.size - 1], ship)
    prove last.ships.filter(it => times_listed([ship], it.id) == 0) == last.ships
  }
}

// ## For season.stet

pub proof fn all_are_booked(passages: [Passage]) {
  claim every passage in passages {
    every ship in passage.ships { bookings_in(passages, ship.id) > 0 }
  }
}

pub proof fn rest_were_there(before: [Passage], leaving: [Ship], after: [Passage]) {
  require lineup(after) == lineup_without(before, leaving)
  claim every passage in after {
    every ship in passage.ships {
      any earlier in before { earlier.ships.has(ship) }
    }
  }

  prove every at, passage in after { lineup_without(before, leaving)[at] == passage.ships }
}

// ## For trade_offs.stet

// A plan that's drawn from these ships has no other.
pub proof fn has_no_stranger(plan: Plan, ships: [Ship]) {
  require plan.draws_on(ships)
  claim every id: Int {
    if plan.has(id) { times_listed(ships, id) > 0 }
  } by {
    booked_is_among(plan.narrow, ships, id)

    // The same goes for the other lane.
    booked_is_among(plan.wide, ships, id)
  }
}

proof fn booked_is_among(passages: [Passage], ships: [Ship], id: Int) {
  require are_among(lineup(passages), ships)
  claim if bookings_in(passages, id) > 0 { times_listed(ships, id) > 0 }

  prove every passage in passages {
    if times_listed(passage.ships, id) > 0 { times_listed(ships, id) > 0 }
  }
}
