// Finds single moves that would save water.
import ./canal { Lane, Ship }
import ./passage { Passage }
import ./plan { Plan, Spot, bookings_in, is_move }
import ./reckoning
import ./schedule { Cost, Opening, Schedule }

const max_suggestions = 3

// `plan` is the plan once these ships have moved, and `change` is what that does to its cost.
// `more_left` is the rise in the water that's left in the chambers, and is negative for a fall.
pub data Suggestion { ships: List<Ship>, spot: Spot, plan: Plan, change: Cost, more_left: Int }

// The moves that save most come first, and of those, the ones that leave least waiting.
pub fn for_plan(plan: Plan, opening: Opening) -> List<Suggestion> {
  claim every suggestion in result { is_honest(suggestion, plan, opening) }

  // No move of a ship or of a whole passage saves more than the first. If there's no suggestion,
  // no such move saves anything.
  spec best = result.first()?.change.water else 0
  claim every lane: Lane {
    every passage in plan.passages(lane) {
      cannot_beat(best, plan, opening, passage.ships)
        and every ship in passage.ships { cannot_beat(best, plan, opening, [ship]) }
    }
  }

  best_few(saving_moves(plan, opening, movable(plan)))
}

fn best_few(take found: List<Suggestion>) -> List<Suggestion> {
  claim every kept in result { (old found).has(kept) }
  claim every other in old found {
    result.size > 0 and result[0].change.water <= other.change.water
  }

  found.sort_by(it => (it.change.water, it.change.waiting))

  // Two moves with the same effect are usually one idea, such as A joining B and B joining A.
  var distinct = List<Suggestion>()
  for at, suggestion in found {
    invariant distinct.first() == found[..at].first()

    if distinct.size < max_suggestions and distinct.all(it => it.change != suggestion.change) {
      distinct.push(suggestion)
    }
  }

  distinct
}

// Finds an unplanned ship that could go down in a drain that's now empty, for the least waiting.
pub fn free_ride(plan: Plan, opening: Opening, unplanned: [Ship]) -> Suggestion? {
  claim if result is some(ride) { is_free_ride(ride, plan, opening, unplanned) }

  before = Schedule(plan, opening)
  var found = List<Suggestion>()
  for ship in unplanned {
    invariant every kept in found { is_free_ride(kept, plan, opening, unplanned) }

    for spot in plan.all_spots() {
      var fuller = plan
      fuller.place([ship], spot) catch _ { continue }
      after = Schedule(fuller, opening)
      if after.wasted_water() < before.wasted_water() {
        change = after.cost().minus(before.cost())
        if change.water == 0 {
          more_left = after.water_left() - before.water_left()
          found.push(Suggestion { ships: [ship], spot, plan: fuller, change, more_left })
        }
      }
    }
  }

  found.min_by(it => it.change.waiting)
}

// The same water is spent, and less of it runs out with no ship.
spec fn is_free_ride(ride: Suggestion, plan: Plan, opening: Opening, unplanned: [Ship]) -> Bool {
  is_as_described(ride, plan, opening)
    and ride.ships.size == 1
    and unplanned.has(ride.ships[0])
    and ride.change.water == 0
    and reckoning.wasted_water(ride.plan, opening) < reckoning.wasted_water(plan, opening)
}

// A suggestion makes the move that it names, saves water, costs just what it says, and doesn't save
// by leaving a ship behind.
spec fn is_honest(suggestion: Suggestion, plan: Plan, opening: Opening) -> Bool {
  is_as_described(suggestion, plan, opening)
    and suggestion.change.water < 0
    and every id: Int { suggestion.plan.has(id) == plan.has(id) }
}

spec fn is_as_described(suggestion: Suggestion, plan: Plan, opening: Opening) -> Bool {
  after = suggestion.plan
  is_move(plan, suggestion.ships, suggestion.spot, after)
    and suggestion.change.water == reckoning.water(after, opening) - reckoning.water(plan, opening)
    and suggestion.change.waiting
      == reckoning.waiting(after, opening) - reckoning.waiting(plan, opening)
    and suggestion.more_left
      == reckoning.water_left(after, opening) - reckoning.water_left(plan, opening)
}

// Wherever these ships are moved to, the change in the water is no lower than `best`.
spec fn cannot_beat(best: Int, plan: Plan, opening: Opening, ships: [Ship]) -> Bool {
  opaque

  every spot: Spot { cannot_beat_at(best, plan, opening, ships, spot) }
}

spec fn cannot_beat_at(best: Int, plan: Plan, opening: Opening, ships: [Ship], spot: Spot) -> Bool {
  every after: Plan {
    if is_move(plan, ships, spot, after) {
      reckoning.water(after, opening) - reckoning.water(plan, opening) >= best
    }
  }
}

// A change of `best` in the water is as good as any of these, and as good as leaving the plan
// alone.
spec fn is_as_good(best: Int, found: [Suggestion]) -> Bool {
  best <= 0 and every suggestion in found { best <= suggestion.change.water }
}

fn saving_moves(plan: Plan, opening: Opening, groups: [List<Ship>]) -> List<Suggestion> {
  require groups.all(ships => ships.all(ship => plan.has(ship.id)))
  claim every suggestion in result { is_honest(suggestion, plan, opening) }
  claim every best: Int {
    if is_as_good(best, result) {
      every ships in groups { cannot_beat(best, plan, opening, ships) }
    }
  }

  var found = List<Suggestion>()
  for ships in groups { found += saving_moves_of(plan, opening, ships) }

  found
}

fn saving_moves_of(plan: Plan, opening: Opening, ships: [Ship]) -> List<Suggestion> {
  require every ship in ships { plan.has(ship.id) }
  claim every suggestion in result { is_honest(suggestion, plan, opening) }
  claim every best: Int {
    if is_as_good(best, result) { cannot_beat(best, plan, opening, ships) }
  }

  var found = List<Suggestion>()
  spots = plan.all_spots()
  for at, spot in spots {
    invariant every best: Int {
      if is_as_good(best, found) {
        every tried in spots[..at] { cannot_beat_at(best, plan, opening, ships, tried) }
      }
    }

    if saving_move(plan, opening, ships, spot) is some(suggestion) { found.push(suggestion) }
  }

  found
}

fn saving_move(plan: Plan, opening: Opening, ships: [Ship], spot: Spot) -> Suggestion? {
  require every ship in ships { plan.has(ship.id) }
  claim if result is some(suggestion) { is_honest(suggestion, plan, opening) }
  claim cannot_beat_at(result?.change.water else 0, plan, opening, ships, spot)

  var moved = plan
  moved.place(ships, spot) catch _ { return none }
  (before, after) = (Schedule(plan, opening), Schedule(moved, opening))
  change = after.cost().minus(before.cost())
  more_left = after.water_left() - before.water_left()
  if change.water < 0 { Suggestion { ships, spot, plan: moved, change, more_left } } else { none }
}

// A ship can move by itself, or with the rest of its passage.
fn movable(plan: Plan) -> List<List<Ship>> {
  claim every ships in result {
    every ship in ships { plan.has(ship.id) }
  }

  claim every lane: Lane { has_all_groups(result, plan.passages(lane)) }

  groups_in(plan.passages(:narrow)) + groups_in(plan.passages(:wide))
}

fn groups_in(passages: [Passage]) -> List<List<Ship>> {
  claim every ships in result {
    every ship in ships { bookings_in(passages, ship.id) > 0 }
  }

  claim has_all_groups(result, passages)

  var groups = List<List<Ship>>()
  for at, passage in passages {
    invariant every ships in groups {
      every ship in ships { bookings_in(passages[..at], ship.id) > 0 }
    }

    invariant has_all_groups(groups, passages[..at])

    groups += passage.ships.map(ship => [ship])
    if passage.ships.size > 1 { groups.push(passage.ships) }
  }

  groups
}

spec fn has_all_groups(groups: [List<Ship>], passages: [Passage]) -> Bool {
  every passage in passages {
    groups.has(passage.ships) and every ship in passage.ships {
      any group in groups { group == [ship] }
    }
  }
}
