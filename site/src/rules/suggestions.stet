// Finds single moves that would save water.
import ./canal { Lane, Ship }
import ./plan { Plan, Spot }
import ./schedule { Cost, Opening, Schedule }

const max_suggestions = 3

// `plan` is the plan once these ships have moved, and `change` is what that does to its cost.
pub data Suggestion { ships: List<Ship>, spot: Spot, plan: Plan, change: Cost }

// The moves that save most come first, and of those, the ones that leave least waiting.
pub fn for_plan(plan: Plan, opening: Opening) -> List<Suggestion> {
  claim every suggestion in result { is_honest(suggestion, plan, opening) }

  var found = List<Suggestion>()
  for ships in movable(plan) {
    invariant every kept in found { is_honest(kept, plan, opening) }

    for spot in plan.all_spots() {
      if saving_move(plan, opening, ships, spot) is some(suggestion) { found.push(suggestion) }
    }
  }

  found.sort_by(it => (it.change.water, it.change.waiting))

  // Two moves with the same effect are usually one idea, such as A joining B and B joining A.
  var distinct = List<Suggestion>()
  for suggestion in found {
    invariant every kept in distinct { is_honest(kept, plan, opening) }

    if distinct.size < max_suggestions and distinct.all(it => it.change != suggestion.change) {
      distinct.push(suggestion)
    }
  }

  distinct
}

// Finds an unplanned ship that could go down in a drain that's now empty, for the least waiting.
pub fn free_ride(plan: Plan, opening: Opening, unplanned: [Ship]) -> Suggestion? {
  before = Schedule(plan, opening)
  var found = List<Suggestion>()
  for ship in unplanned {
    for spot in plan.all_spots() {
      var fuller = plan
      fuller.place([ship], spot) catch _ { continue }
      after = Schedule(fuller, opening)
      if after.wasted_water() < before.wasted_water() {
        change = after.cost().minus(before.cost())
        found.push(Suggestion { ships: [ship], spot, plan: fuller, change })
      }
    }
  }

  found.min_by(it => it.change.waiting)
}

// A suggestion saves water, costs just what it says, and doesn't save by leaving a ship behind.
spec fn is_honest(suggestion: Suggestion, plan: Plan, opening: Opening) -> Bool {
  before = Schedule(plan, opening).cost()
  after = Schedule(suggestion.plan, opening).cost()
  after.water < before.water
    and after.water == before.water + suggestion.change.water
    and after.waiting == before.waiting + suggestion.change.waiting
    and every id: Int { suggestion.plan.has(id) == plan.has(id) }
}

fn saving_move(plan: Plan, opening: Opening, ships: [Ship], spot: Spot) -> Suggestion? {
  require every ship in ships { plan.has(ship.id) }
  claim if result is some(suggestion) { is_honest(suggestion, plan, opening) }

  var moved = plan
  moved.place(ships, spot) catch _ { return none }
  change = Schedule(moved, opening).cost().minus(Schedule(plan, opening).cost())
  if change.water < 0 { Suggestion { ships, spot, plan: moved, change } } else { none }
}

// A ship can move by itself, or with the rest of its passage.
fn movable(plan: Plan) -> List<List<Ship>> {
  claim every ships in result {
    every ship in ships { plan.has(ship.id) }
  }

  var groups = List<List<Ship>>()
  for lane in Lane.all {
    for passage in plan.passages(lane) {
      for ship in passage.ships { groups.push([ship]) }
      if passage.ships.size > 1 { groups.push(passage.ships) }
    }
  }

  groups
}
