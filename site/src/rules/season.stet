// What the scheduler decides in a season: each day's plan, and which ships are held over.
import ./canal { Lane, Ship }
import ./fleet { DayIndex, all_ships, day_count, ids_differ, is_due, last_day, lesson_on, home_day }
import ./plan { Plan, all_are_booked, lineup, lineup_without, rest_were_there }
import ./sketch { Sketch }

pub const max_holds = 3

pub type HoldRefusal = not_due | season_ends | already_held | none_left

// `held` has the ids of the ships that are held over.
pub type Season { pub readonly plans: List<Plan>, pub readonly held: List<Int> }
  claim @plans.size == day_count
  claim are_allowed(@held)
  claim every day, plan in @plans { has_only_due(plan, day, @held) }

// At most three ships are held, each of them once, and none from the last day.
spec fn are_allowed(held: [Int]) -> Bool {
  held.size <= 3 and every id in held {
    held.count(it => it == id) == 1 and home_day(id) < 4 and all_ships.any(ship => ship.id == id)
  }
}

pub spec fn has_only_due(plan: Plan, day: Int, held: [Int]) -> Bool {
  every lane: Lane {
    every passage in plan.passages(lane) {
      every ship in passage.ships { is_due(ship, day, held.has(ship.id)) }
    }
  }
}

pub fn Season.new() -> Season { Season { plans: List.filled(day_count, Plan()), held: [] } }

// All of a day's ships, whether or not they're planned.
pub fn Season.ships(self, day: DayIndex) -> List<Ship> { fleet.due_on(day, @held) }

// The ships that a day has left for the next.
pub fn Season.held_from(self, day: DayIndex) -> List<Ship> {
  all_ships.filter(ship => home_day(ship.id) == day and @held.has(ship.id))
}

pub fn Season.holds_left(self) -> Int { max_holds - @held.size }

// The plan is built from the day's own ships, so any others are left out of it.
pub fn Season.set_plan(edit self, day: DayIndex, sketch: Sketch) {
  claim @held == old @held
  claim every other in 0..day_count { other == day or @plans[other] == (old @plans)[other] }
  claim every plan: Plan {
    if sketch == Sketch(plan) and has_only_due(plan, day, @held) { @plans[day] == plan }
  }

  ships = @ships(day)
  prove every plan: Plan {
    if sketch == Sketch(plan) and has_only_due(plan, day, @held) { sketch.is_of(plan, ships) }
  } by {
    is_read_back(plan, day, @held, ships)
  }

  @plans[day] = sketch.plan_for(ships)
  proof draws_on_due(@plans[day], day, @held, ships)
}

pub fn Season.why_not_hold(self, day: DayIndex, ship: Ship) -> HoldRefusal? {
  claim result
    == if not is_due(ship, day, @held.has(ship.id)) {
      some(:not_due)
    } else if lesson_on(day) == :drought {
      some(:season_ends)
    } else if home_day(ship.id) != day {
      some(:already_held)
    } else if @held.size >= 3 {
      some(:none_left)
    } else {
      none
    }

  if not @ships(day).has(ship) { return :not_due }
  if day == last_day { return :season_ends }
  if @held.has(ship.id) { return :already_held }
  if @held.size == max_holds { return :none_left }
  none
}

pub fn Season.hold(edit self, day: DayIndex, ship: Ship) {
  claim succeeds == ((old self).why_not_hold(day, ship) is none)
  claim if fails reason {
    identical(self, old self) and @why_not_hold(day, ship) == reason
  }

  claim if succeeds {
    @held == old @held + [ship.id] and loses_just(old @plans, day, ship, @plans)
  }

  if @why_not_hold(day, ship) is some(reason) { fail reason }
  proof is_planned_only_when_due(self, ship.id)
  @plans[day].remove([ship])
  @held.push(ship.id)
  prove every at, plan in @plans { has_only_due(plan, at, @held) } by {
    stays_due((old @plans)[at], plan, at, ship, old @held, @held)
  }
}

// Nothing changes unless the ship is held.
pub fn Season.bring_back(edit self, ship: Ship) {
  claim @held == (old @held).filter(id => id != ship.id)
  claim if (old @held).has(ship.id) {
    loses_just(old @plans, home_day(ship.id) + 1, ship, @plans)
  } else {
    identical(self, old self)
  }

  if not @held.has(ship.id) { return }
  proof is_planned_only_when_due(self, ship.id)
  @plans[home_day(ship.id) + 1].remove([ship])
  @held.retain(id => id != ship.id)
  prove every at, plan in @plans { has_only_due(plan, at, @held) } by {
    stays_due((old @plans)[at], plan, at, ship, old @held, @held)
  }
}

// The ship has left this day's plan, and is in no other. All the rest keep their days, lanes,
// partners and order.
spec fn loses_just(before: [Plan], day: Int, ship: Ship, after: [Plan]) -> Bool {
  after.size == before.size and every at, plan in after {
    not plan.has(ship.id)
      and if at == day { is_without(before[at], ship, plan) } else { plan == before[at] }
  }
}

pub proof fn is_planned_only_when_due(season: Season, id: Int) {
  claim every day, plan in season.plans {
    if plan.has(id) { day == home_day(id) + Int(season.held.has(id)) }
  }
}

proof fn draws_on_due(plan: Plan, day: Int, held: [Int], ships: [Ship]) {
  require plan.draws_on(ships) and every ship in ships { is_due(ship, day, held.has(ship.id)) }
  claim has_only_due(plan, day, held)
}

proof fn is_read_back(plan: Plan, day: Int, held: [Int], ships: [Ship]) {
  require has_only_due(plan, day, held)
  require every ship in ships { is_due(ship, day, held.has(ship.id)) }
  require every ship: Ship {
    if is_due(ship, day, held.has(ship.id)) { ships.has(ship) }
  }

  claim Sketch(plan).is_of(plan, ships)

  prove every one in ships {
    every other in ships { one.id != other.id or one == other }
  } by {
    if one.id == other.id { ids_differ(one, other, day, held.has(one.id)) }
  }
}

// Holding one ship or bringing it back leaves every other due where it was.
proof fn stays_due(before: Plan, after: Plan, day: Int, ship: Ship, was_held: [Int], held: [Int]) {
  require has_only_due(before, day, was_held) and not after.has(ship.id)
  require after == before or is_without(before, ship, after)
  require every id: Int { id == ship.id or held.has(id) == was_held.has(id) }
  claim has_only_due(after, day, held)

  prove every lane: Lane {
    every passage in after.passages(lane) {
      every other in passage.ships { is_due(other, day, was_held.has(other.id)) }
    }
  } by {
    if after != before {
      rest_were_there(before.passages(lane), [ship], after.passages(lane))
    }
  }

  all_are_booked(after.passages(:narrow))
  all_are_booked(after.passages(:wide))
  prove every lane: Lane {
    every passage in after.passages(lane) {
      every other in passage.ships { other.id != ship.id }
    }
  }
}

spec fn is_without(before: Plan, ship: Ship, after: Plan) -> Bool {
  every lane: Lane {
    lineup(after.passages(lane)) == lineup_without(before.passages(lane), [ship])
  }
}
