// What the scheduler decides in a season: each day's plan, and which ships are held over.
import ./canal { Ship }
import ./fleet { DayIndex, all_ships, day_count, last_day, own_day }
import ./plan { Plan }
import ./sketch { Sketch }

pub const max_holds = 3

pub type HoldRefusal = not_due | season_ends | already_held | none_left

// `held` has the ids of the ships that are held over.
pub type Season { pub readonly plans: List<Plan>, pub readonly held: List<Int> }
  claim @plans.size == day_count

pub fn Season.new() -> Season { Season { plans: List.filled(day_count, Plan()), held: [] } }

// All of a day's ships, whether or not they're planned.
pub fn Season.ships(self, day: DayIndex) -> List<Ship> { fleet.due_on(day, @held) }

// The ships that a day has left for the next.
pub fn Season.held_from(self, day: DayIndex) -> List<Ship> {
  all_ships.filter(ship => own_day(ship.id) == day and @held.has(ship.id))
}

pub fn Season.holds_left(self) -> Int { max_holds - @held.size }

// The plan is built from the day's own ships, so any others are left out of it.
pub fn Season.set_plan(edit self, day: DayIndex, sketch: Sketch) {
  @plans[day] = sketch.plan_for(@ships(day))
}

pub fn Season.why_not_hold(self, day: DayIndex, ship: Ship) -> HoldRefusal? {
  if not @ships(day).has(ship) { return :not_due }
  if day == last_day { return :season_ends }
  if @held.has(ship.id) { return :already_held }
  if @held.size == max_holds { return :none_left }
  none
}

pub fn Season.hold(edit self, day: DayIndex, ship: Ship) {
  if @why_not_hold(day, ship) is some(reason) { fail reason }
  @plans[day].remove([ship])
  @held.push(ship.id)
}

// Nothing changes unless the ship is held.
pub fn Season.bring_back(edit self, ship: Ship) {
  if not @held.has(ship.id) { return }
  @plans[own_day(ship.id) + 1].remove([ship])
  @held.retain(id => id != ship.id)
}
