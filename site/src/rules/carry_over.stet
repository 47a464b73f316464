// What each day of the season inherits from the days before it, and how it's judged.
import ./canal { Ship }
import ./day { Day, Verdict }
import ./fleet { DayIndex, all_days, all_ships, day_count, lesson_on, home_day }
import ./plan { Plan }
import ./reckoning
import ./schedule { Cost, Opening, Schedule }
import ./season { Season, has_only_due, is_planned_only_when_due }
import ./sketch { Sketch }

pub fn opening(season: Season, index: DayIndex) -> Opening {
  claim result == opening_after(season.plans[..index])

  if index == 0 {
    return Opening { narrow: lesson_on(0).narrow, wide: lesson_on(0).wide }
  }

  schedule_on(season, index - 1).closing()
}

fn schedule_on(season: Season, index: DayIndex) -> Schedule {
  Schedule(season.plans[index], opening(season, index))
}

pub fn cost(season: Season, index: DayIndex) -> Cost {
  spec levels = opening_after(season.plans[..index])
  claim result.water == reckoning.water(season.plans[index], levels)
  claim result.waiting == reckoning.waiting(season.plans[index], levels)

  schedule_on(season, index).cost()
}

// A number of days from the start of the season.
pub type DayCount = Int where 0 <= it <= day_count

// The set allowances of the first few days.
pub fn granted(days: DayCount) -> Int {
  claim result == [0, 500, 850, 1500, 2050, 2900][days]

  if days == 0 { 0 } else { granted(days - 1) + lesson_on(days - 1).allowance }
}

// The water that the first few days count.
pub fn counted(season: Season, days: DayCount) -> Int {
  claim result == water_of(season.plans[..days])

  if days == 0 { 0 } else { counted(season, days - 1) + cost(season, days - 1).water }
}

// The day as it now stands, to be planned like any other.
pub fn day_in(season: Season, index: DayIndex) -> Day {
  claim result.ships == season.ships(index)
  claim result.opening == opening_after(season.plans[..index])
  claim result.budget.water == allowance_after(season.plans[..index])
  claim result.budget.waiting == [90, 120, 160, 240, 240][index]

  allowance = max(0, granted(index + 1) - counted(season, index))
  var today =
    Day(opening(season, index), Cost { water: allowance, waiting: lesson_on(index).waiting })
  for ship in season.ships(index) {
    today.admit(ship) catch _ {
      panic("the season's names differ, and a day has room for its holds")
    }
  }

  today
}

fn is_planned(season: Season, index: DayIndex) -> Bool {
  season.ships(index).all(ship => season.plans[index].has(ship.id))
}

pub fn verdict(season: Season, index: DayIndex) -> Verdict {
  claim if every earlier in 0..index { is_planned(season, earlier) } {
    result == day_in(season, index).judge(season.plans[index])
  } else {
    any first in 0..index {
      result == :finish_first(lesson_on(first))
        and not is_planned(season, first)
        and every earlier in 0..first { is_planned(season, earlier) }
    }
  }

  claim if result == :met {
    water_of(season.plans[..index + 1]) - water_of(season.plans[..index])
      <= allowance_after(season.plans[..index])
  }

  for earlier in 0..index {
    if not is_planned(season, earlier) { return :finish_first(lesson_on(earlier)) }
  }

  day_in(season, index).judge(season.plans[index])
}

// How much more water the later days' present plans would count, if this day had another plan.
pub fn more_spent_later(season: Season, index: DayIndex, plan: Plan) -> Int {
  spec before = season.plans
  spec after = before[..index] + [plan] + before[index + 1..]
  claim if has_only_due(plan, index, season.held) {
    result
      == water_of(after)
        - water_of(after[..index + 1])
        - (water_of(before) - water_of(before[..index + 1]))
  }

  var changed = copy season
  changed.set_plan(index, Sketch(plan))
  counted_after(changed, index) - counted_after(season, index)
}

fn counted_after(season: Season, index: DayIndex) -> Int {
  counted(season, day_count) - counted(season, index + 1)
}

// This is none until the season is passed.
pub fn water_to_spare(season: Season) -> Int? {
  claim (result is not none) == every index in 0..day_count { verdict(season, index) == :met }

  // A season that's passed never spends more than it was given.
  claim if result is some(spare) { spare >= 0 and spare == 2900 - water_of(season.plans) }

  if all_days.any(index => verdict(season, index) != :met) { return none }
  granted(day_count) - counted(season, day_count)
}

// The claims hold the season to the three functions below, which reckon it from just the plans of
// the days so far.
spec fn opening_after(plans: [Plan]) -> Opening {
  last = plans.last() else return Opening { narrow: :sea, wide: :lake }
  before = opening_after(plans[..plans.size - 1])
  Opening {
    narrow: if reckoning.is_full_after(before.narrow, last.passages(:narrow)) {
      :lake
    } else {
      :sea
    },
    wide: if reckoning.is_full_after(before.wide, last.passages(:wide)) { :lake } else { :sea },
  }
}

spec fn water_of(plans: [Plan]) -> Int {
  last = plans.last() else return 0
  earlier = plans[..plans.size - 1]
  water_of(earlier) + reckoning.water(last, opening_after(earlier))
}

spec fn allowance_after(plans: [Plan]) -> Int {
  require plans.size < 5

  max(0, [500, 850, 1500, 2050, 2900][plans.size] - water_of(plans))
}

// No chamber changes level overnight, so all the water that the season opened with or took from the
// lake is either counted on one of its days or left after the last.
pub proof fn no_water_is_lost_overnight(season: Season) {
  claim counted(season, day_count) + schedule_on(season, 4).water_left()
    == 200
      + filled(schedule_on(season, 0))
      + filled(schedule_on(season, 1))
      + filled(schedule_on(season, 2))
      + filled(schedule_on(season, 3))
      + filled(schedule_on(season, 4))
}

spec fn filled(worked: Schedule) -> Int {
  120 * worked.lockages(:narrow).count(it => it.from == :sea)
    + 200 * worked.lockages(:wide).count(it => it.from == :sea)
}

// Each ship is in just one day's arrivals or plan, once: its home day's, or the next if it's held.
pub proof fn every_ship_has_one_place(season: Season, index: DayIndex, today: Day, ship: Ship) {
  require today.ships == season.ships(index) and all_ships.has(ship)

  spec plan = season.plans[index]
  spec due = home_day(ship.id) + Int(season.held.has(ship.id))
  claim 0 <= due < day_count
  claim today.unplanned(plan).count(it => it.id == ship.id) + plan.bookings(ship.id)
    == Int(index == due)

  is_planned_only_when_due(season, ship.id)
  prove today.ships.count(it => it.id == ship.id) == Int(index == due)
  prove today.ships.filter(it => not plan.has(it.id)).count(it => it.id == ship.id)
    == Int(index == due and not plan.has(ship.id))
}
