// What each day of the season inherits from the days before it, and how it's judged.
import ./day { Day, Verdict }
import ./fleet { DayIndex, all_days, day_count, last_day, lesson_on }
import ./plan { Plan }
import ./schedule { Cost, Opening, Schedule }
import ./season { Season }
import ./sketch { Sketch }

pub fn opening(season: Season, index: DayIndex) -> Opening {
  if index == 0 {
    return Opening { narrow: lesson_on(0).narrow, wide: lesson_on(0).wide }
  }

  schedule_on(season, index - 1).closing()
}

fn schedule_on(season: Season, index: DayIndex) -> Schedule {
  Schedule(season.plans[index], opening(season, index))
}

pub fn cost(season: Season, index: DayIndex) -> Cost { schedule_on(season, index).cost() }

// A number of days from the start of the season.
pub type DayCount = Int where 0 <= it <= day_count

// The set allowances of the first few days.
pub fn granted(days: DayCount) -> Int {
  if days == 0 { 0 } else { granted(days - 1) + lesson_on(days - 1).allowance }
}

// The water that the first few days count.
pub fn counted(season: Season, days: DayCount) -> Int {
  if days == 0 { 0 } else { counted(season, days - 1) + cost(season, days - 1).water }
}

// The day as it now stands, to be planned like any other.
pub fn day_in(season: Season, index: DayIndex) -> Day {
  allowance = max(0, granted(index + 1) - counted(season, index))
  var today =
    Day(opening(season, index), Cost { water: allowance, waiting: lesson_on(index).waiting })
  for ship in season.ships(index) {
    today.admit(ship) catch _ {
      panic("the season's names differ, and a day has room for its holds")
    }
  }

  today
}

fn is_planned(season: Season, index: DayIndex) -> Bool {
  season.ships(index).all(ship => season.plans[index].has(ship.id))
}

pub fn verdict(season: Season, index: DayIndex) -> Verdict {
  for earlier in 0..index {
    if not is_planned(season, earlier) { return :finish_first(lesson_on(earlier)) }
  }

  day_in(season, index).judge(season.plans[index])
}

// How much more water the later days' present plans would count, if this day had another plan.
pub fn more_spent_later(season: Season, index: DayIndex, plan: Plan) -> Int {
  var changed = copy season
  changed.set_plan(index, Sketch(plan))
  counted_after(changed, index) - counted_after(season, index)
}

fn counted_after(season: Season, index: DayIndex) -> Int {
  counted(season, day_count) - counted(season, index + 1)
}

// This is none until the season is passed.
pub fn water_to_spare(season: Season) -> Int? {
  if all_days.any(index => verdict(season, index) != :met) { return none }
  granted(day_count) - counted(season, day_count)
}
