import ./canal { Lane, Level }
import ./fleet { last_day }
import ./helpers { keepers_intake, keepers_totals }
import ./season_helpers { Step, named, passing_season, sketch_of, take_step }

test "a day that overspends leaves the next nothing, and the rest is owed by the day after" {
  var season = Season()
  expect all_days.map(it => day_in(season, it).budget.water) == [500, 850, 1500, 2050, 2900]
  season.set_plan(0, sketch_of("", "Marigold, Osprey, Calypso, Atlas, Wren, Juniper"))
  expect all_days.map(it => day_in(season, it).budget.water) == [500, 0, 300, 850, 1700]
  expect all_days.map(it => verdict(season, it)) == [
    :too_much_water(700), :unfinished(8), :finish_first(:small_craft),
    :finish_first(:small_craft), :finish_first(:small_craft),
  ]
}

test "the season is passed just when all five days are" {
  var season = passing_season()
  expect water_to_spare(season) == 20

  // This spends the same water, but the first day's ships wait too long.
  season.set_plan(0, sketch_of("Osprey, Calypso, Marigold, Wren + Juniper", "Atlas"))
  expect all_days.map(it => verdict(season, it)) == [:too_much_waiting(110), :met, :met, :met, :met]
  expect water_to_spare(season) is none
}

test "the next day has room for each ship, along with two more" {
  index: DayIndex = each(0..last_day)
  ships = Season().ships(index)
  for first in 0..ships.size {
    var season = Season()
    for at in first..first + 3 { season.hold(index, ships[at % ships.size]) }
    expect day_in(season, index + 1).ships.size == Season().ships(index + 1).size + 3
  }
}

fn level_left(opened: Level, plan: Plan, lane: Lane) -> Level {
  last = plan.passages(lane).last() else return opened
  if last.ships[0].from == :sea { :lake } else { :sea }
}

fn water_in(levels: Opening) -> Int {
  120 * Int(levels.narrow == :lake) + 200 * Int(levels.wide == :lake)
}

test "after any work, each day is as a keeper who stays all season finds it" (steps: List<Step>) {
  var season = passing_season()
  for step in steps { take_step(edit season, step) }

  var levels = Opening { narrow: :sea, wide: :lake }
  var in_hand = 0, filled = 0, unfinished: DayIndex? = none, all_passed = true
  for index, (allowance, limit) in [(500, 90), (350, 120), (650, 160), (550, 240), (850, 240)] {
    (today, plan) = (day_in(season, index), season.plans[index])
    in_hand += allowance
    kept = keepers_totals(plan, levels)
    expect today.opening == levels and cost(season, index) == kept
    expect today.budget == Cost { water: max(0, in_hand), waiting: limit }

    is_finished = today.unplanned(plan).is_empty()
    passes =
      unfinished is none and is_finished and kept.water <= max(0, in_hand) and kept.waiting <= limit
    expect (verdict(season, index) == :met) == passes
    if unfinished is some(earlier) {
      expect verdict(season, index) == :finish_first(lesson_on(earlier))
    } else if not is_finished {
      unfinished = index
    }

    all_passed = all_passed and passes
    in_hand -= kept.water
    filled += keepers_intake(plan, levels) - water_in(levels)
    levels = Opening {
      narrow: level_left(levels.narrow, plan, :narrow),
      wide: level_left(levels.wide, plan, :wide),
    }
  }

  expect counted(season, day_count) + water_in(levels) == 200 + filled
  expect water_to_spare(season) == if all_passed { some(in_hand) } else { none }
}
