import ./canal { Lane }
import ./fleet { all_days, lesson_on }
import ./season_helpers { Step, named, passing_season, sketch_of, take_step }

test "a new season has the five set days' ships, and no plan" {
  for day in all_days {
    expect Season().ships(day).map(it => Ship { ..it, id: it.id - 100 * (day + 1) })
      == lesson_on(day).day().ships
    expect Season().plans[day].is_empty()
  }
}

test "a held ship leaves its passage, and is due the next day at 06:00" {
  var season = passing_season()
  season.hold(1, named("Coral"))
  expect Sketch(season.plans[1])
    == sketch_of("Pipit, Papaya", "Tamarind + Sorrel + Minnow, Heron + Skua")
  expect season.ships(2)[0] == Ship { ..named("Coral"), arrives: 360 }
  expect season.held_from(1) == [named("Coral")] and season.holds_left() == 2
  expect season.plans[2] == passing_season().plans[2]
}

test "a ship that's brought back is in neither day's plan, even once it's held again" {
  var season = passing_season()
  papaya = named("Papaya")
  season.hold(1, papaya)
  season.set_plan(2, sketch_of("Papaya + Lark", ""))
  season.bring_back(papaya)
  expect season.ships(1).has(papaya) and not season.plans[1].has(papaya.id)
  expect season.holds_left() == 3
  season.hold(1, papaya)
  expect Sketch(season.plans[2]) == sketch_of("Lark", "")
}

test "a hold is refused with the first reason that applies" {
  var season = Season()
  for (day, name) in [(0, "Wren"), (1, "Pipit"), (3, "Sprat")] { season.hold(day, named(name)) }
  before = season
  expect season.hold(4, season.ships(4)[0]) fails HoldRefusal.season_ends
  expect season.hold(1, season.ships(1)[0]) fails HoldRefusal.already_held
  expect season.hold(1, named("Skua")) fails HoldRefusal.none_left
  expect season.hold(0, named("Skua")) fails HoldRefusal.not_due
  expect season == before
}

test "whatever is done, each of the 48 ships is on just one day" (steps: List<Step>) {
  var season = passing_season()
  for step in steps { take_step(edit season, step) }

  var found = List<(Text, Int, Int)>()
  for day in all_days {
    plan = season.plans[day]
    planned = (plan.passages(:narrow) + plan.passages(:wide)).flat_map(it => it.ships)
    for ship in planned + season.ships(day).filter(it => not plan.has(it.id)) {
      found.push((ship.name, day, ship.arrives))
    }
  }

  var wanted = List<(Text, Int, Int)>()
  for day in all_days {
    for ship in lesson_on(day).day().ships {
      is_held = season.held.has(named(ship.name).id)
      wanted.push(if is_held { (ship.name, day + 1, 360) } else { (ship.name, day, ship.arrives) })
    }
  }

  expect found.size == 48 and found.sorted() == wanted.sorted() and season.held.size <= 3
}
