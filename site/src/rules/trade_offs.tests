import random
import ./canal { Level }
import ./helpers { Wish, down, keepers_totals, ships_from, up }
import ./season { Season }
import ./season_helpers { named }

test "two ships can share and wait, or go apart and spill more" {
  found = search([down(1), down(2, arrives: 380)], Opening { narrow: :lake, wide: :lake })
  expect found.map(it => (it.cost.water, it.cost.waiting)) == [(120, 20), (320, 0)]
}

test "each plan has every ship, and buys less waiting with more water" (
  wishes: List<Wish>,
  opening: Opening,
) {
  ships = ships_from(wishes[..min(wishes.size, 5)])
  found = search(ships, opening)
  expect not found.is_empty()
  for at, choice in found {
    expect ships.all(ship => choice.plan.has(ship.id))
    expect choice.cost == Schedule(choice.plan, opening).cost()
    if at > 0 {
      change = choice.cost.minus(found[at - 1].cost)
      expect change.water > 0 and change.waiting < 0
    }
  }
}

// Most are short, some fit only the wide lane, and they come in no order, some at the same time.
fn drawn_day(edit dice: random.Rng, count: Size) -> (List<Ship>, Opening) {
  opening = Opening { narrow: Level.all[dice.below(2)], wide: Level.all[dice.below(2)] }
  first = [0, 360][dice.below(2)]
  ships = List.filled_by(count, id => {
    length = 50 + 10 * dice.below(if dice.chance(0.7) { 14 } else { 34 })
    arrives = first + 5 * dice.below(4 * count)
    Ship {
      ..up(id, length: length, beam: 10 + dice.below(37), arrives: arrives),
      from: Level.all[dice.below(2)],
    }
  })

  (ships, opening)
}

fn placings(ship: Ship, plan: Plan) -> List<Plan> {
  plan.all_spots().filter_map(spot => {
    var moved = plan
    moved.place([ship], spot) catch _ { return none }
    moved
  })
}

fn is_as_good(a: Cost, b: Cost) -> Bool { a.water <= b.water and a.waiting <= b.waiting }

fn best_of_every_plan(ships: [Ship], opening: Opening) -> List<Cost> {
  var plans: List<Plan> = [Plan()]
  for ship in ships { plans = plans.flat_map(plan => placings(ship, plan)) }

  var best = List<Cost>()
  for cost in plans.map(it => keepers_totals(it, opening)).sorted_by(it => (it.water, it.waiting)) {
    if not best.any(it => is_as_good(it, cost)) { best.push(cost) }
  }

  best
}

test "on a very small day, the offers are just the plans that no other beats" {
  var dice = random.new(each(0..20))
  (ships, opening) = drawn_day(edit dice, each(0..=6))
  expect search(ships, opening).map(it => it.cost) == best_of_every_plan(ships, opening)
}

test "on a day of up to 13 ships, no few moves from an offer lead to a better plan" {
  set_time_limit(120s)
  var dice = random.new(each(0..4))
  (ships, opening) = drawn_day(edit dice, each(9, 11, 13))
  found = search(ships, opening)
  expect not found.is_empty()
  for offer in found {
    for _ in 0..20 {
      var plan = copy offer.plan
      for _ in 0..3 {
        ways =
          placings(ships[dice.below(ships.size)], plan).map(it => (it, keepers_totals(it, opening)))
        for (_, cost) in ways { expect found.any(it => is_as_good(it.cost, cost)) }
        plan = ways[dice.below(ways.size)].0
      }
    }
  }
}

// Three ships have too few plans for a draft to be given up before the fourth is added.
test "the ship-by-ship search misses nothing on a day of up to four ships" {
  var dice = random.new(each(0..20))
  (ships, opening) = drawn_day(edit dice, each(0..=4))
  expect unbeaten(search_ship_by_ship(ships, opening)).map(it => it.cost)
    == best_of_every_plan(ships, opening)
}

test "on a large day, each offer has every ship, costs what it says, and has no rival" {
  set_time_limit(120s)
  count = each(14, 20)
  var dice = random.new(count)
  (ships, opening) = drawn_day(edit dice, count)
  found = search(ships, opening)
  expect not found.is_empty()
  for at, choice in found {
    planned = (choice.plan.passages(:narrow) + choice.plan.passages(:wide)).flat_map(it => it.ships)
    expect planned.sorted_by(it => it.id) == ships
    expect choice.cost == keepers_totals(choice.plan, opening)
    expect found.count(it => is_as_good(it.cost, choice.cost)) == 1
    expect at == 0 or found[at - 1].cost.water < choice.cost.water
  }
}

test "Drought with Sprat held over has 14 ships, and so is searched ship by ship" {
  set_time_limit(120s)
  var season = Season()
  season.hold(3, named("Sprat"))
  found = search(season.ships(4), Opening { narrow: :sea, wide: :lake })
  expect found.map(it => (it.cost.water, it.cost.waiting))
    == [(720, 225), (760, 220), (840, 145), (960, 120)]
}
