import random
import ./canal { Level }
import ./helpers { Wish, down, keepers_totals, ships_from, up }

test "two ships can share and wait, or go apart and spill more" {
  found = search([down(1), down(2, arrives: 380)], Opening { narrow: :lake, wide: :lake })
  expect found.map(it => (it.cost.water, it.cost.waiting)) == [(120, 20), (320, 0)]
}

test "each plan has every ship, and buys less waiting with more water" (
  wishes: List<Wish>,
  opening: Opening,
) {
  ships = ships_from(wishes[..min(wishes.size, 5)])
  found = search(ships, opening)
  expect not found.is_empty()
  for at, choice in found {
    expect ships.all(ship => choice.plan.has(ship.id))
    expect choice.cost == Schedule(choice.plan, opening).cost()
    if at > 0 {
      change = choice.cost.minus(found[at - 1].cost)
      expect change.water > 0 and change.waiting < 0
    }
  }
}

// Most are short, some fit only the wide lane, and they come in no order, some at the same time.
fn drawn_day(edit dice: random.Rng, count: Size) -> (List<Ship>, Opening) {
  opening = Opening { narrow: Level.all[dice.below(2)], wide: Level.all[dice.below(2)] }
  first = [0, 360][dice.below(2)]
  ships = List.filled_by(count, id => {
    length = 50 + 10 * dice.below(if dice.chance(0.7) { 14 } else { 34 })
    arrives = first + 5 * dice.below(4 * count)
    Ship {
      ..up(id, length: length, beam: 10 + dice.below(37), arrives: arrives),
      from: Level.all[dice.below(2)],
    }
  })

  (ships, opening)
}

fn placings(ship: Ship, plan: Plan) -> List<Plan> {
  plan.all_spots().filter_map(spot => {
    var moved = plan
    moved.place([ship], spot) catch _ { return none }
    moved
  })
}

fn is_as_good(a: Cost, b: Cost) -> Bool { a.water <= b.water and a.waiting <= b.waiting }

test "on a very small day, the offers are just the plans that no other beats" {
  var dice = random.new(each(0..20))
  (ships, opening) = drawn_day(edit dice, each(0..=6))
  var plans: List<Plan> = [Plan()]
  for ship in ships { plans = plans.flat_map(plan => placings(ship, plan)) }

  var unbeaten = List<Cost>()
  for cost in plans.map(it => keepers_totals(it, opening)).sorted_by(it => (it.water, it.waiting)) {
    if not unbeaten.any(it => is_as_good(it, cost)) { unbeaten.push(cost) }
  }

  expect search(ships, opening).map(it => it.cost) == unbeaten
}

test "on a day of up to 13 ships, no few moves from an offer lead to a better plan" {
  set_time_limit(120s)
  var dice = random.new(each(0..4))
  (ships, opening) = drawn_day(edit dice, each(9, 11, 13))
  found = search(ships, opening)
  expect not found.is_empty()
  for offer in found {
    for _ in 0..20 {
      var plan = copy offer.plan
      for _ in 0..3 {
        ways =
          placings(ships[dice.below(ships.size)], plan).map(it => (it, keepers_totals(it, opening)))
        for (_, cost) in ways { expect found.any(it => is_as_good(it.cost, cost)) }
        plan = ways[dice.below(ways.size)].0
      }
    }
  }
}
