import ./helpers { Wish, down, ships_from }

test "two ships can share and wait, or go apart and spill more" {
  found = search([down(1), down(2, arrives: 380)], Opening { narrow: :lake, wide: :lake })
  expect found.map(it => (it.cost.water, it.cost.waiting)) == [(120, 20), (320, 0)]
}

test "each plan has every ship, and buys less waiting with more water" (
  wishes: List<Wish>,
  opening: Opening,
) {
  ships = ships_from(wishes[..min(wishes.size, 5)])
  found = search(ships, opening)
  expect not found.is_empty()
  for at, choice in found {
    expect ships.all(ship => choice.plan.has(ship.id))
    expect choice.cost == Schedule(choice.plan, opening).cost()
    if at > 0 {
      change = choice.cost.minus(found[at - 1].cost)
      expect change.water > 0 and change.waiting < 0
    }
  }
}
