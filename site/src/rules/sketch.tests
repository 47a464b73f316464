import ./helpers { Wish, down, plan_from, ships_from, up }

test "a plan comes back from its sketch" (wishes: List<Wish>) {
  plan = plan_from(wishes)
  expect Sketch(plan).plan_for(ships_from(wishes)) == plan
}

test "a ship that's unknown, repeated, too wide or going the other way is left out" {
  ships = [up(1), down(2), up(3, beam: 40), up(4)]
  plan = Sketch { narrow: [[9], [], [3, 1, 2, 1, 4]], wide: [[1]] }.plan_for(ships)
  expect Sketch(plan) == Sketch { narrow: [[1, 4]] }
}
