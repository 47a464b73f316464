// Makes up a day to practice on, with limits that can be met.
import random
import ./canal { Kind, Level, Ship }
import ./day { Day }
import ./schedule { Cost, Opening }
import ./trade_offs

const names: List<Text> = [
  "Aurora", "Basalt", "Cormorant", "Delta", "Egret", "Fathom", "Gannet", "Horizon", "Indigo",
  "Jasper",
]

pub fn from_seed(seed: Int) -> Day {
  var dice = random.new(seed)
  ships = roll_ships(edit dice)
  opening = Opening { narrow: Level.all[dice.below(2)], wide: Level.all[dice.below(2)] }

  // The limits leave a little slack around a plan from the thriftier half of those found.
  found = trade_offs.search(ships, opening)
  par = found[(found.size - 1) / 2].cost
  var made_up = Day(opening, Cost { water: par.water + 20, waiting: par.waiting + 15 })
  for ship in ships {
    made_up.admit(ship) catch _ { panic("the names are few, and differ") }
  }

  made_up
}

fn roll_ships(edit dice: random.Rng) -> List<Ship> {
  claim every ship in result { day.has_allowed_size(ship) }

  var ships = List<Ship>(), arrives = 6 * 60
  for id, name in names {
    length = 10 * if dice.chance(0.7) { 8 + dice.below(11) } else { 19 + dice.below(17) }
    kind = Kind.all[dice.below(Kind.all.size)]
    from = Level.all[dice.below(2)]
    ships.push(Ship { id, name, kind, length, beam: min(46, 4 + length / 8), from, arrives })
    arrives += 5 * (1 + dice.below(7))
  }

  ships
}

test "a made-up day's limits can be met" {
  made_up = from_seed(each(0..20))
  expect trade_offs.search(made_up.ships, made_up.opening).any(it => made_up.judge(it.plan) == :met)
}
