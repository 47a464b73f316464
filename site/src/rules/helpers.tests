import random
import ./canal { Lane, Level, Meters, Ship, TimeOfDay }
import ./passage { Passage }
import ./plan { Plan, Spot }
import ./schedule { Cost, Opening }

// A ship on its way up from the sea.
pub fn up(id: Int, length: Meters = 100, beam: Meters = 20, arrives: TimeOfDay = 360) -> Ship {
  Ship { id, name: "Ship {id}", kind: :bulk, length, beam, from: :sea, arrives }
}

// A ship on its way down from the lake.
pub fn down(id: Int, length: Meters = 100, beam: Meters = 20, arrives: TimeOfDay = 360) -> Ship {
  Ship { ..up(id, length: length, beam: beam, arrives: arrives), from: :lake }
}

pub fn plan_of(narrow: List<List<Ship>>, wide: List<List<Ship>> = []) -> Plan {
  var plan = Plan()
  for index, ships in narrow { plan.place(ships, Spot { lane: :narrow, index }) }
  for index, ships in wide { plan.place(ships, Spot { lane: :wide, index }) }
  plan
}

// What a generated test makes a ship and its place from. The arrivals are close enough to clash.
pub data Wish {
  from: Level,
  length: Int where 50 <= it <= 280,
  arrives: Int where 0 <= it <= 300,
  lane: Lane,
  spot: u8,
}

pub fn ships_from(wishes: [Wish]) -> List<Ship> {
  List.filled_by(wishes.size, id => {
    wish = wishes[id]
    Ship { ..up(id, length: wish.length, arrives: wish.arrives), from: wish.from }
  })
}

// A ship whose wish is refused goes first in its lane.
pub fn plan_from(wishes: [Wish]) -> Plan {
  var plan = Plan()
  for at, ship in ships_from(wishes) {
    wish = wishes[at]
    spots = plan.spots(wish.lane)
    plan.place([ship], spots[Int(wish.spot) % spots.size]) catch _ { plan.place([ship], spots[0]) }
  }

  plan
}

pub fn plan_from_seed(seed: Int, ships: Size) -> Plan {
  var dice = random.new(seed)
  plan_from(List.filled_by(ships, _ => Wish {
    from: Level.all[dice.below(2)],
    length: 50 + dice.below(150),
    arrives: dice.below(300),
    lane: Lane.all[dice.below(2)],
    spot: u8(dice.below(256)),
  }))
}

pub fn keepers_totals(plan: Plan, opening: Opening) -> Cost {
  narrow = keep_lock(:narrow, opening.narrow, plan.passages(:narrow))
  wide = keep_lock(:wide, opening.wide, plan.passages(:wide))
  Cost { water: narrow.water + wide.water, waiting: narrow.waiting + wide.waiting }
}

// What the chambers opened with, and all that a keeper lets into them from the lake.
pub fn keepers_intake(plan: Plan, opening: Opening) -> Int {
  var cubic_meters = 0
  for (lane, area, level) in [
    (Lane.narrow, 300 * 40, opening.narrow),
    (Lane.wide, 400 * 50, opening.wide),
  ] {
    var height = if level == :lake { 10 } else { 0 }
    cubic_meters += area * height
    for passage in plan.passages(lane) {
      for next_height in if passage.ships[0].from == :lake { [10, 0] } else { [0, 10] } {
        cubic_meters += area * max(0, next_height - height)
        height = next_height
      }
    }
  }

  cubic_meters / 1000
}

// A lock keeper who goes through the day by the minute, and measures what leaves the chamber.
fn keep_lock(lane: Lane, opening: Level, passages: [Passage]) -> Cost {
  (area, turn) = if lane == :narrow { (300 * 40, 15) } else { (400 * 50, 20) }
  var height = if opening == :lake { 10 } else { 0 }
  var now = 0, cubic_meters = 0, waiting = 0
  for passage in passages {
    outside = if passage.ships[0].from == :lake { 10 } else { 0 }
    if height != outside { now += turn }
    while passage.ships.any(ship => ship.arrives > now) { now += 1 }
    for ship in passage.ships { waiting += now - ship.arrives }

    for next_height in [outside, 10 - outside] {
      cubic_meters += area * max(0, height - next_height)
      height = next_height
    }

    now += 10 + turn + 10
  }

  Cost { water: cubic_meters / 1000, waiting }
}
