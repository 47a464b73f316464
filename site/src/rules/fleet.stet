// The season's ships, and the day on which each of them is due.
import ./canal { Ship }
import ./lessons { Lesson }

pub const day_count = 5
pub const last_day = day_count - 1

// A day of the season, counted from 0.
pub type DayIndex = Int where 0 <= it < day_count

pub const all_days: List<DayIndex> = [0, 1, 2, 3, 4]

pub fn lesson_on(day: DayIndex) -> Lesson { Lesson.all[day] }

// When a ship that was held over arrives on the next day.
pub const morning = 6 * 60

// Each set day numbers its ships from 0, which would clash once a ship is held over. So here the
// first day's ids begin at 100, and the second's at 200. That also keeps a day of the season from
// ever equalling a practice day, so a search or a ship in hand doesn't pass from one to the other.
pub const all_ships: List<Ship> = all_days.flat_map(day => {
  lesson_on(day).day().ships.map(ship => Ship { ..ship, id: 100 * (day + 1) + ship.id })
})

claim all_ships.size == 48
claim every ship in all_ships { 0 <= home_day(ship.id) < 5 }
claim every ship in all_ships { all_ships.count(it => it.id == ship.id) == 1 }

// The day that a ship belongs to, on which it's due unless it's held over.
pub fn home_day(id: Int) -> Int { id / 100 - 1 }

// `held` has the ids of the ships that are held over.
pub fn due_on(day: DayIndex, held: [Int]) -> List<Ship> {
  claim every ship in result { is_due(ship, day, held.has(ship.id)) }
  claim every ship: Ship {
    if is_due(ship, day, held.has(ship.id)) { result.has(ship) }
  }

  claim every ship in all_ships {
    result.count(it => it.id == ship.id) == Int(day == home_day(ship.id) + Int(held.has(ship.id)))
  }

  all_ships
    .filter(ship => home_day(ship.id) + Int(held.has(ship.id)) == day)
    .map(ship => if held.has(ship.id) { Ship { ..ship, arrives: morning } } else { ship })
}

// A ship is due on its home day at its own time, or on the next at 06:00 if it's held.
pub spec fn is_due(ship: Ship, day: Int, is_held: Bool) -> Bool {
  opaque

  claim if result { day == home_day(ship.id) + Int(is_held) }

  day == home_day(ship.id) + Int(is_held) and any own in all_ships {
    ship == if is_held { Ship { ..own, arrives: 360 } } else { own }
  }
}

pub proof fn ids_differ(one: Ship, other: Ship, day: Int, is_held: Bool) {
  require is_due(one, day, is_held) and is_due(other, day, is_held) and one.id == other.id
  claim one == other
}
