// A day of one's own as it's saved. The text may have been changed by hand, so it isn't yet a Day.
import ./canal { Ship }
import ./day { Day, Limit, are_welcome, is_welcome, max_ships }
import ./schedule { Cost, Opening }

pub data SavedDay { ships: List<Ship>, opening: Opening, budget: Cost }
  where Limit.of(budget.water) is not none
    and Limit.of(budget.waiting) is not none
    and ships.size <= max_ships
    and every at in 1..ships.size { ships[at - 1].id < ships[at].id }

pub fn SavedDay.new(day: Day) -> SavedDay {
  SavedDay { ships: day.ships, opening: day.opening, budget: day.budget }
}

// Each ship is admitted afresh. One that's refused is left out, so that it doesn't cost the
// scheduler the rest of what was saved.
pub fn SavedDay.restore(self) -> Day {
  claim result.opening == @opening and result.budget == @budget
  claim if are_welcome(@ships) { result.ships == @ships }
  claim every ship in result.ships { @ships.has(ship) }
  claim every ship in @ships {
    if is_welcome(ship, @ships) { result.ships.has(ship) }
  }

  var restored = Day(@opening, @budget)
  for at, ship in @ships {
    invariant if are_welcome(@ships) { restored.ships == @ships[..at] }
    invariant restored.ships.size <= at
    invariant every kept in restored.ships {
      @ships.has(kept) and at > 0 and kept.id <= @ships[at - 1].id
    }

    invariant every seen in @ships[..at] {
      if is_welcome(seen, @ships) { restored.ships.has(seen) }
    }

    restored.admit(ship) catch _ { continue }
  }

  restored
}

pub fn SavedDay.left_out(self) -> List<Ship> {
  claim every ship in @ships { result.has(ship) != @restore().ships.has(ship) }

  kept = @restore().ships
  @ships.filter(ship => not kept.has(ship))
}

pub proof fn comes_back(day: Day) { claim SavedDay(day).restore() == day }
