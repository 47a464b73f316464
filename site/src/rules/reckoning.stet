// What a plan should cost, reckoned from just its passages and the opening levels. The claims hold
// the schedule's totals to this. So it has its own figures, and shares no code with the schedule.
import ./canal { Level }
import ./passage { Passage }
import ./plan { Plan }
import ./schedule { Opening }

// Each drain counts once, with or without a ship.
pub spec fn water(plan: Plan, opening: Opening) -> Int {
  120 * loaded_drains(plan.passages(:narrow))
    + 200 * loaded_drains(plan.passages(:wide))
    + wasted_water(plan, opening)
}

pub spec fn wasted_water(plan: Plan, opening: Opening) -> Int {
  120 * empty_drains(opening.narrow, plan.passages(:narrow))
    + 200 * empty_drains(opening.wide, plan.passages(:wide))
}

// The drains that take ships down.
pub spec fn loaded_drains(passages: [Passage]) -> Int {
  passages.count(passage => passage.ships[0].from == :lake)
}

// A chamber drains empty for ships that are going up, if it opened full or has just taken ships up.
pub spec fn empty_drains(opening: Level, passages: [Passage]) -> Int {
  last = passages.last() else return 0
  earlier = passages[..passages.size - 1]
  empty_drains(opening, earlier)
    + Int(is_full_after(opening, earlier) and last.ships[0].from == :sea)
}

pub spec fn is_full_after(opening: Level, passages: [Passage]) -> Bool {
  if passages.last() is some(last) { last.ships[0].from == :sea } else { opening == :lake }
}
