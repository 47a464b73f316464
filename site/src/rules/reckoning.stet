// What a plan should cost, reckoned from just its passages and the opening levels. The claims hold
// the schedule's totals to this. So it has its own figures, and shares no code with the schedule.
import ./canal { Lane, Level }
import ./passage { Passage }
import ./plan { Plan }
import ./schedule { Opening }

// Each drain counts once, with or without a ship.
pub spec fn water(plan: Plan, opening: Opening) -> Int {
  120 * loaded_drains(plan.passages(:narrow))
    + 200 * loaded_drains(plan.passages(:wide))
    + wasted_water(plan, opening)
}

pub spec fn wasted_water(plan: Plan, opening: Opening) -> Int {
  120 * empty_drains(opening.narrow, plan.passages(:narrow))
    + 200 * empty_drains(opening.wide, plan.passages(:wide))
}

// One drain's worth for each chamber that ends at lake level.
pub spec fn water_left(plan: Plan, opening: Opening) -> Int {
  120 * Int(is_full_after(opening.narrow, plan.passages(:narrow)))
    + 200 * Int(is_full_after(opening.wide, plan.passages(:wide)))
}

pub spec fn waiting(plan: Plan, opening: Opening) -> Int {
  lane_waiting(:narrow, opening.narrow, plan.passages(:narrow))
    + lane_waiting(:wide, opening.wide, plan.passages(:wide))
}

// The drains that take ships down.
pub spec fn loaded_drains(passages: [Passage]) -> Int {
  passages.count(passage => passage.ships[0].from == :lake)
}

// A chamber drains empty for ships that are going up, if it opened full or has just taken ships up.
pub spec fn empty_drains(opening: Level, passages: [Passage]) -> Int {
  last = passages.last() else return 0
  earlier = passages[..passages.size - 1]
  empty_drains(opening, earlier)
    + Int(is_full_after(opening, earlier) and last.ships[0].from == :sea)
}

pub spec fn is_full_after(opening: Level, passages: [Passage]) -> Bool {
  if passages.last() is some(last) { last.ships[0].from == :sea } else { opening == :lake }
}

// Each ship waits from its arrival until its passage begins.
pub spec fn lane_waiting(lane: Lane, opening: Level, passages: [Passage]) -> Int {
  last = passages.last() else return 0
  earlier = passages[..passages.size - 1]
  begins = begins_at(lane, is_full_after(opening, earlier), clear_at(lane, opening, earlier), last)
  lane_waiting(lane, opening, earlier) + last.ships.sum(ship => begins - ship.arrives)
}

// When the last of these ships have sailed in, been raised or lowered, and sailed out.
pub spec fn clear_at(lane: Lane, opening: Level, passages: [Passage]) -> Int {
  last = passages.last() else return 0
  earlier = passages[..passages.size - 1]
  begins = begins_at(lane, is_full_after(opening, earlier), clear_at(lane, opening, earlier), last)
  begins + 10 + turn_minutes(lane) + 10
}

// A passage begins once its chamber is clear and at the right level, and its last ship has come.
pub spec fn begins_at(lane: Lane, is_full: Bool, clear: Int, passage: Passage) -> Int {
  is_level = is_full == (passage.ships[0].from == :lake)
  ready = if is_level { clear } else { clear + turn_minutes(lane) }
  max(ready, passage.ships.map(ship => Int(ship.arrives)).max() else 0)
}

pub spec fn turn_minutes(lane: Lane) -> Int {
  if lane == :narrow { 15 } else { 20 }
}
