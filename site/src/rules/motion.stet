// Where a chamber's water, gates and ships are at any instant of the day.
import ./canal { Level, sailing_minutes }
import ./lockages { Lockage, level_after }

// A gate opens at the start of the time for sailing, and closes at its end.
const gate_minutes = 1.5

pub type Stage = entering | turning | leaving

// `height` is from 0 at sea level to 1 at lake level, and a gate is from 0 if shut to 1 if open.
pub data Chamber { height: F64, sea_gate: F64 = 0.0, lake_gate: F64 = 0.0 }

pub fn under_way(lockages: [Lockage], now: F64) -> Lockage? {
  lockages.first_where(it => F64(it.starts) <= now < F64(it.ends))
}

pub fn chamber_at(opening: Level, lockages: [Lockage], now: F64) -> Chamber {
  lockage = under_way(lockages, now) else {
    done = lockages.filter(it => F64(it.ends) <= now)
    return Chamber { height: height_of(level_after(opening, done)) }
  }

  (turn_starts, turn_ends) = turning_times(lockage)
  entrance = gate_between(lockage.starts, turn_starts, now)
  exit = gate_between(turn_ends, lockage.ends, now)
  (sea_gate, lake_gate) = if lockage.from == :sea { (entrance, exit) } else { (exit, entrance) }
  Chamber { height: height_at(lockage, now), sea_gate, lake_gate }
}

// When the water begins to move, and when it stops.
pub fn turning_times(lockage: Lockage) -> (Int, Int) {
  sailing = if lockage.is_empty() { 0 } else { sailing_minutes }
  (lockage.starts + sailing, lockage.ends - sailing)
}

pub fn stage_at(lockage: Lockage, now: F64) -> Stage {
  (starts, ends) = turning_times(lockage)
  if now < F64(starts) { :entering } else if now < F64(ends) { :turning } else { :leaving }
}

// How much of the fill or the drain is done, from 0 to 1.
pub fn turned_at(lockage: Lockage, now: F64) -> F64 {
  (starts, ends) = turning_times(lockage)
  eased(F64(starts), F64(ends), now)
}

pub fn height_at(lockage: Lockage, now: F64) -> F64 {
  if lockage.is_drain() { 1.0 - turned_at(lockage, now) } else { turned_at(lockage, now) }
}

// It's -1 before the first gate, 0 in the chamber, and 1 beyond the second gate.
pub fn headway_at(lockage: Lockage, now: F64) -> F64 {
  (turn_starts, turn_ends) = turning_times(lockage)
  sailed_between(lockage.starts, turn_starts, now)
    + sailed_between(turn_ends, lockage.ends, now)
    - 1.0
}

pub fn height_of(level: Level) -> F64 {
  if level == :lake { 1.0 } else { 0.0 }
}

// Goes from 0 to 1 between two times, gently at each end.
pub fn eased(starts: F64, ends: F64, now: F64) -> F64 {
  share = ((now - starts) / (ends - starts)).clamp(0.0, 1.0)
  share * share * (3.0 - 2.0 * share)
}

fn sailed_between(starts: Int, ends: Int, now: F64) -> F64 {
  eased(F64(starts) + gate_minutes, F64(ends) - gate_minutes, now)
}

fn gate_between(opens: Int, shuts: Int, now: F64) -> F64 {
  (min(now - F64(opens), F64(shuts) - now) / gate_minutes).clamp(0.0, 1.0)
}
