// What a plan comes to: the lockages of both lanes, and their cost in water and in waiting.
import ./canal { Lane, Level }
import ./lockages {
  Lockage, admits_ships_safely, carries, has_no_needless_turn, is_unbroken, keeps_time, level_after,
  waits,
}
import ./plan { Plan }
import ./reckoning

// Where each chamber stands when the day begins.
pub data Opening { narrow: Level, wide: Level }

pub fn Opening.level(self, lane: Lane) -> Level {
  if lane == :narrow { @narrow } else { @wide }
}

pub data Cost { water: Int, waiting: Int }

pub fn Cost.minus(self, other: Cost) -> Cost {
  Cost { water: @water - other.water, waiting: @waiting - other.waiting }
}

pub type Schedule { opening: Opening, narrow: List<Lockage>, wide: List<Lockage> }

pub fn Schedule.new(plan: Plan, opening: Opening) -> Schedule {
  // Each lane is worked from its own opening level, and carries just the plan's passages for it.
  claim is_unbroken(opening.narrow, result.lockages(:narrow))
  claim is_unbroken(opening.wide, result.lockages(:wide))
  claim every lane: Lane { admits_ships_safely(result.lockages(lane)) }
  claim every lane: Lane { carries(result.lockages(lane), plan.passages(lane)) }
  claim every lane: Lane { has_no_needless_turn(result.lockages(lane)) }
  claim every lane: Lane { keeps_time(lane, result.lockages(lane)) }

  // A ship that counts as planned is never left outside, or taken through twice.
  claim every id: Int {
    lockages.trips(result.lockages(:narrow), id) + lockages.trips(result.lockages(:wide), id)
      == Int(plan.has(id))
  }

  // The totals are those of this plan.
  claim result.cost().water == reckoning.water(plan, opening)
  claim result.wasted_water() == reckoning.wasted_water(plan, opening)
  claim result.cost().waiting == reckoning.waiting(plan, opening)
  claim every lane: Lane {
    (result.closing().level(lane) == :lake)
      == reckoning.is_full_after(opening.level(lane), plan.passages(lane))
  }

  claim result.water_left() == reckoning.water_left(plan, opening)

  // All that the chambers opened with or took from the lake is either counted or shown as left.
  claim result.cost().water + result.water_left()
    == 120 * (Int(opening.narrow == :lake) + rises(result.lockages(:narrow)))
      + 200 * (Int(opening.wide == :lake) + rises(result.lockages(:wide)))

  Schedule {
    opening,
    narrow: lockages.work_out(:narrow, opening.narrow, plan.passages(:narrow)),
    wide: lockages.work_out(:wide, opening.wide, plan.passages(:wide)),
  }
}

pub fn Schedule.lockages(self, lane: Lane) -> [Lockage] {
  if lane == :narrow { @narrow } else { @wide }
}

pub fn Schedule.water(self, lane: Lane) -> Int {
  @lockages(lane).count(lockage => lockage.is_drain()) * lane.water()
}

// The part of the water that goes to the sea with no ship in the chamber.
pub fn Schedule.wasted_water(self) -> Int {
  Lane.all.sum(lane => @lockages(lane).count(it => it.is_drain() and it.is_empty()) * lane.water())
}

// The water that stands in the chambers once the plan is over, which no total counts.
pub fn Schedule.water_left(self) -> Int {
  Lane.all.sum(lane => {
    if level_after(@opening.level(lane), @lockages(lane)) == :lake { lane.water() } else { 0 }
  })
}

// Where the plan leaves each chamber.
pub fn Schedule.closing(self) -> Opening {
  Opening { narrow: level_after(@opening.narrow, @narrow), wide: level_after(@opening.wide, @wide) }
}

pub fn Schedule.cost(self) -> Cost {
  // Each fall of the water counts once, whatever the chamber holds, and nothing else counts.
  claim result.water == 120 * falls(@narrow) + 200 * falls(@wide)
  claim result.waiting == waits(@narrow) + waits(@wide)

  Cost {
    water: @water(:narrow) + @water(:wide),
    waiting: @narrow.sum(it => it.waiting()) + @wide.sum(it => it.waiting()),
  }
}

// Nothing in the total offsets one ship's long wait.
pub proof fn no_wait_is_hidden(plan: Plan, opening: Opening, lane: Lane) {
  spec schedule = Schedule(plan, opening)
  claim every lockage in schedule.lockages(lane) {
    every ship in lockage.ships {
      0 <= lockage.starts - ship.arrives <= schedule.cost().waiting
    }
  }

  waits_add_up(schedule.narrow)
  waits_add_up(schedule.wide)
}

proof fn waits_add_up(worked: [Lockage]) {
  require admits_ships_safely(worked)
  claim waits(worked) >= 0
  claim every lockage in worked {
    every ship in lockage.ships { lockage.starts - ship.arrives <= waits(worked) }
  }
}

spec fn rises(worked: [Lockage]) -> Int { worked.count(lockage => lockage.from == :sea) }

spec fn falls(worked: [Lockage]) -> Int {
  worked.count(lockage => lockage.from == :lake and lockage.to() == :sea)
}
