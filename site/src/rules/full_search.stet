// Finds the best plans that there are, on a day that's small enough. The lanes don't affect each
// other, so it works out how each could best take every set of the ships, and then gives each set
// to the narrow lane and the rest to the wide.
import ./canal { Lane, Level, Ship, sailing_minutes }
import ./passage { Passage }
import ./schedule { Opening }
import ./sketch { Sketch }

// The work more than doubles with each ship. This is enough for the busiest set day.
pub const max_ships = 13

// Some of the day's ships, with a bit for each.
type ShipSet = u16

// Ships that may share a passage. `arrivals` is the sum of their times.
data Group { members: ShipSet, count: Int, from: Level, ready_at: Int, arrivals: Int }

// One way for a lane to take a set of ships, and how that leaves it. It's the run at index
// `earlier` among those for the set without `last`, and then a passage for `last`.
data Run { water: Int, waiting: Int, level: Level, free_at: Int, last: ShipSet, earlier: Int }

// A whole plan, by the narrow lane's ships and the index of each lane's run.
data Split { waiting: Int, in_narrow: ShipSet, narrow: Int, wide: Int }

// Every plan is matched or beaten, in both water and waiting, by one of these.
pub fn sketches(ships: [Ship], opening: Opening) -> List<Sketch> {
  require ships.size <= max_ships

  narrow = best_runs(:narrow, opening.narrow, ships)
  wide = best_runs(:wide, opening.wide, ships)
  everyone = ShipSet(narrow.size - 1)
  var by_water = Map<Int, Split>()
  for in_narrow in 0..=everyone {
    for at, one in narrow[in_narrow] {
      for other_at, other in wide[everyone - in_narrow] {
        (water, waiting) = (one.water + other.water, one.waiting + other.waiting)
        if by_water.get(water) is some(best) and best.waiting <= waiting { continue }
        by_water[water] = Split { waiting, in_narrow, narrow: at, wide: other_at }
      }
    }
  }

  by_water.values().map(split => Sketch {
    narrow: passages(narrow, split.in_narrow, split.narrow, ships),
    wide: passages(wide, everyone - split.in_narrow, split.wide, ships),
  })
}

// For each set of ships, the runs that no other beats.
fn best_runs(lane: Lane, opening: Level, ships: [Ship]) -> List<List<Run>> {
  sets = ShipSet(1) << ships.size
  groups =
    List.filled_by(sets, it => ShipSet(it)).filter_map(members => group(lane, members, ships))
  var runs: List<List<Run>> = [
    [Run { water: 0, waiting: 0, level: opening, free_at: 0, last: 0, earlier: 0 }],
  ]
  for taken in 1..sets {
    var kept = List<Run>()
    for last in groups {
      if (last.members & taken) != last.members { continue }
      for earlier, run in runs[taken - last.members] {
        longer = run.followed_by(last, lane, earlier)
        if kept.any(it => it.beats(longer)) { continue }
        kept.retain(it => not longer.beats(it))
        kept.push(longer)
      }
    }

    runs.push(kept)
  }

  runs
}

fn group(lane: Lane, members: ShipSet, ships: [Ship]) -> Group? {
  shared = Passage(lane, among(members, ships)) catch _ { return none }
  Group {
    members,
    count: shared.ships.size,
    from: shared.from(),
    ready_at: shared.ready_at(),
    arrivals: shared.ships.sum(ship => Int(ship.arrives)),
  }
}

// This restates the timing and the water of `lockages.work_out`. That lists a lane's lockages from
// the start of the day, which is too slow for the great many runs that are tried here, each just
// one passage longer than another. A test in full_search.tests holds the two together. Should they
// still differ, the search could miss a better plan, but it couldn't misprice one, since
// trade_offs.stet costs each offer afresh.
fn Run.followed_by(self, next: Group, lane: Lane, earlier: Int) -> Run {
  starts = max(@free_at + if @level != next.from { lane.turn_minutes } else { 0 }, next.ready_at)

  // The chamber drains once if it's full or has to be, since it never drains both empty and loaded.
  Run {
    water: @water + if @level == :lake or next.from == :lake { lane.water() } else { 0 },
    waiting: @waiting + next.count * starts - next.arrivals,
    level: next.from.other(),
    free_at: starts + sailing_minutes + lane.turn_minutes + sailing_minutes,
    last: next.members,
    earlier,
  }
}

// Whatever passages come next, they do no worse after this run than after the other.
fn Run.beats(self, other: Run) -> Bool {
  @waiting <= other.waiting
    and @water <= other.water
    and @free_at <= other.free_at
    and @level == other.level
}

// The ids of the ships in each of a run's passages.
fn passages(runs: [List<Run>], taken: ShipSet, at: Int, ships: [Ship]) -> List<List<Int>> {
  if taken == 0 { return [] }
  run = runs[taken][at]
  var ids = passages(runs, taken - run.last, run.earlier, ships)
  ids.push(among(run.last, ships).map(ship => ship.id))
  ids
}

fn among(members: ShipSet, ships: [Ship]) -> List<Ship> {
  var found = List<Ship>()
  for at, ship in ships {
    if ((members >> at) & 1) == 1 { found.push(ship) }
  }

  found
}
