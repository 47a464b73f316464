// Works out all that one chamber does to carry its passages, and when.
import ./canal { Lane, Level, Ship, sailing_minutes }
import ./passage { Passage, times_listed }
import ./reckoning

// One fill or one drain. Any ships begin to sail in when it starts, and are out when it ends.
pub data Lockage { from: Level, ships: List<Ship>, starts: Int, ends: Int }

pub fn Lockage.to(self) -> Level {
  claim result != @from

  @from.other()
}

pub fn Lockage.is_drain(self) -> Bool { @from == :lake }
pub fn Lockage.is_empty(self) -> Bool { @ships.is_empty() }
pub fn Lockage.wait_of(self, ship: Ship) -> Int { @starts - ship.arrives }
pub fn Lockage.waiting(self) -> Int { @ships.sum(ship => @wait_of(ship)) }

// Where the water stands once these lockages are over.
pub fn level_after(opening: Level, lockages: [Lockage]) -> Level {
  lockages.last()?.to() else opening
}

pub fn work_out(lane: Lane, opening: Level, passages: [Passage]) -> List<Lockage> {
  claim is_unbroken(opening, result)
  claim admits_ships_safely(result)
  claim carries(result, passages)
  claim has_no_needless_turn(result)
  claim keeps_time(lane, result)
  claim is_water_conserved(opening, result)
  claim drains_as_reckoned(opening, result, passages)
  claim waits_as_reckoned(lane, opening, result, passages)
  claim every id: Int {
    trips(result, id) == passages.sum(it => times_listed(it.ships, id))
  }

  var lockages = List<Lockage>()
  for at, passage in passages {
    invariant is_water_conserved(opening, lockages)
    invariant drains_as_reckoned(opening, lockages, passages[..at])
    invariant waits_as_reckoned(lane, opening, lockages, passages[..at])
    invariant carries(lockages, passages[..at])
    invariant every id: Int {
      trips(lockages, id) == passages[..at].sum(it => times_listed(it.ships, id))
    }

    level = level_after(opening, lockages)
    is_turned = level != passage.from()
    free_at = (lockages.last()?.ends else 0) + if is_turned { lane.turn_minutes } else { 0 }
    starts = max(free_at, passage.ready_at())

    // The empty chamber is turned while the ships are on their way, if there's time for that.
    if is_turned {
      lockages.push(Lockage {
        from: level,
        ships: [],
        starts: starts - lane.turn_minutes,
        ends: starts,
      })
    }

    prove carries(lockages, passages[..at])
    ends = starts + sailing_minutes + lane.turn_minutes + sailing_minutes
    lockages.push(Lockage { from: passage.from(), ships: passage.ships, starts, ends })
  }

  lockages
}

// A passage and its place in the lane, with its own lockage and any empty one that it needed first.
pub data Turn { index: Size, passage: Passage, empty: Lockage?, loaded: Lockage }

// Pairs passages with the lockages that were worked out from them.
pub fn turns(passages: [Passage], lockages: [Lockage]) -> List<Turn> {
  spec belong_together = carries(lockages, passages) and has_no_needless_turn(lockages)

  // The lanes are drawn from these, so none of the lockages is lost, repeated or misplaced.
  claim if belong_together {
    unpaired(result) == lockages and result.size == passages.size
  }

  claim every at, turn in result {
    turn.index == at and passages.get(at) == turn.passage and (turn.empty?.ships.size else 0) == 0
  }

  claim if belong_together {
    every turn in result { turn.loaded.ships == turn.passage.ships }
  }

  var found = List<Turn>(), empty: Lockage? = none
  for at, lockage in lockages {
    invariant empty
      == if at > 0 and lockages[at - 1].ships.size == 0 { some(lockages[at - 1]) } else { none }
    invariant if belong_together { unpaired(found) == lockages[..at - Int(empty is not none)] }
    invariant found.map(it => it.loaded.ships)
      == lockages[..at].filter(it => it.ships.size > 0).map(it => it.ships)

    if lockage.is_empty() {
      empty = lockage
    } else {
      index = found.size
      found.push(Turn { index, passage: passages[index], empty: empty.take(), loaded: lockage })
    }
  }

  found
}

spec fn unpaired(paired: [Turn]) -> [Lockage] {
  paired.flat_map(turn => if turn.empty is some(empty) {
    [empty, turn.loaded]
  } else {
    [turn.loaded]
  })
}

// Each lockage begins where the one before left the water, and only once that's over.
pub spec fn is_unbroken(opening: Level, lockages: [Lockage]) -> Bool {
  (lockages.size == 0 or lockages[0].from == opening) and every at in 1..lockages.size {
    lockages[at].from == lockages[at - 1].to() and lockages[at - 1].ends <= lockages[at].starts
  }
}

// A ship enters only a chamber that stands at its own level, and never before it has arrived.
pub spec fn admits_ships_safely(lockages: [Lockage]) -> Bool {
  every lockage in lockages {
    every ship in lockage.ships { ship.from == lockage.from and ship.arrives <= lockage.starts }
  }
}

// The passages are all carried, in their order, and no other ship is.
pub spec fn carries(lockages: [Lockage], passages: [Passage]) -> Bool {
  lockages.filter(it => it.ships.size > 0).map(it => it.ships) == passages.map(it => it.ships)
}

// Nothing starts before midnight or is cut short, and an empty lockage ends as its passage begins.
pub spec fn keeps_time(lane: Lane, lockages: [Lockage]) -> Bool {
  every at, lockage in lockages {
    sailing = if lockage.ships.size == 0 { 0 } else { 10 + 10 }
    lockage.starts >= 0
      and lockage.ends == lockage.starts + reckoning.turn_minutes(lane) + sailing
      and if at > 0 and lockages[at - 1].ships.size == 0 { lockages[at - 1].ends == lockage.starts }
  }
}

// How many times a ship is taken through.
pub spec fn trips(lockages: [Lockage], id: Int) -> Int {
  lockages.sum(lockage => lockage.ships.count(ship => ship.id == id))
}

// An empty lockage is only ever made for a passage that comes right after it.
pub spec fn has_no_needless_turn(lockages: [Lockage]) -> Bool {
  every at in 0..lockages.size {
    if lockages[at].ships.size == 0 { at + 1 < lockages.size and lockages[at + 1].ships.size > 0 }
  }
}

// The minutes from each ship's arrival until it enters, added up.
pub spec fn waits(lockages: [Lockage]) -> Int {
  lockages.sum(lockage => lockage.ships.sum(ship => lockage.starts - ship.arrives))
}

spec fn drains_as_reckoned(opening: Level, lockages: [Lockage], passages: [Passage]) -> Bool {
  empty = reckoning.empty_drains(opening, passages)
  lockages.count(it => it.is_drain() and it.is_empty()) == empty
    and lockages.count(it => it.is_drain()) == empty + reckoning.loaded_drains(passages)
    and (level_after(opening, lockages) == :lake) == reckoning.is_full_after(opening, passages)
}

spec fn waits_as_reckoned(
  lane: Lane,
  opening: Level,
  lockages: [Lockage],
  passages: [Passage],
) -> Bool {
  waits(lockages) == reckoning.lane_waiting(lane, opening, passages)
    and (lockages.last()?.ends else 0) == reckoning.clear_at(lane, opening, passages)
}

// What a chamber held when it opened, or has taken from the lake since, has either been drained
// once or is still in it.
spec fn is_water_conserved(opening: Level, lockages: [Lockage]) -> Bool {
  lockages.count(it => it.from == :sea) + Int(opening == :lake)
    == lockages.count(it => it.is_drain()) + Int(level_after(opening, lockages) == :lake)
}
