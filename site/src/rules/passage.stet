// Which ships may go through a chamber together.
import ./canal { Lane, Level, Ship, end_clearance, side_clearance }

pub type Refusal = no_ships | same_ship_twice | too_wide | opposite_ways | too_long(excess: Int)

// Ships that lie bow to stern in one chamber. Only this file can make one.
pub type Passage { pub readonly lane: Lane, pub readonly ships: List<Ship> }
  claim @ships.size > 0
  claim every id: Int { times_listed(@ships, id) <= 1 }
  claim every ship in @ships { ship.from == @ships[0].from }
  claim every ship in @ships { ship.beam + 2 * side_clearance <= @lane.width }
  claim @ships.sum(ship => Int(ship.length)) + (@ships.size + 1) * end_clearance <= @lane.length

// The sizes are written out, so that a slip in the lock's own figures breaks a proof.
pub spec fn may_share(lane: Lane, ships: [Ship]) -> Bool {
  (length, width) = if lane == :narrow { (300, 40) } else { (400, 50) }
  ships.size > 0
    and ships.all(ship => ships.count(it => it.id == ship.id) <= 1)
    and ships.all(ship => ship.from == ships[0].from)
    and ships.all(ship => 2 + ship.beam + 2 <= width)
    and ships.sum(ship => Int(ship.length)) + (ships.size + 1) * 10 <= length
}

pub fn Passage.new(lane: Lane, take ships: List<Ship>) -> Passage {
  // Ships that may share are never turned away.
  claim succeeds == may_share(lane, ships)
  claim if succeeds { result.lane == lane and result.ships == ships }

  // Those that are turned away are given a true reason.
  claim if fails reason { is_true_reason(reason, lane, ships) }

  first = ships.first() else fail Refusal.no_ships
  if ships.any(ship => times_listed(ships, ship.id) > 1) { fail Refusal.same_ship_twice }
  if ships.any(ship => ship.beam > max_beam(lane)) { fail Refusal.too_wide }
  if ships.any(ship => ship.from != first.from) { fail Refusal.opposite_ways }

  excess = length_needed(ships) - lane.length
  if excess > 0 { fail Refusal.too_long(excess) }
  Passage { lane, ships }
}

pub spec fn is_true_reason(reason: Refusal, lane: Lane, ships: [Ship]) -> Bool {
  match reason {
    :no_ships => ships.size == 0
    :same_ship_twice => ships.any(ship => ships.count(it => it.id == ship.id) > 1)
    :too_wide => ships.any(ship => 2 + ship.beam + 2 > lane.width)
    :opposite_ways => ships.any(it => it.from == :sea) and ships.any(it => it.from == :lake)
    :too_long(excess) =>
      excess > 0 and ships.sum(it => Int(it.length)) + (ships.size + 1) * 10 == lane.length + excess
  }
}

// This covers a passage that was made in any way, such as by `without`.
pub proof fn keeps_the_rule(passage: Passage) {
  claim may_share(passage.lane, passage.ships)

  prove every ship in passage.ships { times_listed(passage.ships, ship.id) <= 1 }
}

pub proof fn first_few_may_share(lane: Lane, ships: [Ship], count: Int) {
  require may_share(lane, ships) and 0 < count <= ships.size
  claim may_share(lane, ships[..count])
}

// What's left once some ships have gone, or none if that's nothing.
pub fn Passage.without(self, leaving: [Ship]) -> Passage? {
  claim every id: Int {
    left = if result is some(rest) { times_listed(rest.ships, id) } else { 0 }
    left == if times_listed(leaving, id) > 0 { 0 } else { times_listed(@ships, id) }
  }

  ships = @ships.filter(ship => times_listed(leaving, ship.id) == 0)
  if ships.is_empty() { none } else { Passage { lane: @lane, ships } }
}

// The level at which the ships come in.
pub fn Passage.from(self) -> Level { @ships[0].from }

// The passage can't begin until its last ship has arrived.
pub fn Passage.ready_at(self) -> Int {
  claim every ship in @ships { ship.arrives <= result }
  claim any ship in @ships { ship.arrives == result }

  @ships.max_by(ship => ship.arrives)?.arrives else panic("a passage has a ship")
}

// The length of the longest ship that could still join.
pub fn Passage.room(self) -> Int {
  claim every ship: Ship {
    if may_share(@lane, [ship]) and ship.from == @from() and times_listed(@ships, ship.id) == 0 {
      may_share(@lane, @ships + [ship]) == (ship.length <= result)
    }
  }

  max(0, @lane.length - length_needed(@ships) - end_clearance)
}

pub fn times_listed(ships: [Ship], id: Int) -> Int { ships.count(ship => ship.id == id) }

pub fn max_beam(lane: Lane) -> Int { lane.width - 2 * side_clearance }
pub fn max_length(lane: Lane) -> Int { lane.length - 2 * end_clearance }

pub fn fits_alone(ship: Ship, lane: Lane) -> Bool {
  ship.beam <= max_beam(lane) and ship.length <= max_length(lane)
}

// Each ship has a gap ahead of it, and the last has one astern too.
fn length_needed(ships: [Ship]) -> Int {
  ships.sum(ship => Int(ship.length)) + (ships.size + 1) * end_clearance
}
