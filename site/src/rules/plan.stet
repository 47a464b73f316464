// The order of the passages in each lane, and the moves that change it: `place`, `remove` and
// `correct`. After those come the spec functions that their claims use, and then their helpers.
import ./canal { Lane, Ship }
import ./passage { Passage, Refusal, is_true_reason, may_share, times_listed }

part plan_lemmas

// Where ships can be put: in a new passage ahead of the one at `index`, or in that passage itself.
// The index is into the lane as it stands, before the ships have left their old places.
pub data Spot { lane: Lane, index: Size, joins: Bool = false }

pub type Plan { narrow: List<Passage>, wide: List<Passage> }
  claim every passage in @narrow { passage.lane == :narrow }
  claim every passage in @wide { passage.lane == :wide }
  // No ship goes through twice.
  claim every id: Int { bookings_in(@narrow, id) + bookings_in(@wide, id) <= 1 }

pub fn Plan.new() -> Plan { Plan { narrow: [], wide: [] } }

pub fn Plan.passages(self, lane: Lane) -> [Passage] {
  if lane == :narrow { @narrow } else { @wide }
}

// The ids of the ships in each of a lane's passages.
pub fn Plan.ids(self, lane: Lane) -> List<List<Int>> {
  @passages(lane).map(passage => passage.ships.map(ship => ship.id))
}

pub fn Plan.bookings(self, id: Int) -> Int { bookings_in(@narrow, id) + bookings_in(@wide, id) }
pub fn Plan.has(self, id: Int) -> Bool { @bookings(id) > 0 }
pub fn Plan.is_empty(self) -> Bool { @narrow.is_empty() and @wide.is_empty() }

// Each planned ship is one of these, and doesn't just have the same id.
pub spec fn Plan.draws_on(self, ships: [Ship]) -> Bool {
  are_among(lineup(@narrow), ships) and are_among(lineup(@wide), ships)
}

pub fn Plan.lane_of(self, id: Int) -> Lane? {
  Lane.all.first_where(lane => bookings_in(@passages(lane), id) > 0)
}

// Every spot in a lane, from first to last.
pub fn Plan.spots(self, lane: Lane) -> List<Spot> {
  claim every spot: Spot { result.has(spot) == (spot.lane == lane and @has_spot(spot)) }

  spots = List.filled_by(2 * @passages(lane).size + 1, at => Spot {
    lane,
    index: at / 2,
    joins: at % 2 == 1,
  })

  prove every spot: Spot {
    if spot.lane == lane and @has_spot(spot) { spots[2 * spot.index + Int(spot.joins)] == spot }
  }

  spots
}

pub fn Plan.all_spots(self) -> List<Spot> {
  claim every spot: Spot { result.has(spot) == @has_spot(spot) }

  @spots(:narrow) + @spots(:wide)
}

pub spec fn Plan.has_spot(self, spot: Spot) -> Bool {
  spot.index + Int(spot.joins) <= @passages(spot.lane).size
}

// The ships that a spot is with or just ahead of. There are none at the end of a lane.
pub fn Plan.ships_at(self, spot: Spot) -> List<Ship> {
  @passages(spot.lane).get(spot.index)?.ships else []
}

// The spot at which a whole passage takes the place of the one at `index`, or comes last if there's
// none. That's after a later passage of its own lane, since they all move up once it has left.
pub fn Plan.spot_in_place_of(self, lane: Lane, index: Size, moving: [Ship]) -> Spot {
  comes_from_ahead = @passages(lane)[..index].any(passage => passage.ships == moving)
  Spot { lane, index: index + Int(comes_from_ahead) }
}

// Moves ships to a spot, from the arrivals or from wherever they were in the plan.
pub fn Plan.place(edit self, ships: [Ship], spot: Spot) {
  require spot.index + Int(spot.joins) <= @passages(spot.lane).size
  claim if fails { identical(self, old self) }

  // The ships that were moved are in the plan, and no other has come or gone.
  claim if succeeds {
    every id: Int {
      @bookings(id) == if times_listed(ships, id) > 0 { 1 } else { (old self).bookings(id) }
    }
  }

  // A move that fits is never refused, and lands where it was aimed.
  claim succeeds == may_share(spot.lane, partners_at((old self).passages(spot.lane), spot) + ships)
  claim if succeeds { is_move(old self, ships, spot, self) }
  claim if fails reason {
    is_true_reason(reason, spot.lane, partners_at((old self).passages(spot.lane), spot) + ships)
  }

  // There's no other plan that this move could have led to.
  claim every after: Plan {
    if is_move(old self, ships, spot, after) { succeeds and self == after }
  } by {
    move_fits(old self, ships, spot, after)
  }

  changed = with_ships(@passages(spot.lane), ships, spot)
  self = match spot.lane {
    :narrow => Plan { narrow: changed, wide: without(@wide, ships) }
    :wide => Plan { narrow: without(@narrow, ships), wide: changed }
  }
}

// Sends ships back to the arrivals.
pub fn Plan.remove(edit self, ships: [Ship]) {
  claim every id: Int {
    @bookings(id) == if times_listed(ships, id) > 0 { 0 } else { (old self).bookings(id) }
  }

  claim every lane: Lane {
    lineup(@passages(lane)) == lineup_without((old self).passages(lane), ships)
  }

  self = Plan { narrow: without(@narrow, ships), wide: without(@wide, ships) }
}

// Gives its details to the planned ship that has its id, if there's one. Should it no longer fit
// its passage, it's the one that goes back to the arrivals, and the result says why.
pub fn Plan.correct(edit self, ship: Ship) -> Refusal? {
  // It leaves just when its passage would break the rule on sharing, and for a true reason.
  claim (result is none) == (all_fit_with(old @narrow, ship) and all_fit_with(old @wide, ship))
  claim if result is some(reason) {
    is_misfit(reason, old @narrow, ship) or is_misfit(reason, old @wide, ship)
  }

  // The others keep their details, lanes, partners and order, and so does a ship that stays.
  claim every lane: Lane {
    before = (old self).passages(lane)
    lineup(@passages(lane))
      == if result is none {
        lineup_corrected(before, ship)
      } else {
        lineup_without(before, [ship])
      }
  }

  // No other ship comes or goes, and this one doesn't go without a word.
  claim every id: Int {
    @bookings(id) == if id == ship.id and result is not none { 0 } else { (old self).bookings(id) }
  }

  // The plan holds only the corrected day's ships, so it comes back the same once it's saved.
  claim every ships: List<Ship> {
    if (old self).draws_on(ships) { @draws_on(with_details(ships, ship)) }
  }

  prove every ships: List<Ship> {
    if @draws_on(ships) {
      stay_among(@narrow, ship, ships) and stay_among(@wide, ship, ships)
    }
  } by {
    corrected_are_among(@narrow, ship, ships)
    corrected_are_among(@wide, ship, ships)
  }

  (narrow, wide) = (corrected(@narrow, ship), corrected(@wide, ship)) catch reason {
    @remove([ship])
    return reason
  }

  self = Plan { narrow, wide }
  none
}

// The ships are at the spot, and all the others have kept their lanes, partners and order.
pub spec fn is_move(before: Plan, ships: [Ship], spot: Spot, after: Plan) -> Bool {
  other: Lane = if spot.lane == :narrow { :wide } else { :narrow }
  before.has_spot(spot)
    and lineup(after.passages(spot.lane)) == lineup_with(before.passages(spot.lane), ships, spot)
    and lineup(after.passages(other)) == lineup_without(before.passages(other), ships)
}

// The ships of each passage.
pub spec fn lineup(passages: [Passage]) -> [[Ship]] { passages.map(it => it.ships) }

pub spec fn lineup_without(passages: [Passage], leaving: [Ship]) -> [[Ship]] {
  passages
    .map(it => it.ships.filter(ship => times_listed(leaving, ship.id) == 0))
    .filter(it => it.size > 0)
}

spec fn lineup_with(passages: [Passage], ships: [Ship], spot: Spot) -> [[Ship]] {
  require spot.index + Int(spot.joins) <= passages.size

  lineup_without(passages[..spot.index], ships)
    + [partners_at(passages, spot) + ships]
    + lineup_without(passages[spot.index + Int(spot.joins)..], ships)
}

pub spec fn partners_at(passages: [Passage], spot: Spot) -> [Ship] {
  if spot.joins and passages.get(spot.index) is some(passage) { passage.ships } else { [] }
}

pub spec fn with_details(ships: [Ship], ship: Ship) -> [Ship] {
  ships.map(it => if it.id == ship.id { ship } else { it })
}

spec fn lineup_corrected(passages: [Passage], ship: Ship) -> [[Ship]] {
  passages.map(it => with_details(it.ships, ship))
}

spec fn all_fit_with(passages: [Passage], ship: Ship) -> Bool {
  every passage in passages { may_share(passage.lane, with_details(passage.ships, ship)) }
}

spec fn is_misfit(reason: Refusal, passages: [Passage], ship: Ship) -> Bool {
  any passage in passages {
    times_listed(passage.ships, ship.id) > 0
      and is_true_reason(reason, passage.lane, with_details(passage.ships, ship))
  }
}

spec fn are_among(groups: [[Ship]], ships: [Ship]) -> Bool {
  every group in groups {
    every ship in group { ships.has(ship) }
  }
}

fn corrected(passages: [Passage], ship: Ship) -> List<Passage> {
  claim if succeeds { lineup(result) == lineup_corrected(passages, ship) }
  claim if succeeds {
    every id: Int { bookings_in(result, id) == bookings_in(passages, id) }
  }

  passages.map(passage => {
    Passage(passage.lane, passage.ships.map(it => if it.id == ship.id { ship } else { it }))
  })
}

pub fn bookings_in(passages: [Passage], id: Int) -> Int {
  passages.sum(passage => times_listed(passage.ships, id))
}

// The spot's own lane, once the ships are there.
fn with_ships(passages: [Passage], ships: [Ship], spot: Spot) -> List<Passage> {
  require every passage in passages { passage.lane == spot.lane }
  require spot.index + Int(spot.joins) <= passages.size
  claim if succeeds {
    every passage in result { passage.lane == spot.lane }
  }

  claim if succeeds {
    every id: Int {
      bookings_in(result, id)
        == if times_listed(ships, id) > 0 { 1 } else { bookings_in(passages, id) }
    }
  }

  claim succeeds == may_share(spot.lane, partners_at(passages, spot) + ships)
  claim if succeeds { lineup(result) == lineup_with(passages, ships, spot) }

  (ahead, behind) = (passages[..spot.index], passages[spot.index + Int(spot.joins)..])
  partners: List<Ship> = if spot.joins { passages[spot.index].ships } else { [] }
  prove every id: Int {
    bookings_in(passages, id)
      == bookings_in(ahead, id) + times_listed(partners, id) + bookings_in(behind, id)
  }

  without(ahead, ships) + [Passage(spot.lane, partners + ships)] + without(behind, ships)
}

// A passage whose ships have all left is dropped.
fn without(passages: [Passage], leaving: [Ship]) -> List<Passage> {
  claim every id: Int {
    bookings_in(result, id)
      == if times_listed(leaving, id) > 0 { 0 } else { bookings_in(passages, id) }
  }

  claim every lane: Lane {
    if passages.all(it => it.lane == lane) { result.all(it => it.lane == lane) }
  }

  claim lineup(result) == lineup_without(passages, leaving)

  var kept = List<Passage>()
  for at, passage in passages {
    invariant lineup(kept) == lineup_without(passages[..at], leaving)

    if passage.without(leaving) is some(rest) { kept.push(rest) }
  }

  kept
}
