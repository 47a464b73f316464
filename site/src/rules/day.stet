// A day's traffic and targets, and how a plan for it is judged.
import unicode
import ./canal { Ship }
import ./lessons { Lesson }
import ./passage
import ./plan { Plan, with_details }
import ./reckoning
import ./schedule { Cost, Opening, Schedule }

// These keep the search for the best plans quick, and a ship large enough to draw and to name.
pub const max_ships = 20
pub const min_length = 50
pub const max_name_length = 16

pub type Limit = Int where 0 <= it <= 99_999, "Give a whole number from 0 to 99,999."

// `budget` is the water allowance, and the most waiting that the ships will put up with.
pub type Day { pub readonly ships: List<Ship>, pub opening: Opening, pub budget: Cost }
  where Limit.of(budget.water) is not none
    and Limit.of(budget.waiting) is not none
    and ships.size <= max_ships
    and every at in 1..ships.size { ships[at - 1].id < ships[at].id }
  claim are_welcome(@ships)

pub spec fn are_welcome(ships: [Ship]) -> Bool {
  every ship in ships { is_welcome(ship, ships) }
}

pub spec fn is_welcome(ship: Ship, among: [Ship]) -> Bool {
  has_allowed_size(ship) and has_short_name(ship) and every other in among {
    other.id == ship.id or not is_same_name(other.name, ship.name)
  }
}

// A day starts with no ships, and only `admit` gives it any.
pub fn Day.new(opening: Opening, budget: Cost) -> Day { Day { ships: [], opening, budget } }

// The figures are written out, so that a slip in the limits that `admit` uses breaks a proof.
pub fn has_allowed_size(ship: Ship) -> Bool { 50 <= ship.length <= 380 and ship.beam <= 46 }
fn has_short_name(ship: Ship) -> Bool { 1 <= ship.name.char_count() <= 16 }

fn is_same_name(one: Str, other: Str) -> Bool { unicode.name_key(one) == unicode.name_key(other) }

// No day has a ship that could never be given a passage.
pub proof fn every_ship_fits_a_lane(day: Day) {
  claim every ship in day.ships { passage.may_share(:wide, [ship]) }
}

pub type Unwelcome =
  | day_is_full
  | no_id_left
  | bad_name
  | name_taken
  | too_short
  | too_long
  | too_wide

spec fn can_take(ships: [Ship], ship: Ship) -> Bool {
  ships.size < 20
    and has_allowed_size(ship)
    and has_short_name(ship)
    and ships.all(it => not is_same_name(it.name, ship.name))
}

// A browser draws a run of spaces as one, and some characters not at all.
fn as_drawn(name: Str) -> Text {
  var visible = ""
  for char in name.chars {
    if not unicode.is_default_ignorable(char) { visible.push_char(char) }
  }

  unicode.words(visible).join(" ")
}

fn has_lookalike(ships: [Ship], name: Str) -> Bool {
  ships.any(it => is_same_name(as_drawn(it.name), as_drawn(name)))
}

// The ship is given a new id. `admit` doesn't ask how a name looks, since a day that was saved with
// two that look alike would lose one.
pub fn Day.add(edit self, ship: Ship) {
  claim never panics
  claim if fails { identical(self, old self) } else { passage.fits_alone(ship, :wide) }
  spec is_distinct = not as_drawn(ship.name).is_empty() and not has_lookalike(old @ships, ship.name)
  spec has_id = (old @ships).last()?.id != Int.max_value()
  claim succeeds == (can_take(old @ships, ship) and is_distinct and has_id)
  claim if succeeds {
    @ships == old @ships + [Ship { ..ship, id: @ships[@ships.size - 1].id }]
  }

  claim @opening == old @opening and @budget == old @budget

  if as_drawn(ship.name).is_empty() { fail Unwelcome.bad_name }
  if has_lookalike(@ships, ship.name) { fail Unwelcome.name_taken }
  id = (@ships.last()?.id else 0).checked_add(1) else fail Unwelcome.no_id_left
  @admit(Ship { ..ship, id })
}

// The ship keeps its id, which a saved plan may know it by.
pub fn Day.admit(edit self, take ship: Ship) {
  require @ships.size == 0 or @ships[@ships.size - 1].id < ship.id
  claim succeeds == can_take(old @ships, ship)
  claim if fails { identical(self, old self) } else { @ships == old @ships + [ship] }
  claim @opening == old @opening and @budget == old @budget

  if @ships.size == max_ships { fail Unwelcome.day_is_full }
  check_name_and_size(ship, @ships)
  @ships.push(ship)
}

// Gives its details to the ship that has its id. A name that looks as it did isn't taken, even on a
// day that was saved with two that look alike.
pub fn Day.correct(edit self, ship: Ship) {
  require @ships.any(it => it.id == ship.id)
  spec rest = (old @ships).filter(it => it.id != ship.id)
  spec looks_the_same = has_lookalike((old @ships).filter(it => it.id == ship.id), ship.name)
  spec is_distinct =
    not as_drawn(ship.name).is_empty() and (looks_the_same or not has_lookalike(rest, ship.name))
  claim succeeds == (is_welcome(ship, old @ships) and is_distinct)
  claim if fails { identical(self, old self) }
  claim if succeeds { @ships == with_details(old @ships, ship) }

  // No ship is lost or doubled, and nothing else about the day is altered.
  claim @ships.size == (old @ships).size and every at, was in old @ships {
    @ships[at].id == was.id and (was.id == ship.id or @ships[at] == was)
  }

  claim @opening == old @opening and @budget == old @budget

  (own, others) = (@ships.filter(it => it.id == ship.id), @ships.filter(it => it.id != ship.id))
  if as_drawn(ship.name).is_empty() { fail Unwelcome.bad_name }
  if has_lookalike(others, ship.name) and not has_lookalike(own, ship.name) {
    fail Unwelcome.name_taken
  }

  check_name_and_size(ship, others)
  @ships = @ships.map(it => if it.id == ship.id { ship } else { it })
}

fn check_name_and_size(ship: Ship, others: [Ship]) {
  if not (1 <= ship.name.char_count() <= max_name_length) { fail Unwelcome.bad_name }
  if others.any(it => unicode.name_key(it.name) == unicode.name_key(ship.name)) {
    fail Unwelcome.name_taken
  }

  if ship.length < min_length { fail Unwelcome.too_short }
  if ship.length > passage.max_length(:wide) { fail Unwelcome.too_long }
  if ship.beam > passage.max_beam(:wide) { fail Unwelcome.too_wide }
}

pub fn Day.remove(edit self, id: Int) {
  claim @ships == (old @ships).filter(ship => ship.id != id)
  claim @opening == old @opening and @budget == old @budget

  @ships.retain(ship => ship.id != id)
}

// Only a day of the season can be told to finish another first.
pub type Verdict =
  | no_ships
  | finish_first(earlier: Lesson)
  | unfinished(left: Int)
  | too_much_water(over: Int)
  | too_much_waiting(over: Int)
  | met

// The ships that have no passage yet, in order of arrival.
pub fn Day.unplanned(self, plan: Plan) -> List<Ship> {
  claim is_permutation(result, @ships.filter(ship => not plan.has(ship.id)))
  claim every at in 1..result.size { result[at - 1].arrives <= result[at].arrives }

  @ships.filter(ship => not plan.has(ship.id)).sorted_by(ship => ship.arrives)
}

pub fn Day.judge(self, plan: Plan) -> Verdict {
  spec water = reckoning.water(plan, @opening)
  spec waiting = reckoning.waiting(plan, @opening)
  claim (result == :met)
    == (@ships.size > 0
      and @ships.all(ship => plan.has(ship.id))
      and water <= @budget.water
      and waiting <= @budget.waiting)

  // A day that isn't passed is given a true reason, with the right amount.
  claim match result {
    :no_ships => @ships.size == 0
    :finish_first(_) => false
    :unfinished(count) => 0 < count and count == @unplanned(plan).size
    :too_much_water(excess) => 0 < excess and excess == water - @budget.water
    :too_much_waiting(excess) =>
      water <= @budget.water and 0 < excess and excess == waiting - @budget.waiting
    :met => true
  }

  if @ships.is_empty() { return :no_ships }
  left = @ships.count(ship => not plan.has(ship.id))
  if left > 0 { return :unfinished(left) }

  over = Schedule(plan, @opening).cost().minus(@budget)
  if over.water > 0 { return :too_much_water(over.water) }
  if over.waiting > 0 { return :too_much_waiting(over.waiting) }
  :met
}
