// A day's traffic and targets, and how a plan for it is judged.
import unicode
import ./canal { Ship }
import ./passage
import ./plan { Plan }
import ./reckoning
import ./schedule { Cost, Opening, Schedule }

// These keep the search for the best plans quick, and a ship large enough to draw and to name.
pub const max_ships = 20
pub const min_length = 50
pub const max_name_length = 16

pub type Limit = Int where 0 <= it <= 99_999, "Give a whole number from 0 to 99,999."

// `budget` is the water allowance, and the most waiting that the ships will put up with.
pub data Day { ships: List<Ship>, opening: Opening, budget: Cost }
  where Limit.of(budget.water) is not none
    and Limit.of(budget.waiting) is not none
    and ships.size <= max_ships
    and every at in 1..ships.size { ships[at - 1].id < ships[at].id }

pub type Unwelcome = day_is_full | bad_name | name_taken | too_short | too_long | too_wide

// The ship is given a new id.
pub fn Day.add(edit self, take ship: Ship) {
  claim if fails { identical(self, old self) } else { passage.fits_alone(ship, :wide) }

  if @ships.size == max_ships { fail Unwelcome.day_is_full }
  if not (1 <= ship.name.char_count() <= max_name_length) { fail Unwelcome.bad_name }
  if @ships.any(it => unicode.name_key(it.name) == unicode.name_key(ship.name)) {
    fail Unwelcome.name_taken
  }

  if ship.length < min_length { fail Unwelcome.too_short }
  if ship.length > passage.max_length(:wide) { fail Unwelcome.too_long }
  if ship.beam > passage.max_beam(:wide) { fail Unwelcome.too_wide }
  @ships.push(Ship { ..ship, id: (@ships.last()?.id else 0) + 1 })
}

pub type Verdict =
  | no_ships
  | unfinished(left: Int)
  | too_much_water(over: Int)
  | too_much_waiting(over: Int)
  | met

// The ships that have no passage yet, in order of arrival.
pub fn Day.unplanned(self, plan: Plan) -> List<Ship> {
  claim is_permutation(result, @ships.filter(ship => not plan.has(ship.id)))
  claim every at in 1..result.size { result[at - 1].arrives <= result[at].arrives }

  @ships.filter(ship => not plan.has(ship.id)).sorted_by(ship => ship.arrives)
}

pub fn Day.judge(self, plan: Plan) -> Verdict {
  spec water = reckoning.water(plan, @opening)
  spec waiting = reckoning.waiting(plan, @opening)
  claim (result == :met)
    == (@ships.size > 0
      and @ships.all(ship => plan.has(ship.id))
      and water <= @budget.water
      and waiting <= @budget.waiting)

  // A day that isn't passed is given a true reason, with the right amount.
  claim match result {
    :no_ships => @ships.size == 0
    :unfinished(count) => 0 < count and count == @unplanned(plan).size
    :too_much_water(excess) => 0 < excess and excess == water - @budget.water
    :too_much_waiting(excess) =>
      water <= @budget.water and 0 < excess and excess == waiting - @budget.waiting
    :met => true
  }

  if @ships.is_empty() { return :no_ships }
  left = @ships.count(ship => not plan.has(ship.id))
  if left > 0 { return :unfinished(left) }

  over = Schedule(plan, @opening).cost().minus(@budget)
  if over.water > 0 { return :too_much_water(over.water) }
  if over.waiting > 0 { return :too_much_waiting(over.waiting) }
  :met
}
