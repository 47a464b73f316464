// A day's traffic and targets, and how a plan for it is judged.
import ./canal { Ship }
import ./plan { Plan }
import ./schedule { Cost, Opening, Schedule }

// `budget` is the water allowance, and the most waiting that the ships will put up with.
pub data Day { ships: List<Ship>, opening: Opening, budget: Cost }

pub type Verdict =
  | no_ships
  | unfinished(left: Int)
  | too_much_water(over: Int)
  | too_much_waiting(over: Int)
  | met

// The ships that have no passage yet, in order of arrival.
pub fn Day.unplanned(self, plan: Plan) -> List<Ship> {
  @ships.filter(ship => not plan.has(ship.id)).sorted_by(ship => ship.arrives)
}

pub fn Day.judge(self, plan: Plan) -> Verdict {
  spec used = Schedule(plan, @opening).cost()
  claim (result == :met)
    == (@ships.size > 0
      and @ships.all(ship => plan.has(ship.id))
      and used.water <= @budget.water
      and used.waiting <= @budget.waiting)

  if @ships.is_empty() { return :no_ships }
  left = @ships.count(ship => not plan.has(ship.id))
  if left > 0 { return :unfinished(left) }

  over = Schedule(plan, @opening).cost().minus(@budget)
  if over.water > 0 { return :too_much_water(over.water) }
  if over.waiting > 0 { return :too_much_waiting(over.waiting) }
  :met
}
