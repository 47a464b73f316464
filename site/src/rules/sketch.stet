// A plan as it's saved, which is just its ships' ids.
import json { Json }
import ./canal { Lane, Ship }
import ./plan { Plan, Spot, move_brings_no_stranger }

pub data Sketch { narrow: List<List<Int>> = [], wide: List<List<Int>> = [] }
Sketch is Json

pub fn Sketch.new(plan: Plan) -> Sketch {
  Sketch { narrow: plan.ids(:narrow), wide: plan.ids(:wide) }
}

// Each ship is placed afresh, so that nothing which was saved can get round the rules. One that's
// refused is left among the arrivals.
pub fn Sketch.plan_for(self, ships: [Ship]) -> Plan {
  claim result.draws_on(ships)

  var plan = Plan()
  for ids in @narrow { add_passage(edit plan, :narrow, ids, ships) }
  for ids in @wide { add_passage(edit plan, :wide, ids, ships) }
  plan
}

fn add_passage(edit plan: Plan, lane: Lane, ids: [Int], ships: [Ship]) {
  proved require plan.draws_on(ships)
  claim plan.draws_on(ships)

  index = plan.passages(lane).size
  for id in ids {
    ship = ships.first_where(it => it.id == id) else continue
    if plan.has(id) { continue }
    spot = Spot { lane, index, joins: plan.passages(lane).size > index }
    spec before = plan
    plan.place([ship], spot) catch _ { continue }
    proof move_brings_no_stranger(before, ship, spot, plan, ships)
  }
}
