// Plans a whole day from nothing, to show what each amount of water buys in waiting.
import ./canal { Ship }
import ./plan { Plan }
import ./schedule { Cost, Opening, Schedule }

// A partial plan is given up once this many others are as good in both water and waiting.
const rivals_to_give_up = 100

pub data TradeOff { plan: Plan, cost: Cost }

// The best plans found, from the least water to the least waiting. The ships are added in order of
// arrival to the most promising plans so far, so a better plan than these may exist.
pub fn search(ships: [Ship], opening: Opening) -> List<TradeOff> {
  var drafts: List<TradeOff> = [TradeOff { plan: Plan(), cost: Cost { water: 0, waiting: 0 } }]
  for ship in ships.sorted_by(it => it.arrives) {
    drafts =
      best(drafts.flat_map(draft => ways_to_add(ship, draft.plan, opening)), rivals_to_give_up)
  }

  best(drafts, 1)
}

fn ways_to_add(ship: Ship, draft: Plan, opening: Opening) -> List<TradeOff> {
  draft.all_spots().filter_map(spot => {
    var plan = draft
    plan.place([ship], spot) catch _ { return none }
    TradeOff { cost: Schedule(plan, opening).cost(), plan }
  })
}

fn best(take candidates: List<TradeOff>, max_rivals: Int) -> List<TradeOff> {
  candidates.sort_by(it => (it.cost.water, it.cost.waiting))
  var kept = List<TradeOff>()
  for candidate in take candidates {
    // Because of the sort, none of those that are kept uses more water than this one.
    rivals = kept.count(it => it.cost.waiting <= candidate.cost.waiting)
    if rivals < max_rivals { kept.push(candidate) }
  }

  kept
}
