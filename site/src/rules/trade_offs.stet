// Plans a whole day from nothing, to show what each amount of water buys in waiting.
import ./canal { Ship }
import ./full_search
import ./plan { Plan, has_no_stranger }
import ./reckoning
import ./schedule { Cost, Opening, Schedule }
import ./sketch { Sketch }

pub data TradeOff { plan: Plan, cost: Cost }

// The best plans found, from the least water to the least waiting.
pub fn search(ships: [Ship], opening: Opening) -> List<TradeOff> {
  claim every choice in result { is_offer_for(choice, ships, opening) }

  found = if ships.size <= full_search.max_ships {
    search_in_full(ships, opening)
  } else {
    search_ship_by_ship(ships, opening)
  }

  unbeaten(found)
}

// The plan has just these ships, and costs what it says.
spec fn is_offer_for(choice: TradeOff, ships: [Ship], opening: Opening) -> Bool {
  has_true_cost(choice, opening)
    and every id: Int { choice.plan.has(id) == (ships.count(it => it.id == id) > 0) }
}

spec fn has_true_cost(choice: TradeOff, opening: Opening) -> Bool {
  choice.cost.water == reckoning.water(choice.plan, opening)
    and choice.cost.waiting == reckoning.waiting(choice.plan, opening)
}

// The search for a small day, whose plans include the best that there are.
fn search_in_full(ships: [Ship], opening: Opening) -> List<TradeOff> {
  require ships.size <= full_search.max_ships
  claim every choice in result { is_offer_for(choice, ships, opening) }

  proposals = full_search.sketches(ships.sorted_by(it => it.arrives), opening)
  proposals.map(it => offer(it, ships, opening))
}

// The full search only proposes a plan. It's built and costed here, by the page's own rules.
fn offer(proposed: Sketch, ships: [Ship], opening: Opening) -> TradeOff {
  claim is_offer_for(result, ships, opening)

  plan = proposed.plan_for(ships)
  if ships.any(ship => not plan.has(ship.id)) { panic("the full search left out a ship") }
  proof has_no_stranger(plan, ships)
  TradeOff { cost: Schedule(plan, opening).cost(), plan }
}

// The ship-by-ship search gives up a draft that has more rivals than this.
const max_rivals_of_a_draft = 99

// The search for a large day. It adds the ships in order of arrival to the most promising drafts so
// far, so it can miss the best plans.
fn search_ship_by_ship(ships: [Ship], opening: Opening) -> List<TradeOff> {
  claim every choice in result { is_offer_for(choice, ships, opening) }

  arriving = ships.sorted_by(it => it.arrives)
  var drafts: List<TradeOff> = [TradeOff { plan: Plan(), cost: Cost { water: 0, waiting: 0 } }]
  for at, ship in arriving {
    invariant every draft in drafts { is_offer_for(draft, arriving[..at], opening) }

    longer = drafts.flat_map(draft => ways_to_add(ship, draft.plan, opening))
    drafts = with_few_rivals(longer, max_rivals_of_a_draft)
  }

  drafts
}

fn ways_to_add(ship: Ship, draft: Plan, opening: Opening) -> List<TradeOff> {
  claim every way in result {
    has_true_cost(way, opening)
      and every id: Int { way.plan.has(id) == (id == ship.id or draft.has(id)) }
  }

  draft.all_spots().filter_map(spot => {
    var plan = draft
    plan.place([ship], spot) catch _ { return none }
    TradeOff { cost: Schedule(plan, opening).cost(), plan }
  })
}

// The plans that have no rival at all.
fn unbeaten(take candidates: List<TradeOff>) -> List<TradeOff> { with_few_rivals(candidates, 0) }

// A plan's rivals are those already kept that are as good in both water and waiting. The result
// goes from the least water to the most.
fn with_few_rivals(take candidates: List<TradeOff>, max_rivals: Int) -> List<TradeOff> {
  claim every choice in result { (old candidates).has(choice) }

  candidates.sort_by(it => (it.cost.water, it.cost.waiting))
  var kept = List<TradeOff>()
  for candidate in take candidates {
    // Because of the sort, none of those that are kept uses more water than this one.
    rivals = kept.count(it => it.cost.waiting <= candidate.cost.waiting)
    if rivals <= max_rivals { kept.push(candidate) }
  }

  kept
}
