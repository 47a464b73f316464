// The ship or the passage that the scheduler has picked up, and what putting it down would do.
import widgets/toasts
import ../desk
import ../replay/playback
import ../rules/canal { Ship }
import ../rules/plan { Plan, Spot }
import ../rules/schedule { Cost, Schedule }
import ../words

pub type Preview = allowed(change: Cost) | refused(reason: Text)

// A passage is only in hand while it's dragged, and never joins another.
pub type Load = ship(Ship) | passage(List<Ship>)

var load: Load? = none

// The ship in hand, unless that's a whole passage.
pub live single_ship: Ship? = if @load is some(:ship(ship)) { ship } else { none }
pub live has_passage = @load is some(:passage(_))

pub live ships: List<Ship> = match @load {
  some(:ship(ship)) => [ship]
  some(:passage(aboard)) => aboard
  none => []
}

// What's in hand belongs to the board as it was, so it's let go if anything else changes that.
task let_go_at_changes {
  restart on desk.day, desk.plan

  let_go()
}

pub fn has(ship: Ship) -> Bool { @ships.any(it => it.id == ship.id) }
pub fn pick_up(take lifted: Load) { @load = lifted }
pub fn let_go() { @load = none }

pub fn is_already_at(spot: Spot) -> Bool {
  spot.joins and desk.plan.ships_at(spot).any(ship => has(ship))
}

pub fn preview(spot: Spot) -> Preview {
  moved = plan_with(@ships, spot) catch reason { return :refused(words.refusal(reason, spot.lane)) }
  :allowed(Schedule(moved, desk.day.opening).cost().minus(desk.cost))
}

// A ship that's refused stays in hand, so that another spot can be tried.
pub fn put_at(spot: Spot) {
  if @ships.is_empty() { return }
  if is_already_at(spot) { let_go() } else { move(@ships, spot) }
}

pub fn move(moving: [Ship], spot: Spot) {
  moved = plan_with(moving, spot) catch reason {
    toasts.show("{words.names(moving)} can't go there. {words.refusal(reason, spot.lane)}.")
    return
  }

  desk.adopt(moved)
  playback.follow(moving[0], spot.lane)
  let_go()
}

pub fn send_back() {
  var rest = desk.plan
  rest.remove(@ships)
  desk.adopt(rest)
  let_go()
}

pub fn hold_over() {
  ship = @single_ship else return
  desk.hold_over(ship) catch reason {
    toasts.show("{ship.name} can't be held over. {words.hold_refusal(reason)}.")
    return
  }

  let_go()
}

fn plan_with(moving: [Ship], spot: Spot) -> Plan {
  var moved = desk.plan
  moved.place(moving, spot)
  moved
}
