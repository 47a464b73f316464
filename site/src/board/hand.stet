// The ship that the scheduler has picked up, and what putting it down would do.
import widgets/toasts
import ../desk
import ../replay/playback
import ../rules/canal { Ship }
import ../rules/plan { Plan, Spot }
import ../rules/schedule { Cost, Schedule }
import ../words

pub type Preview = allowed(change: Cost) | refused(reason: Text)

pub var held: Ship? = none

// The ship in hand belongs to the board as it was, so it's let go if anything else changes that.
task let_go_at_changes {
  restart on desk.day, desk.plan

  let_go()
}

pub fn is_holding(ship: Ship) -> Bool { @held?.id == ship.id }
pub fn pick_up(ship: Ship) { @held = ship }
pub fn let_go() { @held = none }

pub fn is_already_at(ship: Ship, spot: Spot) -> Bool {
  spot.joins and desk.plan.ships_at(spot).has(ship)
}

pub fn preview(ship: Ship, spot: Spot) -> Preview {
  moved = plan_with([ship], spot) catch reason { return :refused(words.refusal(reason, spot.lane)) }
  :allowed(Schedule(moved, desk.day.opening).cost().minus(desk.cost))
}

// A ship that's refused stays in hand, so that another spot can be tried.
pub fn put_at(spot: Spot) {
  ship = @held else return
  if is_already_at(ship, spot) { let_go() } else { move([ship], spot) }
}

pub fn move(ships: [Ship], spot: Spot) {
  moved = plan_with(ships, spot) catch reason {
    toasts.show("{words.names(ships)} can't go there. {words.refusal(reason, spot.lane)}.")
    return
  }

  desk.adopt(moved)
  playback.follow(ships[0], spot.lane)
  let_go()
}

pub fn send_back() {
  ship = @held else return
  var rest = desk.plan
  rest.remove([ship])
  desk.adopt(rest)
  let_go()
}

pub fn hold_over() {
  ship = @held else return
  desk.hold_over(ship) catch reason {
    toasts.show("{ship.name} can't be held over. {words.hold_refusal(reason)}.")
    return
  }

  let_go()
}

fn plan_with(ships: [Ship], spot: Spot) -> Plan {
  var moved = desk.plan
  moved.place(ships, spot)
  moved
}
