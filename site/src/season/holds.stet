// Holds a ship over to the next day of the season, and brings it back.
import ../board/drag
import ../board/hand
import ../board/spots
import ../desk
import ../rules/canal { Ship }
import ../rules/fleet
import ../words

// A ship that's dragged here goes back to the arrivals, so this is only for one that was chosen.
pub view HoldOver() {
  ship = hand.single_ship else return

  if not desk.is_in_season or drag.is_dragging { return }

  refusal = desk.season.why_not_hold(desk.season_day, ship)

  <div class="offer" class.refused={refusal is not none}>
    <button
      id="hold-over"
      class="small"
      aria-describedby="hold-over-preview"
      on.click={press(ship, event)}
    >
      "Hold over"
    </button>
    <span id="hold-over-preview">
      if refusal is some(reason) {
        {words.hold_refusal(reason)}
      } else {
        "Until {words.clock(fleet.morning)} tomorrow ({words.holds_left(desk.season.holds_left())})"
      }
    </span>
  </div>
}

fn press(ship: Ship, click: PointerEvent) {
  hand.hold_over()
  if spots.is_by_key(click) and hand.single_ship is none { Window.focus("bring-back-{ship.id}") }
}

// The ships that the open day has left for the next.
pub view HeldShips() {
  if not desk.is_in_season { return }

  ships = desk.season.held_from(desk.season_day)

  if ships.is_empty() { return }

  <div id="held-ships">
    <h3>"Held until tomorrow"</h3>
    <ul>
      for ship in ships {
        <li class="from-{ship.from.name}">
          <b>{ship.name}</b>
          <button
            id="bring-back-{ship.id}"
            class="small"
            aria-label="Bring back {ship.name}"
            on.click={
              desk.bring_back(ship)
              hand.let_go()
              spots.keep_focus_on(ship, event)
            }
          >
            "Bring back"
          </button>
        </li>
      }
    </ul>
  </div>
}

pub view HeldMark(ship: Ship, ...span) {
  if desk.is_in_season and desk.season.held.has(ship.id) {
    <span class="held-mark" ...>"Held over"</span>
  }
}
