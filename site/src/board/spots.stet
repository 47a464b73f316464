// The places where what's in hand could go. Each says what it would cost, or why it's refused.
import page
import ../desk
import ../rules/canal { Ship }
import ../rules/plan { Spot }
import ../words
import ./drag
import ./hand

// It covers its parent for as long as something is in hand.
pub view SpotButton(spot: Spot) {
  ship = hand.ships.first() else return

  // A drag can end on a passage that it won't join. A click on the ship's own is for the ship.
  if hand.is_already_at(spot) or (spot.joins and hand.has_passage) {
    <div id={id_of(spot)} class="home"></div>
    return
  }

  preview = hand.preview(spot)
  deed = if spot.joins { "Share" } else if hand.has_passage { "Move here" } else { "New passage" }

  <button
    id={id_of(spot)}
    class="plain spot"
    class.aimed={drag.aim == :spot(spot)}
    class.joins={spot.joins}
    class.refused={preview is :refused(_)}
    aria-label="Put {words.names(hand.ships)} {words.place(desk.plan, spot)}"
    aria-describedby="{id_of(spot)}-preview"
    on.click={
      hand.put_at(spot)
      keep_focus_on(ship, event)
    }
  >
    <span id="{id_of(spot)}-preview">
      match preview {
        :allowed(change) => "{deed}: {words.change(change)}"
        :refused(reason) => "{reason}"
      }
    </span>
  </button>
}

pub fn id_of(spot: Spot) -> HtmlName { "spot-{spot.lane.name}-{spot.index}-{Int(spot.joins)}" }

pub fn is_by_key(click: PointerEvent) -> Bool { click.click_count == 0 }

// A spot's button goes once the ship is put down, which would leave the keyboard nowhere.
pub fn keep_focus_on(ship: Ship, click: PointerEvent) {
  if is_by_key(click) and hand.single_ship is none { Window.focus("ship-{ship.id}") }
}

// A shortcut lets go of the ship or changes the plan, and either takes the spots away.
pub fn return_focus_to_ship() {
  if hand.single_ship is some(ship) and page.exists(":is(.spot, .send-back, #hold-over):focus") {
    Window.focus("ship-{ship.id}")
  }
}
