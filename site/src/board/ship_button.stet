import ../rules/canal { Ship }
import ../rules/plan { Spot }
import ./drag
import ./hand
import ./spots

// A ship that can be picked up, wherever on the board it is.
pub view ShipButton(ship: Ship, children: view(), ...button) {
  <button
    id="ship-{ship.id}"
    class="plain ship from-{ship.from.name}"
    aria-pressed={hand.has(ship)}
    on.click={choose(ship, event)}
    on.pointerdown={drag.begin(:ship(ship), event)}
    on.touchmove={if drag.is_dragging { event.prevent_default() }}
    ...
  >
    children()
  </button>
}

fn choose(ship: Ship, click: PointerEvent) {
  if hand.has(ship) {
    hand.let_go()
  } else {
    hand.pick_up(:ship(ship))
    if spots.is_by_key(click) { Window.focus(spots.id_of(Spot { lane: :narrow, index: 0 })) }
  }
}
