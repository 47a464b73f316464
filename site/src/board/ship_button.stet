import ../rules/canal { Ship }
import ./drag
import ./hand

// A ship that can be picked up, wherever on the board it is.
pub view ShipButton(ship: Ship, children: view(), ...button) {
  <button
    id="ship-{ship.id}"
    class="plain ship from-{ship.from.name}"
    aria-pressed={hand.is_holding(ship)}
    on.click={if hand.is_holding(ship) { hand.let_go() } else { hand.pick_up(ship) }}
    on.pointerdown={drag.begin(ship, event.handle)}
    on.touchmove={if drag.is_dragging { event.prevent_default() }}
    ...
  >
    children()
  </button>
}
