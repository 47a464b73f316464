// The picture of what's being dragged, which follows the pointer.
import ../ship_shape { ShipPicture }
import ./drag
import ./hand

// The spots appear with this, so there was nothing to aim at until then.
pub view CarriedShips() {
  if drag.is_dragging and not hand.ships.is_empty() {
    <div
      class="carried"
      on.mount={drag.take_aim()}
      style.left="{drag.pointer.x}px"
      style.top="{drag.pointer.y}px"
    >
      for ship in hand.ships {
        <div style.width="{ship.length * 4 / 5}px"><ShipPicture ship={ship}/></div>
      }
    </div>
  }
}
