// The places where the ship in hand could go. Each says what it would cost, or why it's refused.
import ../desk
import ../rules/plan { Spot }
import ../words
import ./hand

// It covers its parent for as long as a ship is held.
pub view SpotButton(spot: Spot) {
  ship = hand.held else return

  if spot.joins and desk.plan.ships_at(spot).has(ship) { return }

  preview = hand.preview(ship, spot)

  <button
    class="plain spot"
    class.joins={spot.joins}
    class.refused={preview is :refused(_)}
    aria-label="Put {ship.name} {words.place(desk.plan, spot)}"
    aria-describedby="{id_of(spot)}-preview"
    on.click={hand.put_at(spot)}
  >
    <span id="{id_of(spot)}-preview">
      match preview {
        :allowed(
          change
        ) => "{if spot.joins { "Share" } else { "New passage" }}: {words.change(change)}"
        :refused(reason) => "{reason}"
      }
    </span>
  </button>
}

pub fn id_of(spot: Spot) -> HtmlName { "spot-{spot.lane.name}-{spot.index}-{Int(spot.joins)}" }
