// The ships that have no passage yet.
import icons { Icon }
import ../desk
import ../rules/canal { Ship }
import ../rules/passage
import ../season/holds { HeldMark, HeldShips, HoldOver }
import ../ship_shape { ShipPicture }
import ../words
import ./drag
import ./hand
import ./ship_button { ShipButton }
import ./spots

pub view Arrivals() {
  live ships = desk.day.unplanned(desk.plan)

  <section id="arrivals" aria-label="Arrivals">
    <div class="queue">
      <header class="column-head">
        <h2>"Arrivals"</h2>
        <p>"Drag a ship to a lane, or click it"</p>
      </header>
      <ul>
        for ship in @ships { <li><Arrival ship={ship}/></li> }
      </ul>
      if hand.ships.first() is some(ship) and desk.plan.has(ship.id) {
        <button
          class="plain tray send-back"
          class.target={drag.is_dragging}
          class.aimed={drag.aim == :arrivals}
          on.click={
            hand.send_back()
            spots.keep_focus_on(ship, event)
          }
        >
          "Send {words.names(hand.ships)} back"
        </button>
      }
      if @ships.is_empty() { <p class="tray">"No ship is left to plan."</p> }
      <HoldOver/>
      <HeldShips/>
    </div>
  </section>
}

view Arrival(ship: Ship) {
  <ShipButton ship={ship} class="arrival">
    <strong>{ship.name}</strong>
    <time>{words.clock(ship.arrives)}</time>
    <span class="picture" style.width="{ship.length / 4}%"><ShipPicture ship={ship}/></span>
    <HeldMark ship={ship} class="mark"/>
    <small>
      "{ship.length} × {ship.beam} m"
      if not passage.fits_alone(ship, :narrow) { ", wide only" }
    </small>
    <small class="way">
      if ship.from == :sea {
        <Icon name={icons.arrow_up_right}/>
        "Up"
      } else {
        <Icon name={icons.arrow_down_left}/>
        "Down"
      }
    </small>
  </ShipButton>
}
