// Draws a ship from the side. The sea is always on the left, so a ship going up faces right.
import ./rules/canal { Ship }

// A picture of its own, which is as wide as the ship is long.
pub view ShipPicture(ship: Ship) {
  <svg viewBox="0 -40 {ship.length} 46" aria-hidden="true"><ShipShape ship={ship}/></svg>
}

// The units are meters. The ship lies from x = 0 to its length, with its waterline at y = 0.
pub view ShipShape(ship: Ship) {
  length = Int(ship.length)
  deck = 6 + length / 45
  (shift, facing) = if ship.from == :sea { (0, 1) } else { (length, -1) }

  <g class="from-{ship.from.name}" transform="translate({shift} 0) scale({facing} 1)">
    <g transform="translate(0 {-deck})">
      match ship.kind {
        :container => <Containers length={length}/>
        :tanker => <Tanks length={length}/>
        :bulk => <Cranes length={length}/>
        :passenger => <Cabins length={length}/>
      }
      if ship.kind != :passenger { <Bridge/> }
    </g>
    <path class="keel" d="M3 0H{length - 7}q3 5 -5 5H10z"/>
    <path class="hull" d="M0 {-deck}H{length - 20}l3 -2H{length}L{length - 8} 0H3z"/>
  </g>
}

view Bridge() {
  <path class="hull" d="M4 0v-19h4v19z"/>
  <path class="house" d="M8 0v-16h-1v-5h15v5h-1v16z"/>
  <path class="windows" d="M9 -18.5h12M10 -12h10M10 -7h10"/>
}

// How many things of this length fit on deck between the bridge and the bow.
fn room_for(each_length: Int, length: Int) -> Int { max(0, (length - 38) / each_length) }

view Containers(length: Int) {
  for bay in 0..room_for(15, length) {
    for tier in 0..2 + (bay * 5 + length) % 3 {
      <rect
        class="cargo-{(bay * 3 + tier * tier + length) % 4}"
        x={25 + bay * 15}
        y={-5 - tier * 5}
        width="14"
        height="4.4"
      />
    }
  }
}

view Tanks(length: Int) {
  for tank in 0..room_for(30, length) {
    <path class="house" d="M{26 + tank * 30} 0a13 12 0 0 1 26 0z"/>
  }
}

view Cranes(length: Int) {
  for hold in 0..room_for(32, length) {
    <rect class="cargo-1" x={31 + hold * 32} y="-4" width="24" height="4"/>
    <path class="crane" d="M{27 + hold * 32} 0v-14m0 5l19 -9"/>
  }
}

view Cabins(length: Int) {
  decks = min(4, 2 + length / 110)

  <path class="hull" d="M{length / 4} {-decks * 5}l-2 -8h10l4 8z"/>
  for deck in 0..decks {
    span = max(0, length - 32 - deck * 11)
    <path class="house" d="M{5 + deck * 4} {-deck * 5}v-5h{span}l6 5z"/>
    <path class="windows" d="M{8 + deck * 4} {-deck * 5 - 2}h{max(0, span - 4)}"/>
  }
}
