// The ships in a lane's picture.
import ../desk
import ../rules/canal { Lane, Level, Ship, end_clearance }
import ../rules/lockages { Lockage }
import ../rules/motion
import ../rules/passage
import ../ship_shape { ShipShape }
import ./lock_picture { edge, surface_at }
import ./playback { approach_minutes }

// How far from a gate ships stop, in meters.
const standoff = 20

// The ships of one passage, which fade in before it and out after it.
pub view Convoy(lockage: Lockage, lane: Lane) {
  minutes_away = max(F64(lockage.starts) - playback.now, playback.now - F64(lockage.ends))
  opacity = min(1.0, 1.0 - minutes_away / F64(approach_minutes))

  if opacity <= 0.0 or lockage.is_empty() { return }

  span = length_of(lockage.ships) - end_clearance
  rightward = if lockage.from == :sea { 1.0 } else { -1.0 }
  middle =
    rightward * motion.headway_at(lockage, playback.now) * F64((lane.length + span) / 2 + standoff)
  surface = surface_at(motion.height_at(lockage, playback.now))
  left_to_right = if lockage.from == :sea { lockage.ships.reversed() } else { lockage.ships }

  <g class="convoy" opacity={opacity} transform="translate({middle - F64(span) / 2.0} {surface})">
    for at, ship in left_to_right {
      <g transform="translate({length_of(left_to_right[..at])} 0)"><ShipShape ship={ship}/></g>
    }
  </g>
}

fn length_of(ships: [Ship]) -> Int { ships.sum(ship => ship.length + end_clearance) }

// The ships that have arrived and are waiting, small in the distance. Each keeps its own berth.
pub view Anchorage(lane: Lane, side: Level) {
  live ships = desk.day.ships.filter(ship => ship.from == side and lane_for(ship) == lane)

  for berth, ship in @ships {
    enters = desk.schedule.lockages(lane).first_where(it => it.ships.has(ship))?.starts
    is_waiting = playback.minute >= ship.arrives and playback.minute < (enters else Int.max_value())
    row = berth / 3 % 3
    from_edge = 8 + berth % 3 * 68 + row * 14
    x = if side == :sea { from_edge - edge } else { edge - from_edge - ship.length / 4 }
    y = surface_at(motion.height_of(side)) - 14.0 + F64(row * 6)

    if is_waiting {
      <g class="anchored" transform="translate({x} {y}) scale(0.25)"><ShipShape ship={ship}/></g>
    }
  }
}

// A ship that has no passage yet waits off the smallest lane that it fits.
fn lane_for(ship: Ship) -> Lane {
  desk.plan.lane_of(ship.id) else if passage.fits_alone(ship, :narrow) { :narrow } else { :wide }
}
