// The lock and the ships that use it. Lengths are in meters, times in minutes after midnight, and
// water in megaliters (ML), each of which is a thousand cubic meters.
import json { Json }

// How far the lake stands above the sea.
pub const lift = 10

// The room that a ship needs from a gate or the next ship, and from each wall.
pub const end_clearance = 10
pub const side_clearance = 2

// How long ships take to sail into a chamber, and again to sail out.
pub const sailing_minutes = 10

pub type Level = sea | lake

pub fn Level.other(self) -> Level {
  claim result != self

  if self == :sea { :lake } else { :sea }
}

// `turn_minutes` is how long the chamber takes to fill, or to drain.
pub table Lane | title: Str    | length: Int | width: Int | turn_minutes: Int {
  narrow       | "Narrow lane" | 300         | 40         | 15
  wide         | "Wide lane"   | 400         | 50         | 20
}

// The water that runs to the sea when this lane's chamber drains.
pub fn Lane.water(self) -> Int {
  claim result == if self == :narrow { 120 } else { 200 }

  @length * @width * lift / 1000
}

pub table Kind | title: Str {
  container    | "Container ship"
  tanker       | "Tanker"
  bulk         | "Bulk carrier"
  passenger    | "Passenger ship"
}

pub type Meters = Int where 1 <= it <= 999
pub type TimeOfDay = Int where 0 <= it < 24 * 60

// A ship comes `from` one level, and is bound for the other.
pub data Ship {
  key id: Int,
  name: Text,
  kind: Kind,
  length: Meters,
  beam: Meters,
  from: Level,
  arrives: TimeOfDay,
}

Ship is Json
