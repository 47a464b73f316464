import ./canal { Meters, Ship, TimeOfDay }
import ./plan { Plan, Spot }

// A ship on its way up from the sea.
pub fn up(id: Int, length: Meters = 100, beam: Meters = 20, arrives: TimeOfDay = 360) -> Ship {
  Ship { id, name: "Ship {id}", kind: :bulk, length, beam, from: :sea, arrives }
}

// A ship on its way down from the lake.
pub fn down(id: Int, length: Meters = 100, beam: Meters = 20, arrives: TimeOfDay = 360) -> Ship {
  Ship { ..up(id, length: length, beam: beam, arrives: arrives), from: :lake }
}

pub fn plan_of(narrow: List<List<Ship>>, wide: List<List<Ship>> = []) -> Plan {
  var plan = Plan()
  for index, ships in narrow { plan.place(ships, Spot { lane: :narrow, index }) }
  for index, ships in wide { plan.place(ships, Spot { lane: :wide, index }) }
  plan
}
