import ./canal { Meters, Ship, TimeOfDay }

// A ship on its way up from the sea.
pub fn up(id: Int, length: Meters = 100, beam: Meters = 20, arrives: TimeOfDay = 360) -> Ship {
  Ship { id, name: "Ship {id}", kind: :bulk, length, beam, from: :sea, arrives }
}

// A ship on its way down from the lake.
pub fn down(id: Int, length: Meters = 100, beam: Meters = 20, arrives: TimeOfDay = 360) -> Ship {
  Ship { ..up(id, length: length, beam: beam, arrives: arrives), from: :lake }
}
