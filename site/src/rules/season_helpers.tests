// Seasons for the tests to start from.
import ./canal { Lane, Ship }
import ./fleet { DayIndex, all_ships }
import ./season { Season }
import ./sketch { Sketch }

pub fn named(name: Str) -> Ship {
  all_ships.first_where(it => it.name == name) else panic("no such ship")
}

// A comma parts passages, and + joins ships that share one.
pub fn sketch_of(narrow: Str, wide: Str) -> Sketch {
  Sketch { narrow: passages_in(narrow), wide: passages_in(wide) }
}

fn passages_in(lane: Str) -> List<List<Int>> {
  if lane.is_empty() { return [] }
  lane.split(',').list().map(names => names.split('+').list().map(name => named(name.trim()).id))
}

// The narrow and the wide lane of each day.
pub const passing_plans: List<(Text, Text)> = [
  ("Marigold, Calypso, Osprey, Wren + Juniper", "Atlas"),
  ("Pipit + Coral, Papaya", "Tamarind + Sorrel + Minnow, Heron + Skua"),
  ("Vanguard, Solace, Bramble + Teal, Orinoco, Cinder", "Lark + Meridian, Ibis + Halcyon"),
  (
    "Saffron, Kestrel",
    "Leviathan, Plover + Goliath, Fennel + Titania, Dunlin + Everest, Colossus + Sprat",
  ),
  (
    "Sirocco, Ember, Ochre",
    "Acacia, Mirage + Agave, Finch + Kalahari, Swift + Zephyr, Gecko + Sonora, Atacama",
  ),
]

pub fn passing_season() -> Season {
  var passing = Season()
  for day, (narrow, wide) in passing_plans { passing.set_plan(day, sketch_of(narrow, wide)) }
  passing
}

pub type Deed = place(Lane, u8) | send_back | clear | hold | bring_back

// One thing that a scheduler does on a day, to whichever ship the number picks.
pub data Step { day: DayIndex, pick: u8, deed: Deed }

// A step that's refused changes nothing.
pub fn take_step(edit current: Season, step: Step) {
  ships = if step.deed == :bring_back {
    current.held_from(step.day)
  } else {
    current.ships(step.day)
  }

  if ships.is_empty() { return }
  ship = ships[Int(step.pick) % ships.size]
  var plan = copy current.plans[step.day]
  match step.deed {
    :place(lane, at) => {
      spots = plan.spots(lane)
      plan.place([ship], spots[Int(at) % spots.size]) catch _ { return }
      current.set_plan(step.day, Sketch(plan))
    }
    :send_back => {
      plan.remove([ship])
      current.set_plan(step.day, Sketch(plan))
    }
    :clear => current.set_plan(step.day, Sketch {})
    :hold => current.hold(step.day, ship) catch _ { return }
    :bring_back => current.bring_back(ship)
  }
}
