// The days that a trainee works through, each busier than the last, and then a blank one.
import ./canal { Kind, Level, Meters, Ship }
import ./day { Day }
import ./schedule { Cost, Opening }

// `narrow` and `wide` are the levels at which the chambers open.
pub table Lesson | title: Str     | allowance: Int | waiting: Int | narrow: Level | wide: Level {
  last_rains     | "Last rains"   | 500            | 90           | :sea          | :lake
  small_craft    | "Small craft"  | 350            | 120          | :lake         | :sea
  convoy         | "The convoy"   | 650            | 160          | :sea          | :lake
  giants         | "Giants"       | 550            | 240          | :lake         | :sea
  drought        | "Drought"      | 850            | 240          | :lake         | :lake
  own_day        | "Your own day" | 600            | 180          | :sea          | :lake
}

pub table brief(lesson: Lesson) -> Str {
  :last_rains  => "A ship going up leaves the chamber full for one going down, so take turns."
  :small_craft => "A drain costs the same however much it carries, so pair the short ships."
  :convoy      => "Nearly everyone is bound for the lake. Make the most of the few coming down."
  :giants      => "Some ships fit only the wide lane, where a drain costs most. Fill the room they leave."
  :drought     => "The lake has never been lower, and the city drinks from it too. Someone must wait."
  :own_day     => "Enter your own ships and limits, or have a day made up for you."
}

pub fn Lesson.next(self) -> Lesson? { Lesson.all.get(Int(self) + 1) }

pub fn Lesson.day(self) -> Day {
  opening = Opening { narrow: @narrow, wide: @wide }
  var day = Day(opening, Cost { water: @allowance, waiting: @waiting })
  for id, arrival in arrivals(self) {
    (hour, minute, from, name, kind, length, beam) = arrival
    ship = Ship { id, name, kind, length, beam, from, arrives: hour * 60 + minute }
    day.admit(ship) catch _ { panic("a set day has a ship that it can't take") }
  }

  day
}

// The hour and minute, where the ship comes from, and its name, kind, length and beam.
type Arrival = (Int, Int, Level, Text, Kind, Meters, Meters)

table arrivals(lesson: Lesson) -> [Arrival] {
  :last_rains  => last_rains
  :small_craft => small_craft
  :convoy      => convoy
  :giants      => giants
  :drought     => drought
  :own_day     => []
}

const last_rains: List<Arrival> = [
  (6, 0, :sea, "Marigold", :container, 240, 32),
  (6, 30, :sea, "Osprey", :bulk, 190, 30),
  (6, 40, :lake, "Calypso", :passenger, 220, 28),
  (7, 0, :lake, "Atlas", :tanker, 330, 45),
  (7, 30, :lake, "Wren", :passenger, 110, 18),
  (7, 45, :lake, "Juniper", :bulk, 140, 22),
]

const small_craft: List<Arrival> = [
  (6, 0, :lake, "Pipit", :passenger, 90, 16),
  (6, 10, :sea, "Tamarind", :bulk, 150, 24),
  (6, 20, :lake, "Coral", :tanker, 160, 26),
  (6, 35, :sea, "Sorrel", :container, 130, 22),
  (6, 50, :sea, "Minnow", :passenger, 80, 14),
  (7, 10, :lake, "Heron", :container, 170, 27),
  (7, 30, :sea, "Papaya", :tanker, 120, 20),
  (7, 50, :lake, "Skua", :bulk, 100, 17),
]

const convoy: List<Arrival> = [
  (6, 0, :sea, "Vanguard", :container, 260, 32),
  (6, 10, :sea, "Lark", :passenger, 110, 18),
  (6, 20, :sea, "Meridian", :tanker, 230, 42),
  (6, 30, :sea, "Ibis", :bulk, 140, 23),
  (6, 45, :lake, "Solace", :passenger, 250, 31),
  (7, 0, :sea, "Bramble", :bulk, 180, 29),
  (7, 20, :sea, "Teal", :tanker, 90, 15),
  (7, 40, :lake, "Orinoco", :container, 210, 30),
  (8, 0, :sea, "Halcyon", :passenger, 200, 28),
  (8, 20, :sea, "Cinder", :container, 160, 25),
]

const giants: List<Arrival> = [
  (6, 0, :sea, "Leviathan", :container, 366, 46),
  (6, 15, :lake, "Plover", :passenger, 90, 15),
  (6, 30, :lake, "Goliath", :tanker, 275, 45),
  (6, 45, :sea, "Fennel", :bulk, 120, 20),
  (7, 0, :lake, "Saffron", :container, 180, 28),
  (7, 20, :sea, "Titania", :passenger, 245, 38),
  (7, 40, :sea, "Kestrel", :tanker, 150, 24),
  (8, 0, :sea, "Colossus", :bulk, 290, 44),
  (8, 20, :lake, "Dunlin", :bulk, 85, 14),
  (8, 50, :lake, "Everest", :container, 280, 43),
  (9, 10, :sea, "Sprat", :passenger, 75, 13),
]

const drought: List<Arrival> = [
  (6, 0, :sea, "Sirocco", :tanker, 170, 27),
  (6, 15, :lake, "Acacia", :bulk, 150, 24),
  (6, 30, :sea, "Mirage", :container, 250, 40),
  (6, 50, :lake, "Finch", :passenger, 100, 16),
  (7, 5, :sea, "Agave", :bulk, 115, 19),
  (7, 20, :lake, "Kalahari", :tanker, 260, 44),
  (7, 45, :sea, "Swift", :passenger, 95, 15),
  (8, 0, :lake, "Ember", :container, 200, 30),
  (8, 30, :sea, "Zephyr", :passenger, 220, 29),
  (8, 45, :lake, "Gecko", :tanker, 105, 18),
  (9, 10, :sea, "Ochre", :container, 140, 23),
  (9, 30, :lake, "Sonora", :bulk, 165, 26),
  (9, 50, :sea, "Atacama", :container, 340, 45),
]
