// Reads saved text. If that can't be read whole, it's read a part at a time, so that one bad value
// costs no others. Text that isn't JSON gives none.
import json { Node }
import ./canal { Level, Ship }
import ./day { Limit, max_ships }
import ./saved_day { SavedDay }
import ./saved_desk { Saved }
import ./saved_season { SavedSeason }
import ./schedule { Cost, Opening }
import ./lessons { Lesson }
import ./sketch { Sketch }

pub fn read_practice_days(text: Str) -> Saved? {
  if json.try_decode<Saved>(text) is some(whole) { return whole }
  parts = json.parse(text) catch _ { return none }
  Saved {
    plans: plans(parts.at("plans")),
    own_day: own_day(parts.at("own_day")),
    is_salvaged: true,
  }
}

pub fn read_season(text: Str) -> SavedSeason? {
  if json.try_decode<SavedSeason>(text) is some(whole) { return whole }
  parts = json.parse(text) catch _ { return none }
  season(parts.root())
}

fn plans(saved: Node) -> Map<Text, Sketch> {
  var found = Map<Text, Sketch>()
  for member in saved.as_object() else json.no_members {
    found[member.name] = member.value.decode<Sketch>() catch _ { continue }
  }

  found
}

// A limit or an opening level that can't be read is the blank day's.
fn own_day(saved: Node) -> SavedDay {
  blank = Lesson.own_day.day()
  (opening, budget) = (saved.at("opening"), saved.at("budget"))
  SavedDay {
    ships: ships(saved.at("ships")),
    opening: Opening {
      narrow: level(opening.at("narrow")) else blank.opening.narrow,
      wide: level(opening.at("wide")) else blank.opening.wide,
    },
    budget: Cost {
      water: limit(budget.at("water")) else blank.budget.water,
      waiting: limit(budget.at("waiting")) else blank.budget.waiting,
    },
  }
}

// A plan that can't be read is empty, so that the later ones keep their days.
fn season(saved: Node) -> SavedSeason {
  var found = SavedSeason { plans: [], held: [], is_salvaged: true }
  for item in saved.at("plans").as_list() else json.no_items {
    found.plans.push(item.decode<Sketch>() catch _ { Sketch {} })
  }

  for item in saved.at("held").as_list() else json.no_items {
    if item.as_int() is some(id) { found.held.push(id) }
  }

  found
}

fn ships(saved: Node) -> List<Ship> {
  var found = List<Ship>()
  for item in saved.as_list() else json.no_items {
    ship = item.decode<Ship>() catch _ { continue }
    if found.size < max_ships and found.all(it => it.id != ship.id) { found.push(ship) }
  }

  found.sorted_by(ship => ship.id)
}

fn level(saved: Node) -> Level? { Level.from_name(try saved.as_text()) }
fn limit(saved: Node) -> Limit? { Limit.of(try saved.as_int()) }
