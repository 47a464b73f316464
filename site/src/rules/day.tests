import ./helpers { down, plan_of, up }

fn day_with(water: Int, waiting: Int) -> Day {
  Day {
    ships: [down(1, arrives: 370), up(2)],
    opening: Opening { narrow: :sea, wide: :sea },
    budget: Cost { water, waiting },
  }
}

test "a plan may use all of the budget, and no more" {
  plan = plan_of([[up(2)], [down(1, arrives: 370)]])
  expect day_with(120, 25).judge(plan) == :met
  expect day_with(119, 25).judge(plan) == :too_much_water(1)
  expect day_with(120, 24).judge(plan) == :too_much_waiting(1)
}

test "leaving ships out doesn't meet the targets" {
  expect day_with(500, 500).judge(plan_of([[up(2)]])) == :unfinished(1)
  expect Day { ..day_with(500, 500), ships: [] }.judge(Plan()) == :no_ships
}

test "the ships still to plan are in order of arrival" {
  expect day_with(0, 0).unplanned(Plan()).map(ship => ship.id) == [2, 1]
  expect day_with(0, 0).unplanned(plan_of([[up(2)]])).map(ship => ship.id) == [1]
}

test "a ship is added only if some lane could take it" {
  var day = day_with(0, 0)
  expect day.add(up(7, length: 49)) fails Unwelcome.too_short
  expect day.add(up(7, length: 381)) fails Unwelcome.too_long
  expect day.add(up(7, beam: 47)) fails Unwelcome.too_wide
  day.add(up(7, length: 380, beam: 46))
  expect day.ships.map(ship => ship.id) == [1, 2, 3]
}

test "a ship needs a short name of its own" {
  var day = day_with(0, 0)
  expect day.add(Ship { ..up(7), name: each("", "x".repeat(17)) }) fails Unwelcome.bad_name
  expect day.add(Ship { ..up(7), name: "SHIP 1" }) fails Unwelcome.name_taken
}

test "a day takes twenty ships" {
  var day = day_with(0, 0)
  for id in 3..=20 { day.add(up(id)) }
  expect day.add(up(21)) fails Unwelcome.day_is_full
}

test "a name is the same however it's cased, spaced or composed" {
  var day = day_with(0, 0)
  day.add(Ship { ..up(7), name: "Éider" })
  expect day.add(Ship {
    ..up(7),
    name: each("éIDER", " Éider ", "E\u{301}ider"),
  }) fails Unwelcome.name_taken

  expect day.add(Ship { ..up(7), name: "Eider" }) succeeds
}

test "a second space doesn't make a new name" {
  var day = day_with(0, 0)
  day.add(Ship { ..up(7), name: "Sea Lark" })
  expect day.add(Ship { ..up(7), name: "Sea  Lark" }) fails Unwelcome.name_taken
}

table Keystroke    | typed: Str | drawn: Str {
  small_a          | "a"        | "a"
  capital_a        | "A"        | "a"
  space            | " "        | " "
  no_break_space   | "\u{a0}"   | " "
  zero_width_space | "\u{200b}" | ""
  soft_hyphen      | "\u{ad}"   | ""
}

fn as_read(keys: [Keystroke]) -> Text { keys.map(it => it.drawn).join("").words().list().join(" ") }

test "a ship is added just when a reader could tell it from the others" (
  names: List<[Keystroke; 4]>,
) {
  var day = day_with(0, 0), seen = Set<Text>()
  for keys in names {
    ship = Ship { ..up(7), name: keys.map(it => it.typed).join("") }
    if as_read(keys).is_empty() {
      expect day.add(ship) fails Unwelcome.bad_name
    } else if seen.add(as_read(keys)) {
      expect day.add(ship) succeeds
    } else {
      expect day.add(ship) fails Unwelcome.name_taken
    }
  }
}

test "a ship is refused with a reason if the last one has the highest id" {
  var day = Day { ..day_with(0, 0), ships: [Ship { ..up(1), id: Int.max_value() }] }
  expect day.add(up(7)) fails Unwelcome.no_id_left
  day.remove(Int.max_value())
  expect day.add(up(7)) succeeds
}

test "a corrected ship keeps its id and its place among the others" {
  var day = day_with(500, 90)
  corrected = Ship { ..up(1, length: 380, beam: 46, arrives: 0), name: "Owl", kind: :tanker }
  day.correct(corrected)
  expect day == Day { ..day_with(500, 90), ships: [corrected, up(2)] }
}

test "a correction is refused as a new ship would be, and changes nothing" {
  (ship, reason) = each(
    (up(2, length: 49), Unwelcome.too_short),
    (up(2, length: 381), Unwelcome.too_long),
    (up(2, beam: 47), Unwelcome.too_wide),
    (Ship { ..up(2), name: "\u{200b}" }, Unwelcome.bad_name),
    (Ship { ..up(2), name: "x".repeat(17) }, Unwelcome.bad_name),
    (Ship { ..up(2, length: 49), name: "SHIP  1" }, Unwelcome.name_taken),
  )
  var day = day_with(0, 0)
  expect refusal_of(() => day.correct(ship)) == reason
  expect day == day_with(0, 0)
  day.remove(ship.id)
  expect refusal_of(() => day.add(ship)) == reason
}

test "a ship's own name isn't taken, even if an old save has another that looks like it" {
  lark = Ship { ..up(1), name: "Sea Lark" }
  var day = Day { ..day_with(0, 0), ships: [lark, Ship { ..up(2), name: "Sea  Lark" }, up(3)] }
  expect day.correct(Ship { ..lark, name: each("Sea Lark", "SEA LARK"), arrives: 400 }) succeeds
  expect day.correct(Ship { ..up(3), name: "Sea   Lark" }) fails Unwelcome.name_taken
  expect day.correct(Ship { ..lark, name: "Sea  Lark" }) fails Unwelcome.name_taken
}

test "a day with no room or no id left can still be corrected" {
  ships = List.filled_by(20, at => Ship { ..up(at), id: Int.max_value() - 19 + at })
  var day = Day { ..day_with(0, 0), ships }
  day.correct(Ship { ..ships[19], arrives: 365 })
  expect day.ships == ships[..19] + [Ship { ..ships[19], arrives: 365 }]
}

fn refusal_of(attempt: fn() fails Unwelcome) -> Unwelcome? {
  attempt() catch reason { return reason }
  none
}
