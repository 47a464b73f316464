import ./salvage
import ./season_helpers { Step, named, passing_season, sketch_of, take_step }

test "a season comes back whole from its saved text" (steps: List<Step>) {
  var season = passing_season()
  for step in steps { take_step(edit season, step) }

  saved = json.decode<SavedSeason>(json.encode(SavedSeason(season)))
  expect saved.restore() == season and not saved.is_damaged()
}

test "a saved hold that's unknown, repeated, on Drought or one too many is dropped" {
  saved = SavedSeason {
    ..SavedSeason(Season()),
    held: [7, 104, 104, 500, -1, Int.max_value(), 200, 410, 201],
  }

  expect saved.restore().held == [104, 200, 410] and saved.is_damaged()
}

test "a saved plan keeps only the ships that are due on its day" {
  saved = SavedSeason {
    plans: [sketch_of("Wren + Juniper", ""), sketch_of("Wren + Pipit, Osprey", "")],
    held: [named("Wren").id],
  }

  expect saved.restore().plans[..3].map(it => Sketch(it))
    == [sketch_of("Juniper", ""), sketch_of("Wren + Pipit", ""), Sketch {}]
  expect saved.is_damaged()
}

test "a plan or a hold that can't be read costs no other" {
  text = `{"plans":[{"narrow":7},{"wide":[[104]]}],"held":["Osprey",104]}`
  saved = salvage.read_season(text) else panic("the text is JSON")
  expect saved.restore().held == [named("Wren").id] and saved.is_damaged()
  expect saved.restore().plans[..2].map(it => Sketch(it)) == [Sketch {}, sketch_of("", "Wren")]
}
