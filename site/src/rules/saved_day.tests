import ./helpers { up }

test "a saved ship that a day can't have is left out, and the rest keep their ids" {
  unwelcome = each(
    up(5, length: 49),
    up(5, length: 381),
    up(5, beam: 47),
    Ship { ..up(5), name: "" },
    Ship { ..up(5), name: "x".repeat(17) },
    Ship { ..up(5), name: "SHIP 2" },
  )
  (small, large) =
    (up(2, length: 50), Ship { ..up(9, length: 380, beam: 46), name: "é".repeat(16) })
  saved = SavedDay {
    ships: [small, unwelcome, large],
    opening: Opening { narrow: :sea, wide: :lake },
    budget: Cost { water: 1, waiting: 2 },
  }

  expect saved.restore().ships == [small, large]
}

test "a day that was saved with names that look alike keeps both ships" {
  ships: List<Ship> = [Ship { ..up(1), name: "Sea Lark" }, Ship { ..up(2), name: "Sea  Lark" }]
  opening = Opening { narrow: :sea, wide: :lake }
  expect SavedDay { ships, opening, budget: Cost { water: 1, waiting: 2 } }.restore().ships == ships
}
