import ./helpers { down, plan_of, up }

fn narrow_lane(opening: Level, passages: List<List<Ship>>) -> List<Text> {
  work_out(:narrow, opening, plan_of(passages).passages(:narrow)).map(it => {
    "{if it.is_drain() { "drain" } else { "fill" }} with {it.ships.size}, {it.starts} to {it.ends}"
  })
}

test "a chamber with no passages does nothing" {
  expect narrow_lane(each(Level.sea, Level.lake), []).is_empty()
}

test "ships that take turns going up and down need no empty lockage" {
  expect narrow_lane(:sea, [[up(1)], [down(2)]])
    == ["fill with 1, 360 to 395", "drain with 1, 395 to 430"]
}

test "between two ships going up, the chamber drains empty" {
  expect narrow_lane(:sea, [[up(1)], [up(2)]])
    == ["fill with 1, 360 to 395", "drain with 0, 395 to 410", "fill with 1, 410 to 445"]
}

test "a chamber that opens at the wrong level is turned before the ship arrives" {
  expect narrow_lane(:sea, [[down(1)]]) == ["fill with 0, 345 to 360", "drain with 1, 360 to 395"]
  expect narrow_lane(:lake, [[up(1)]]) == ["drain with 0, 345 to 360", "fill with 1, 360 to 395"]
}

test "nothing happens before midnight" {
  expect narrow_lane(:lake, [[up(1, arrives: 5)]])
    == ["drain with 0, 0 to 15", "fill with 1, 15 to 50"]
}

test "a ship waits for its partner, and the wide lane takes longer" {
  plan = plan_of([], wide: [[up(1), up(2, arrives: 390)]])
  [lockage] = work_out(:wide, :sea, plan.passages(:wide)) else panic("there's one lockage")
  expect (lockage.starts, lockage.ends, lockage.waiting()) == (390, 430, 30)
}
