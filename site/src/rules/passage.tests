import ./helpers { down, up }

test "two ships share a chamber with 10 m at each gate and between them, and no less" {
  expect Passage(:narrow, [up(1, length: 150), up(2, length: 120)]).room() == 0
  expect Passage(:narrow, [up(1, length: 150), up(2, length: 121)]) fails Refusal.too_long(1)
}

test "a third ship needs a gap of its own" {
  expect Passage(:wide, [up(1), up(2)]).room() == 160
  expect Passage(:wide, [up(1), up(2), up(3, length: 160)]).ships.size == 3
  expect Passage(:wide, [up(1), up(2), up(3, length: 161)]) fails Refusal.too_long(1)
}

test "a ship needs 2 m from each wall" {
  expect Passage(:narrow, [up(1, beam: 36)]).lane == :narrow
  expect Passage(:narrow, [up(1), up(2, beam: 37)]) fails Refusal.too_wide
}

test "ships going opposite ways never share" {
  expect Passage(:wide, [up(1), down(2)]) fails Refusal.opposite_ways
}

test "a passage has a ship, and has it once" {
  expect Passage(:wide, []) fails Refusal.no_ships
  expect Passage(:wide, [up(1), up(1)]) fails Refusal.same_ship_twice
}

test "a passage is ready when its last ship arrives" {
  expect Passage(:wide, [up(1, arrives: 400), up(2, arrives: 450), up(3)]).ready_at() == 450
}

test "a ship fits alone just when it can have a passage" (lane: Lane) {
  ship = up(1, length: each(280, 281, 380, 381), beam: each(36, 37, 46, 47))
  has_passage = (Passage(lane, [ship]).ships.size == 1) catch _ { false }
  expect fits_alone(ship, lane) == has_passage
}
