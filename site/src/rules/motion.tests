import ./canal { Lane }
import ./helpers { Wish, plan_from, plan_of, up }

test "a ship sails in, rises and sails out, and the chamber stays full" {
  worked = lockages.work_out(:narrow, :sea, plan_of([[up(1)]]).passages(:narrow))
  expect chamber_at(:sea, worked, 300.0) == Chamber { height: 0.0 }
  expect chamber_at(:sea, worked, 365.0) == Chamber { height: 0.0, sea_gate: 1.0 }
  expect chamber_at(:sea, worked, 377.5) == Chamber { height: 0.5 }
  expect chamber_at(:sea, worked, 390.0) == Chamber { height: 1.0, lake_gate: 1.0 }
  expect chamber_at(:sea, worked, 500.0) == Chamber { height: 1.0 }
  expect [360.0, 377.5, 395.0].map(now => headway_at(worked[0], now)) == [-1.0, 0.0, 1.0]
}

test "a gate opens only onto level water, and ships move only through an open one" (
  wishes: List<Wish>,
  lane: Lane,
  opening: Level,
) {
  worked = lockages.work_out(lane, opening, plan_from(wishes).passages(lane))
  for minute in 0..600 {
    now = F64(minute)
    chamber = chamber_at(opening, worked, now)
    if chamber.sea_gate > 0.0 { expect chamber.height == 0.0 }
    if chamber.lake_gate > 0.0 { expect chamber.height == 1.0 }
    if under_way(worked, now) is some(lockage) and not lockage.is_empty() {
      is_moving = 0.0 < headway_at(lockage, now).abs() < 1.0
      if is_moving { expect chamber.sea_gate + chamber.lake_gate == 1.0 }
    }
  }
}
