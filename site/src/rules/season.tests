import ./trade_offs

test "every day's targets can be met" {
  day = Lesson.all[each(0..5)].day()
  expect trade_offs.search(day.ships, day.opening).any(it => day.judge(it.plan) == :met)
}

test "on every day, the plan with the least waiting spills too much" {
  day = Lesson.all[each(0..5)].day()
  found = trade_offs.search(day.ships, day.opening)
  expect day.judge(found[found.size - 1].plan) is :too_much_water(_)
}
