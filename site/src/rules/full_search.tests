import ./helpers { Wish, plan_from }
import ./lockages

test "a run has the water, the waiting, the level and the end of the lockages that it stands for" (
  wishes: List<Wish>,
  opening: Level,
  lane: Lane,
) {
  planned = plan_from(wishes).passages(lane).list()
  var run = Run { water: 0, waiting: 0, level: opening, free_at: 0, last: 0, earlier: 0 }
  for at, next in planned {
    all_aboard = (ShipSet(1) << next.ships.size) - 1
    run = run.followed_by(group(lane, all_aboard, next.ships) else panic("they share"), lane, 0)

    worked = lockages.work_out(lane, opening, planned[..=at])
    expect run.water == lane.water() * worked.count(it => it.is_drain())
    expect run.waiting == worked.sum(it => it.waiting())
    expect run.level == lockages.level_after(opening, worked) and run.free_at == worked.last()?.ends
  }
}
