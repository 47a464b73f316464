// The season as it's saved. The text may have been changed by hand, so it isn't yet a Season.
import json { Json }
import ./fleet { all_ships, day_count, home_day }
import ./season { Season }
import ./sketch { Sketch }

pub data SavedSeason { plans: List<Sketch>, held: List<Int>, is_salvaged: Bool = false }
pub SavedSeason is Json { skip is_salvaged }

pub fn SavedSeason.new(season: Season) -> SavedSeason {
  SavedSeason { plans: season.plans.map(plan => Sketch(plan)), held: season.held }
}

// Each hold is made afresh, so that nothing which was saved can get round the rules. A ship whose
// hold is refused stays on its home day.
pub fn SavedSeason.restore(self) -> Season {
  claim every original: Season {
    if self == SavedSeason(original) { result == original }
  }

  var restored = Season()
  for at, id in @held {
    invariant every original: Season {
      if self == SavedSeason(original) { restored.held == @held[..at] }
    }

    ship = all_ships.first_where(it => it.id == id) else continue
    restored.hold(home_day(id), ship) catch _ { continue }
  }

  for day in 0..min(day_count, @plans.size) {
    invariant every original: Season {
      if self == SavedSeason(original) {
        restored.held == original.held
          and every done in 0..day { restored.plans[done] == original.plans[done] }
      }
    }

    restored.set_plan(day, @plans[day])
  }

  restored
}

// Whether anything that was saved couldn't be read, or was refused.
pub fn SavedSeason.is_damaged(self) -> Bool { self != SavedSeason(@restore()) }
