// The work that's saved in the browser, which all its tabs share. Only desk.stet and undo.stet
// change it, since a change that wasn't a step of Undo would be taken for another tab's.
import storage
import ../rules/day { Day }
import ../rules/lessons { Lesson }
import ../rules/plan { Plan }
import ../rules/salvage
import ../rules/saved_desk { Saved, Work }
import ../rules/saved_season { SavedSeason }
import ../rules/season { Season }
import ../rules/sketch { Sketch }
import ./choice { Choice }
import ./undo

// All that's saved of one practice day, or of the season.
pub type Snapshot = practice(Lesson, Work) | season(SavedSeason)

live practice_store = storage.slot(
  "desk",
  first_visit(),
  from_text: salvage.read_practice_days,
  on.outside_change: undo.forget_overtaken_steps(),
)

// The season is saved apart from the practice days, so that neither can change the other.
live season_store = storage.slot(
  "season",
  SavedSeason(Season()),
  from_text: salvage.read_season,
  on.outside_change: undo.forget_overtaken_steps(),
)

pub live season = @season_store.value.restore()
pub live is_season_damaged = @season_store.is_unreadable or @season_store.value.is_damaged()
pub live is_practice_damaged = @practice_store.is_unreadable or @practice_store.value.is_salvaged
pub live left_out_of_own_day = @practice_store.value.own_day?.left_out() else []

// The first day has been begun, with an empty drain for the trainee to get rid of.
fn first_visit() -> Saved {
  var plans = Map<Text, Sketch>()
  plans[Lesson.last_rains.name] = Sketch { narrow: [[0], [1]] }
  Saved { plans }
}

pub fn practice_day(lesson: Lesson) -> (Day, Plan) {
  saved = @practice_store.value
  day = if lesson == :own_day and saved.own_day is some(own) { own.restore() } else { lesson.day() }
  plan = saved.plans.get(lesson.name)?.plan_for(day.ships) else Plan()
  (day, plan)
}

pub fn change_practice_days(make_change: pure fn(edit Saved)) {
  @practice_store.change(make_change)
}

// A change that fails saves nothing.
pub fn change_season<E>(make_change: pure fn(edit Season) fails E) fails E {
  @season_store.change(saved => {
    var changed = saved.restore()
    make_change(edit changed)
    saved = SavedSeason(changed)
  })
}

pub fn snapshot(chosen: Choice) -> Snapshot {
  match chosen {
    :practice(lesson) => :practice(lesson, @practice_store.value.work_on(lesson))
    :season => :season(SavedSeason(@season))
  }
}

pub fn return_to(kept: Snapshot) {
  match kept {
    :practice(lesson, work) => @practice_store.change(saved => saved.set_work(lesson, work))
    :season(saved) => @season_store.set(saved)
  }
}

pub fn read_again() {
  @practice_store.read_again()
  @season_store.read_again()
}
