// The day that's open and its plan. It's either a practice day or a day of the season. Other files
// change them only by calling the functions here, and each change is one step of Undo.
import storage
import ./desk/choice { Choice, DayId }
import ./desk/saves
import ./desk/undo { Way }
import ./rules/canal { Ship }
import ./rules/carry_over
import ./rules/day { Day, Verdict }
import ./rules/fleet { DayIndex, all_days }
import ./rules/lessons { Lesson }
import ./rules/passage { Refusal }
import ./rules/plan { Plan }
import ./rules/saved_day { SavedDay }
import ./rules/saved_desk { Saved }
import ./rules/schedule { Schedule }
import ./rules/season { Season }
import ./rules/sketch { Sketch }

// A day as it now stands.
data Standing { day: Day, plan: Plan, verdict: Verdict }

// Each tab has a day open, and keeps its place in the season while it's on a practice day.
live opened = storage.slot<Text>("day", "last_rains", area: :tab)
live opened_in_season = storage.slot<Int>("season_day", 0, area: :tab)

pub live is_in_season = @opened.value == "season"
pub live season_day = DayIndex.of(@opened_in_season.value) else 0

live open_day: DayId = if @is_in_season {
  :season(@season_day)
} else {
  :practice(Lesson.from_name(@opened.value) else :last_rains)
}

pub live choice = @open_day.choice()
pub live lesson = @open_day.lesson()
pub live next_lesson = @open_day.next()?.lesson()
pub live can_undo = undo.can_step(@choice, :back)
pub live can_redo = undo.can_step(@choice, :forward)

live standing = standing_of(@open_day)
pub live day = @standing.day
pub live plan = @standing.plan
pub live verdict = @standing.verdict
pub live schedule = Schedule(@plan, @day.opening)
pub live cost = @schedule.cost()

pub live season = saves.season
pub live passed = Lesson.all.filter(it => standing_of(:practice(it)).verdict == :met)
pub live passed_in_season = all_days.filter(it => carry_over.verdict(@season, it) == :met)
pub live water_to_spare = carry_over.water_to_spare(@season)

fn standing_of(id: DayId) -> Standing {
  match id {
    :practice(practiced) => {
      (its_day, its_plan) = saves.practice_day(practiced)
      Standing { verdict: its_day.judge(its_plan), day: its_day, plan: its_plan }
    }
    :season(index) => Standing {
      day: carry_over.day_in(@season, index),
      plan: @season.plans[index],
      verdict: carry_over.verdict(@season, index),
    }
  }
}

pub fn open(chosen: Choice) {
  @opened.set(match chosen {
    :practice(practiced) => practiced.name
    :season => "season"
  })
}

pub fn open_in_season(index: DayIndex) { @opened_in_season.set(index) }

pub fn open_next_day() {
  if @open_day.next() is some(next) { turn_to(next) }
}

// This goes from one practice day to another, or from one day of the season to another.
fn turn_to(id: DayId) {
  match id {
    :practice(practiced) => open(:practice(practiced))
    :season(index) => open_in_season(index)
  }
}

// Undoes or redoes a step. In the season, that may have been made on another day.
pub fn step(way: Way) {
  if undo.step(@choice, way) is some(made_on) and made_on != @open_day { turn_to(made_on) }
}

pub fn adopt(take next: Plan) {
  if next == @plan { return }
  match @open_day {
    :practice(practiced) =>
      change_day(practiced, saved => saved.plans[practiced.name] = Sketch(next))
    :season(index) => change_season(it => it.set_plan(index, Sketch(next)))
  }
}

// The plan is kept for the ships that remain.
pub fn change_own_day(take next: Day) {
  if next != @day { save_own_day(next, Sketch(@plan).plan_for(next.ships)) }
}

// The ship and the plan change in one step. If the ship had to leave its passage, the result says
// why.
pub fn correct_ship(ship: Ship) -> Refusal? {
  var next = copy @day, its_plan = copy @plan
  next.correct(ship)
  misfit = its_plan.correct(ship)
  if next != @day { save_own_day(next, its_plan) }
  misfit
}

pub fn is_own_day_blank() -> Bool { saves.practice_day(:own_day).0 == Lesson.own_day.day() }

pub fn replace_own_day(next: Day) { save_own_day(next, Plan()) }

fn save_own_day(next: Day, its_plan: Plan) {
  change_day(:own_day, saved => {
    saved.own_day = SavedDay(next)
    saved.plans[Lesson.own_day.name] = Sketch(its_plan)
  })
}

pub fn hold_over(ship: Ship) {
  index = @season_day
  change_season(it => it.hold(index, ship))
}

pub fn bring_back(ship: Ship) { change_season(it => it.bring_back(ship)) }

fn change_day(changing: Lesson, make_change: pure fn(edit Saved)) {
  undo.as_one_step(:practice(changing), () => saves.change_practice_days(make_change))
}

fn change_season<E>(make_change: pure fn(edit Season) fails E) fails E {
  undo.as_one_step(:season(@season_day), () => saves.change_season(make_change))
}
