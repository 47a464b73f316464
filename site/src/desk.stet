// The day that's open and its plan, which is saved in the browser. It's either a practice day or a
// day of the season. Other files change them only by calling the functions here.
import storage
import extra/undo { History }
import widgets/toasts
import ./rules/canal { Ship }
import ./rules/carry_over
import ./rules/day { Day }
import ./rules/fleet { DayIndex, all_days, lesson_on }
import ./rules/passage { Refusal }
import ./rules/plan { Plan }
import ./rules/salvage
import ./rules/saved_day { SavedDay }
import ./rules/saved_desk { Saved, Work }
import ./rules/saved_season { SavedSeason }
import ./rules/schedule { Schedule }
import ./rules/season { Season }
import ./rules/lessons { Lesson }
import ./rules/sketch { Sketch }

pub type Choice = practice(Lesson) | season

// The season as a step left it, and the day on which that step was made.
data Version { saved: SavedSeason, made_on: DayIndex }

live store = storage.slot(
  "desk",
  first_visit(),
  from_text: salvage.read_practice_days,
  on.outside_change: forget_overtaken_steps(),
)

// The season is saved apart from the practice days, so that neither can change the other.
live season_store = storage.slot(
  "season",
  SavedSeason(Season()),
  from_text: salvage.read_season,
  on.outside_change: forget_overtaken_steps(),
)

// Each tab has its own day open, and keeps its place in the season while it's on a practice day.
live opened = storage.slot<Text>("day", "last_rains", area: :tab)
live opened_in_season = storage.slot<Int>("season_day", 0, area: :tab)

// Each practice day has its own Undo and Redo, which hold nothing of any other day.
var histories = Map<Lesson, History<Work>>()
var season_history = History<Version>.new()
var last_step_on: DayIndex = 0

// How this tab's latest step, Undo or Redo left each. Any difference is another tab's work.
var days_as_left = Map<Lesson, Work>()
var season_as_left: SavedSeason? = none

pub live season = @season_store.value.restore()
pub live is_in_season = @opened.value == "season"
pub live season_day = DayIndex.of(@opened_in_season.value) else 0
pub live is_season_damaged = @season_store.is_unreadable or @season_store.value.is_damaged()

pub live lesson = if @is_in_season {
  lesson_on(@season_day)
} else {
  Lesson.from_name(@opened.value) else :last_rains
}

pub live choice: Choice = if @is_in_season { :season } else { :practice(@lesson) }

pub live day = if @is_in_season {
  carry_over.day_in(@season, @season_day)
} else {
  day_for(@lesson)
}

pub live plan = if @is_in_season { @season.plans[@season_day] } else { plan_for(@lesson) }

pub live verdict = if @is_in_season {
  carry_over.verdict(@season, @season_day)
} else {
  @day.judge(@plan)
}

pub live schedule = Schedule(@plan, @day.opening)
pub live cost = @schedule.cost()
pub live passed = Lesson.all.filter(it => day_for(it).judge(plan_for(it)) == :met)
pub live passed_in_season = all_days.filter(it => carry_over.verdict(@season, it) == :met)
pub live water_to_spare = carry_over.water_to_spare(@season)
pub live is_damaged = @store.is_unreadable or @store.value.is_salvaged
pub live left_out_of_own_day = @store.value.own_day?.left_out() else []

pub live can_undo = if @is_in_season {
  @season_history.can_undo()
} else {
  @histories.get(@lesson)?.can_undo() else false
}

pub live can_redo = if @is_in_season {
  @season_history.can_redo()
} else {
  @histories.get(@lesson)?.can_redo() else false
}

// The season ends with Drought, but the practice days go on to your own.
pub live next_lesson = if @is_in_season {
  DayIndex.of(@season_day + 1).map(lesson_on)
} else {
  @lesson.next()
}

// The first day has been begun, with an empty drain for the trainee to get rid of.
fn first_visit() -> Saved {
  var plans = Map<Text, Sketch>()
  plans[Lesson.last_rains.name] = Sketch { narrow: [[0], [1]] }
  Saved { plans }
}

fn day_for(chosen: Lesson) -> Day {
  if chosen == :own_day and @store.value.own_day is some(own) {
    own.restore()
  } else {
    chosen.day()
  }
}

fn plan_for(chosen: Lesson) -> Plan {
  @store.value.plans.get(chosen.name)?.plan_for(day_for(chosen).ships) else Plan()
}

pub fn open(chosen: Choice) {
  @opened.set(match chosen {
    :practice(practiced) => practiced.name
    :season => "season"
  })
}

pub fn open_in_season(index: DayIndex) { @opened_in_season.set(index) }

pub fn open_next_day() {
  next = @next_lesson else return
  if @is_in_season { open_in_season(@season_day + 1) } else { open(:practice(next)) }
}

pub fn adopt(take next: Plan) {
  if next == @plan { return }
  if @is_in_season {
    index = @season_day
    change_season(it => it.set_plan(index, Sketch(next)))
    return
  }

  name = @lesson.name
  change_day(@lesson, saved => saved.plans[name] = Sketch(next))
}

// The plan is kept for the ships that remain.
pub fn change_own_day(take next: Day) {
  if next != @day { save_own_day(next, Sketch(@plan).plan_for(next.ships)) }
}

// The ship and the plan change in one step. If the ship had to leave its passage, the result says
// why.
pub fn correct_ship(ship: Ship) -> Refusal? {
  var next = copy @day, its_plan = copy @plan
  next.correct(ship)
  misfit = its_plan.correct(ship)
  if next != @day { save_own_day(next, its_plan) }
  misfit
}

pub fn is_own_day_blank() -> Bool { day_for(:own_day) == Lesson.own_day.day() }

pub fn replace_own_day(next: Day) { save_own_day(next, Plan()) }

fn save_own_day(next: Day, its_plan: Plan) {
  change_day(:own_day, saved => {
    saved.own_day = SavedDay(next)
    saved.plans[Lesson.own_day.name] = Sketch(its_plan)
  })
}

fn change_day(changing: Lesson, make_change: pure fn(edit Saved)) {
  catch_up()
  before = @store.value.work_on(changing)
  @store.change(make_change)
  @histories.get_or_insert(changing, History.new()).record(before)
  @days_as_left[changing] = @store.value.work_on(changing)
}

pub fn hold_over(ship: Ship) {
  index = @season_day
  change_season(it => it.hold(index, ship))
}

pub fn bring_ship_back(ship: Ship) { change_season(it => it.bring_back(ship)) }

// A change that fails saves nothing, and isn't a step.
fn change_season<E>(make_change: pure fn(edit Season) fails E) fails E {
  catch_up()
  before = season_version()
  @season_store.change(saved => {
    var changed = saved.restore()
    make_change(edit changed)
    saved = SavedSeason(changed)
  })

  @season_history.record(before)
  @last_step_on = @season_day
  @season_as_left = SavedSeason(@season)
}

fn season_version() -> Version {
  Version { saved: SavedSeason(@season), made_on: @last_step_on }
}

// Another tab may have saved something that this one hasn't yet heard of.
fn catch_up() {
  @store.read_again()
  @season_store.read_again()
  forget_overtaken_steps()
}

// Undo and Redo end wherever they would erase another tab's work.
fn forget_overtaken_steps() {
  for practiced in Lesson.all {
    is_changed = @days_as_left.get(practiced) != @store.value.work_on(practiced)
    if is_changed and @histories.swap_remove(practiced) is not none {
      tell_of_lost_steps(practiced.title)
    }
  }

  if @season_as_left is some(left) and left != SavedSeason(@season) {
    @season_history.clear()
    @season_as_left = none
    tell_of_lost_steps("the season")
  }
}

// It stays until it's dismissed, since the scheduler was looking at the other tab.
fn tell_of_lost_steps(title: Str) {
  toasts.show(
    "Another tab changed {title}, so Undo and Redo have ended for it in this tab.",
    kind: :warning,
    duration: 0s,
  )
}

pub fn step_back() {
  catch_up()
  if @is_in_season {
    var version = season_version()
    if @season_history.undo(edit version) { return_to(version, showing: @last_step_on) }
    return
  }

  var work = @store.value.work_on(@lesson)
  if edit @histories.get(@lesson) is some(history) and history.undo(edit work) { bring_back(work) }
}

pub fn step_forward() {
  catch_up()
  if @is_in_season {
    var version = season_version()
    if @season_history.redo(edit version) { return_to(version, showing: version.made_on) }
    return
  }

  var work = @store.value.work_on(@lesson)
  if edit @histories.get(@lesson) is some(history) and history.redo(edit work) { bring_back(work) }
}

fn bring_back(work: Work) {
  showing = @lesson
  @store.change(saved => saved.bring_back(showing, work))
  @days_as_left[showing] = work
}

fn return_to(version: Version, showing: DayIndex) {
  open_in_season(showing)
  @season_store.set(version.saved)
  @last_step_on = version.made_on
  @season_as_left = version.saved
}
