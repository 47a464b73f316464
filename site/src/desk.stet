// The day that's open and its plan, which is saved in the browser. Other files change them only by
// calling the functions here.
import json
import storage
import extra/undo { History }
import ./rules/day { Day }
import ./rules/plan { Plan }
import ./rules/salvage
import ./rules/saved_day { SavedDay }
import ./rules/saved_desk { Saved, Work }
import ./rules/schedule { Schedule }
import ./rules/lessons { Lesson }
import ./rules/sketch { Sketch }

live store =
  storage.slot("desk", first_visit(), from_text: read_saved, on.outside_change: @histories.clear())

// Each tab has its own day open.
live opened = storage.slot<Text>("day", "last_rains", area: :tab)

// Each day has its own Undo and Redo, which hold nothing of any other day.
var histories = Map<Lesson, History<Work>>()

pub live lesson = Lesson.from_name(@opened.value) else :last_rains
pub live day = day_for(@lesson)
pub live plan = plan_for(@lesson)
pub live schedule = Schedule(@plan, @day.opening)
pub live cost = @schedule.cost()
pub live passed = Lesson.all.filter(it => day_for(it).judge(plan_for(it)) == :met)
pub live is_damaged = @store.is_unreadable or @store.value.is_salvaged
pub live left_out_of_own_day = @store.value.own_day?.left_out() else []
pub live can_undo = @histories.get(@lesson)?.can_undo() else false
pub live can_redo = @histories.get(@lesson)?.can_redo() else false

// The first day has been begun, with an empty drain for the trainee to get rid of.
fn first_visit() -> Saved {
  var plans = Map<Text, Sketch>()
  plans[Lesson.last_rains.name] = Sketch { narrow: [[0], [1]] }
  Saved { plans }
}

fn read_saved(text: Str) -> Saved? {
  if json.try_decode<Saved>(text) is some(whole) { return whole }
  parts = json.parse(text) catch _ { return none }
  Saved {
    plans: salvage.plans(parts.at("plans")),
    own_day: salvage.own_day(parts.at("own_day")),
    is_salvaged: true,
  }
}

fn day_for(chosen: Lesson) -> Day {
  if chosen == :own_day and @store.value.own_day is some(own) {
    own.restore()
  } else {
    chosen.day()
  }
}

fn plan_for(chosen: Lesson) -> Plan {
  @store.value.plans.get(chosen.name)?.plan_for(day_for(chosen).ships) else Plan()
}

pub fn open(chosen: Lesson) { @opened.set(chosen.name) }

pub fn adopt(take next: Plan) {
  if next == @plan { return }
  name = @lesson.name
  record_step(@lesson)
  @store.change(saved => saved.plans[name] = Sketch(next))
}

// The plan is kept for the ships that remain.
pub fn change_own_day(take next: Day) {
  if next != @day { save_own_day(next, Sketch(@plan).plan_for(next.ships)) }
}

pub fn is_own_day_blank() -> Bool { day_for(:own_day) == Lesson.own_day.day() }

pub fn replace_own_day(next: Day) { save_own_day(next, Plan()) }

fn save_own_day(next: Day, its_plan: Plan) {
  record_step(:own_day)
  @store.change(saved => {
    saved.own_day = SavedDay(next)
    saved.plans[Lesson.own_day.name] = Sketch(its_plan)
  })
}

fn record_step(changing: Lesson) {
  before = @store.value.work_on(changing)
  @histories.get_or_insert(changing, History.new()).record(before)
}

pub fn step_back() {
  var work = @store.value.work_on(@lesson)
  if edit @histories.get(@lesson) is some(history) and history.undo(edit work) { bring_back(work) }
}

pub fn step_forward() {
  var work = @store.value.work_on(@lesson)
  if edit @histories.get(@lesson) is some(history) and history.redo(edit work) { bring_back(work) }
}

fn bring_back(work: Work) {
  showing = @lesson
  @store.change(saved => saved.bring_back(showing, work))
}
