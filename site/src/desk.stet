// The day that's open and its plan, which is saved in the browser. Other files change them only by
// calling the functions here.
import json { Json }
import storage
import extra/undo { History }
import ./rules/day { Day }
import ./rules/plan { Plan }
import ./rules/salvage
import ./rules/saved_day { SavedDay }
import ./rules/schedule { Schedule }
import ./rules/season { Lesson }
import ./rules/sketch { Sketch }

// Each day's plan is kept under the day's name.
data Saved { plans: Map<Text, Sketch>, own_day: SavedDay? = none, is_salvaged: Bool = false }
Saved is Json { skip is_salvaged }

live store =
  storage.slot("desk", first_visit(), from_text: read_saved, on.outside_change: @history.clear())

// Each tab has its own day open.
live opened = storage.slot<Text>("day", "last_rains", area: :tab)

var history = History<Saved>.new()

pub live lesson = Lesson.from_name(@opened.value) else :last_rains
pub live day = day_for(@lesson)
pub live plan = plan_for(@lesson)
pub live schedule = Schedule(@plan, @day.opening)
pub live cost = @schedule.cost()
pub live passed = Lesson.all.filter(it => day_for(it).judge(plan_for(it)) == :met)
pub live is_damaged = @store.is_unreadable or @store.value.is_salvaged
pub live left_out_of_own_day = @store.value.own_day?.left_out() else []
pub live can_undo = @history.can_undo()
pub live can_redo = @history.can_redo()

// The first day has been begun, with an empty drain for the trainee to get rid of.
fn first_visit() -> Saved {
  var plans = Map<Text, Sketch>()
  plans[Lesson.last_rains.name] = Sketch { narrow: [[0], [1]] }
  Saved { plans }
}

fn read_saved(text: Str) -> Saved? {
  if json.try_decode<Saved>(text) is some(whole) { return whole }
  parts = json.parse(text) catch _ { return none }
  Saved {
    plans: salvage.plans(parts.at("plans")),
    own_day: salvage.own_day(parts.at("own_day")),
    is_salvaged: true,
  }
}

fn day_for(chosen: Lesson) -> Day {
  if chosen == :own_day and @store.value.own_day is some(own) {
    own.restore()
  } else {
    chosen.day()
  }
}

fn plan_for(chosen: Lesson) -> Plan {
  @store.value.plans.get(chosen.name)?.plan_for(day_for(chosen).ships) else Plan()
}

// Undo stops here, so that it never changes a day that isn't showing.
pub fn open(chosen: Lesson) {
  if chosen == @lesson { return }
  @opened.set(chosen.name)
  @history.clear()
}

pub fn adopt(take next: Plan) {
  if next == @plan { return }
  name = @lesson.name
  @history.record(@store.value)
  @store.change(saved => saved.plans[name] = Sketch(next))
}

// The plan is kept for the ships that remain.
pub fn change_own_day(take next: Day) {
  if next != @day { save_own_day(next, Sketch(@plan).plan_for(next.ships)) }
}

pub fn is_own_day_blank() -> Bool { day_for(:own_day) == Lesson.own_day.day() }

pub fn replace_own_day(next: Day) { save_own_day(next, Plan()) }

fn save_own_day(next: Day, its_plan: Plan) {
  @history.record(@store.value)
  @store.change(saved => {
    saved.own_day = SavedDay(next)
    saved.plans[Lesson.own_day.name] = Sketch(its_plan)
  })
}

pub fn step_back() {
  var saved = copy @store.value
  if @history.undo(edit saved) { @store.set(saved) }
}

pub fn step_forward() {
  var saved = copy @store.value
  if @history.redo(edit saved) { @store.set(saved) }
}
