// The day that's open and its plan, which is saved in the browser. Other files change them only by
// calling the functions here.
import json { Json }
import storage
import extra/undo { History }
import ./rules/plan { Plan }
import ./rules/schedule { Schedule }
import ./rules/season { Lesson }
import ./rules/sketch { Sketch }

// Each day's plan is kept under the day's name.
data Saved { plans: Map<Text, Sketch> }
Saved is Json

live store = storage.slot("desk", first_visit(), on.outside_change: @history.clear())

// Each tab has its own day open.
live opened = storage.slot<Text>("day", "last_rains", area: :tab)

var history = History<Saved>.new()

pub live lesson = Lesson.from_name(@opened.value) else :last_rains
pub live day = @lesson.day()
pub live plan = plan_for(@lesson)
pub live schedule = Schedule(@plan, @day.opening)
pub live cost = @schedule.cost()
pub live passed = Lesson.all.filter(it => it.day().judge(plan_for(it)) == :met)
pub live can_undo = @history.can_undo()
pub live can_redo = @history.can_redo()

// The first day has been begun, with an empty drain for the trainee to get rid of.
fn first_visit() -> Saved {
  var plans = Map<Text, Sketch>()
  plans[Lesson.last_rains.name] = Sketch { narrow: [[0], [1]] }
  Saved { plans }
}

fn plan_for(chosen: Lesson) -> Plan {
  @store.value.plans.get(chosen.name)?.plan_for(chosen.day().ships) else Plan()
}

// Undo stops here, so that it never changes a day that isn't showing.
pub fn open(chosen: Lesson) {
  if chosen == @lesson { return }
  @opened.set(chosen.name)
  @history.clear()
}

pub fn adopt(take next: Plan) {
  if next == @plan { return }
  name = @lesson.name
  @history.record(@store.value)
  @store.change(saved => saved.plans[name] = Sketch(next))
}

pub fn step_back() {
  var saved = copy @store.value
  if @history.undo(edit saved) { @store.set(saved) }
}

pub fn step_forward() {
  var saved = copy @store.value
  if @history.redo(edit saved) { @store.set(saved) }
}
