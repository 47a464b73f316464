// The day that's open and its plan. Other files change them only by calling the functions here.
import ./rules/plan { Plan }
import ./rules/schedule { Schedule }
import ./rules/season { Lesson }

pub var plan = Plan()
pub live day = Lesson.last_rains.day()
pub live schedule = Schedule(@plan, @day.opening)
pub live cost = @schedule.cost()

pub fn adopt(take next: Plan) { @plan = next }
