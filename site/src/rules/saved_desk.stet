// The practice days as they're saved, and each one's share of that. The season is saved apart, in
// saved_season.stet.
import json { Json }
import ./saved_day { SavedDay }
import ./lessons { Lesson }
import ./sketch { Sketch }

// Each day's plan is kept under the day's name.
pub data Saved { plans: Map<Text, Sketch>, own_day: SavedDay? = none, is_salvaged: Bool = false }
pub Saved is Json { skip is_salvaged }

// What Undo keeps of one day. A set day has only its plan, since its ships and limits are fixed.
pub type Work { sketch: Sketch, own_day: SavedDay? }

pub fn Saved.work_on(self, lesson: Lesson) -> Work {
  Work {
    sketch: @plans.get(lesson.name) else Sketch {},
    own_day: if lesson == :own_day { @own_day } else { none },
  }
}

pub fn Saved.set_work(edit self, lesson: Lesson, work: Work) {
  // Whatever the work is, every other day keeps its plan, its ships and its limits.
  claim every other: Lesson {
    if other != lesson { @plans.get(other.name) == (old @plans).get(other.name) }
  }

  claim if lesson != :own_day { @own_day == old @own_day }

  // The day itself is as it was when the work was kept.
  claim every earlier: Saved {
    if work == earlier.work_on(lesson) {
      @plans.get(lesson.name) == (earlier.plans.get(lesson.name) else Sketch {})
        and if lesson == :own_day { @own_day == earlier.own_day }
    }
  }

  @plans[lesson.name] = work.sketch
  if lesson == :own_day { @own_day = work.own_day }
}
