// What can be open on the desk.
import ../rules/fleet { DayIndex, lesson_on }
import ../rules/lessons { Lesson }

// One of the tabs along the top of the page. Each has an Undo and a Redo of its own.
pub type Choice = practice(Lesson) | season

pub const choices: List<Choice> = Lesson.all.map(it => Choice.practice(it)) + [Choice.season]

// One day, which is either for practice or one of the season's five.
pub type DayId = practice(Lesson) | season(DayIndex)

pub fn DayId.choice(self) -> Choice {
  match self {
    :practice(lesson) => :practice(lesson)
    :season(_) => :season
  }
}

pub fn DayId.lesson(self) -> Lesson {
  match self {
    :practice(lesson) => lesson
    :season(index) => lesson_on(index)
  }
}

// The season ends with Drought, but the practice days go on to your own.
pub fn DayId.next(self) -> DayId? {
  match self {
    :practice(lesson) => :practice(try lesson.next())
    :season(index) => :season(try DayIndex.of(index + 1))
  }
}
