// How a step is kept, undone, redone, and ended by another tab. The rules are the same for each
// practice day and for the season.
import extra/undo { History }
import widgets/toasts
import ./choice { Choice, DayId, choices }
import ./saves { Snapshot }

pub type Way = back | forward

// The work as a step left it, and the day on which that step was made.
data Version { snapshot: Snapshot, made_on: DayId }

// `current` is where this tab's latest step, Undo or Redo led. If anything else is saved, that's
// another tab's work.
data Trail { current: Version, history: History<Version> }

// A choice has no trail until a step is made in it.
var trails = Map<Choice, Trail>()

pub fn can_step(chosen: Choice, way: Way) -> Bool {
  trail = @trails.get(chosen) else return false
  if way == :back { trail.history.can_undo() } else { trail.history.can_redo() }
}

// Makes a change to the saves, and keeps it as one step. A change that fails isn't a step.
pub fn as_one_step<E>(made_on: DayId, make_change: fn() fails E) fails E {
  catch_up()
  chosen = made_on.choice()
  before = Version { snapshot: saves.snapshot(chosen), made_on }
  make_change()
  after = Version { snapshot: saves.snapshot(chosen), made_on }

  edit trail = @trails.get_or_insert(chosen, Trail { current: before, history: History.new() })
  trail.history.record(replace(edit trail.current, after))
}

// Undoes or redoes a step, if there is one, and returns the day on which it was made.
pub fn step(chosen: Choice, way: Way) -> DayId? {
  catch_up()
  if not can_step(chosen, way) { return none }

  left = copy @trails[chosen].current
  var reached = left
  match way {
    :back => @trails[chosen].history.undo(edit reached)
    :forward => @trails[chosen].history.redo(edit reached)
  }

  // Saving can bring news of another tab, which may end the trail.
  saves.return_to(reached.snapshot)
  if edit @trails.get(chosen) is some(trail) { trail.current = reached }
  if way == :back { left.made_on } else { reached.made_on }
}

// Another tab may have saved something that this one hasn't yet heard of.
fn catch_up() {
  saves.read_again()
  forget_overtaken_steps()
}

// Undo and Redo end wherever they would erase another tab's work.
pub fn forget_overtaken_steps() {
  for chosen in choices {
    if @trails.get(chosen) is some(trail) and trail.current.snapshot != saves.snapshot(chosen) {
      _ = @trails.swap_remove(chosen)
      tell_of_lost_steps(chosen)
    }
  }
}

// It stays until it's dismissed, since the scheduler was looking at the other tab.
fn tell_of_lost_steps(chosen: Choice) {
  title = match chosen {
    :practice(lesson) => lesson.title
    :season => "the season"
  }

  toasts.show(
    "Another tab changed {title}, so Undo and Redo have ended for it in this tab.",
    kind: :warning,
    duration: 0s,
  )
}
