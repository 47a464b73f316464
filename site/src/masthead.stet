// The title, the choice of day, and the buttons that act on the whole plan.
import icons { Icon }
import widgets/tabs
import ./desk
import ./rules/plan { Plan }
import ./rules/season { Lesson }

pub view Masthead() {
  <header class="masthead">
    <h1>"Lockages " <em>"&"</em> " Lake Water"</h1>
    <tabs.Tabs
      id="days"
      class="days"
      aria-label="Days"
      items={Lesson.all}
      selected={desk.lesson}
      on.select={desk.open(value)}
    >
      view label(lesson) {
        {lesson.title}
        if desk.passed.has(lesson) {
          <span class="passed" role="img" aria-label="passed">
            <Icon name={icons.circle_check}/>
          </span>
        }
      }
    </tabs.Tabs>
  </header>
}

pub view Briefing() {
  <div class="briefing">
    <p>{season.brief(desk.lesson)}</p>
    <div class="tools">
      <button class="ghost small" disabled={not desk.can_undo} on.click={desk.step_back()}>
        <Icon name={icons.undo_2}/>"Undo"
      </button>
      <button class="ghost small" disabled={not desk.can_redo} on.click={desk.step_forward()}>
        <Icon name={icons.redo_2}/>"Redo"
      </button>
      <button class="ghost small" disabled={desk.plan.is_empty()} on.click={desk.adopt(Plan())}>
        <Icon name={icons.eraser}/>"Clear"
      </button>
    </div>
  </div>
}
