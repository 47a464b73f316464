// What the open day has to teach, and the buttons that act on its whole plan.
import icons { Icon }
import ./desk
import ./help { Help }
import ./own_day_buttons { OwnDayButtons }
import ./rules/lessons
import ./rules/plan { Plan }
import ./whereabouts { Whereabouts }

pub view Briefing() {
  var shows_help = false

  <div class="briefing">
    <div class="brief"><Whereabouts/><p>{lessons.brief(desk.lesson)}</p></div>
    <div class="tools">
      if desk.lesson == :own_day { <OwnDayButtons/> }
      <button class="ghost small" disabled={not desk.can_undo} on.click={desk.step(:back)}>
        <Icon name={icons.undo_2}/>"Undo"
      </button>
      <button class="ghost small" disabled={not desk.can_redo} on.click={desk.step(:forward)}>
        <Icon name={icons.redo_2}/>"Redo"
      </button>
      <button class="ghost small" disabled={desk.plan.is_empty()} on.click={desk.adopt(Plan())}>
        <Icon name={icons.eraser}/>"Clear"
      </button>
      <button class="ghost small" on.click={@shows_help = true}>
        <Icon name={icons.book_open}/>"How it works"
      </button>
      if @shows_help { <Help on.close={@shows_help = false}/> }
    </div>
  </div>
}
