// The title, the choice of day, and the buttons that act on the whole plan.
import icons { Icon }
import widgets/dialog
import widgets/tabs
import ./day_editor { DayEditor }
import ./desk
import ./desk/choice { choices }
import ./desk/saves
import ./help { Help }
import ./rules/fleet { all_days, day_count, lesson_on }
import ./rules/made_up_day
import ./rules/plan { Plan }
import ./rules/lessons
import ./words

pub view Masthead() {
  <header class="masthead">
    <h1>"Lockages " <em>"&"</em> " Lake Water"</h1>
    <tabs.Tabs
      id="days"
      class="days"
      aria-label="Days"
      items={choices}
      selected={desk.choice}
      on.select={desk.open(value)}
    >
      view label(choice) {
        match choice {
          :practice(lesson) => {
            {lesson.title}
            if desk.passed.has(lesson) { <Tick/> }
          }
          :season => {
            "The season"
            if desk.water_to_spare is not none { <Tick/> }
          }
        }
      }
    </tabs.Tabs>
  </header>
}

pub view SeasonDays() {
  <tabs.Tabs
    id="season-days"
    class="days season-days"
    aria-label="Days of the season"
    items={all_days}
    selected={desk.season_day}
    on.select={desk.open_in_season(value)}
  >
    view label(index) {
      "{index + 1}. {lesson_on(index).title}"
      if desk.passed_in_season.has(index) { <Tick/> }
    }
  </tabs.Tabs>
}

view Tick() {
  <span class="passed" role="img" aria-label="passed"><Icon name={icons.circle_check}/></span>
}

// Says whether the open day is the season's or for practice, since they have the same titles.
pub view Whereabouts() {
  <span class="whereabouts" class.in-season={desk.is_in_season}>
    if desk.is_in_season {
      "The season, day {desk.season_day + 1} of {day_count}: {desk.lesson.title}"
    } else {
      "Practice day: {desk.lesson.title}"
    }
  </span>
}

pub view Briefing() {
  var shows_help = false

  <div class="briefing">
    <div class="brief"><Whereabouts/><p>{lessons.brief(desk.lesson)}</p></div>
    <div class="tools">
      if desk.lesson == :own_day { <OwnDayButtons/> }
      <button class="ghost small" disabled={not desk.can_undo} on.click={desk.step(:back)}>
        <Icon name={icons.undo_2}/>"Undo"
      </button>
      <button class="ghost small" disabled={not desk.can_redo} on.click={desk.step(:forward)}>
        <Icon name={icons.redo_2}/>"Redo"
      </button>
      <button class="ghost small" disabled={desk.plan.is_empty()} on.click={desk.adopt(Plan())}>
        <Icon name={icons.eraser}/>"Clear"
      </button>
      <button class="ghost small" on.click={@shows_help = true}>
        <Icon name={icons.book_open}/>"How it works"
      </button>
      if @shows_help { <Help on.close={@shows_help = false}/> }
    </div>
  </div>
}

// Owns up to anything that was saved and isn't showing.
pub view Losses() {
  if saves.is_practice_damaged {
    <p class="alert warning" role="alert">
      "What this browser had saved couldn't all be read. Check your plans, and your own day's "
      "ships and limits."
    </p>
  }
  if desk.is_in_season and saves.is_season_damaged {
    <p class="alert warning" role="alert">
      "What this browser had saved of the season couldn't all be read. Check its plans and holds."
    </p>
  }
  if desk.lesson == :own_day and not saves.left_out_of_own_day.is_empty() {
    <p class="alert warning" role="alert">
      "Left out of this day, for a size or a name that it can't have: "
      "{words.names(saves.left_out_of_own_day)}."
    </p>
  }
}

view OwnDayButtons() {
  var is_editing = false

  <button class="primary small" on.click={@is_editing = true}>
    <Icon name={icons.pencil}/>"Ships and limits"
  </button>
  <button class="small" on.click={make_up_day()}>
    <Icon name={icons.dices}/>"Make up a day"
  </button>
  if @is_editing { <DayEditor on.close={@is_editing = false}/> }
}

action make_up_day() {
  skip if running

  if not desk.is_own_day_blank() {
    is_agreed = await dialog.confirm(
      "Replace your own day?",
      detail: "A made-up day takes the place of its ships, its limits and its plan.",
      accept: "Replace it",
      decline: "Keep it",
      is_destructive: true,
    )
    if not is_agreed { return }
  }

  desk.replace_own_day(made_up_day.from_seed(Random.below(1_000_000)))
}
