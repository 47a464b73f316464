// The title, and the tabs that choose a day.
import icons { Icon }
import widgets/tabs
import ./desk
import ./desk/choice { choices }
import ./rules/fleet { all_days, lesson_on }

pub view Masthead() {
  <header class="masthead">
    <h1>"Lockages " <em>"&"</em> " Lake Water"</h1>
    <tabs.Tabs
      id="days"
      class="days"
      aria-label="Days"
      items={choices}
      selected={desk.choice}
      on.select={desk.open(value)}
    >
      view label(choice) {
        match choice {
          :practice(lesson) => {
            {lesson.title}
            if desk.passed.has(lesson) { <Tick/> }
          }
          :season => {
            "The season"
            if desk.water_to_spare is not none { <Tick/> }
          }
        }
      }
    </tabs.Tabs>
  </header>
}

pub view SeasonDays() {
  <tabs.Tabs
    id="season-days"
    class="days season-days"
    aria-label="Days of the season"
    items={all_days}
    selected={desk.season_day}
    on.select={desk.open_in_season(value)}
  >
    view label(index) {
      "{index + 1}. {lesson_on(index).title}"
      if desk.passed_in_season.has(index) { <Tick/> }
    }
  </tabs.Tabs>
}

view Tick() {
  <span class="passed" role="img" aria-label="passed"><Icon name={icons.circle_check}/></span>
}
