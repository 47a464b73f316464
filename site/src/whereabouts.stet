// Says whether the open day is the season's or for practice, since they have the same titles.
import ./desk
import ./rules/fleet { day_count }

pub view Whereabouts() {
  <span class="whereabouts" class.in-season={desk.is_in_season}>
    if desk.is_in_season {
      "The season, day {desk.season_day + 1} of {day_count}: {desk.lesson.title}"
    } else {
      "Practice day: {desk.lesson.title}"
    }
  </span>
}
