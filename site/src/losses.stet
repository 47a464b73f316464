// Owns up to anything that was saved and isn't showing.
import ./desk
import ./desk/saves
import ./words

pub view Losses() {
  if saves.is_practice_damaged {
    <p class="alert warning" role="alert">
      "What this browser had saved couldn't all be read. Check your plans, and your own day's "
      "ships and limits."
    </p>
  }
  if desk.is_in_season and saves.is_season_damaged {
    <p class="alert warning" role="alert">
      "What this browser had saved of the season couldn't all be read. Check its plans and holds."
    </p>
  }
  if desk.lesson == :own_day and not saves.left_out_of_own_day.is_empty() {
    <p class="alert warning" role="alert">
      "Left out of this day, for a size or a name that it can't have: "
      "{words.names(saves.left_out_of_own_day)}."
    </p>
  }
}
