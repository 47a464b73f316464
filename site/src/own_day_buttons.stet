// The two ways to fill Your own day: by entering its ships, or by having it made up.
import icons { Icon }
import widgets/dialog
import ./day_editor { DayEditor }
import ./desk
import ./rules/made_up_day

pub view OwnDayButtons() {
  var is_editing = false

  <button class="primary small" on.click={@is_editing = true}>
    <Icon name={icons.pencil}/>"Ships and limits"
  </button>
  <button class="small" on.click={make_up_day()}>
    <Icon name={icons.dices}/>"Make up a day"
  </button>
  if @is_editing { <DayEditor on.close={@is_editing = false}/> }
}

action make_up_day() {
  skip if running

  if not desk.is_own_day_blank() {
    is_agreed = await dialog.confirm(
      "Replace your own day?",
      detail: "A made-up day takes the place of its ships, its limits and its plan.",
      accept: "Replace it",
      decline: "Keep it",
      is_destructive: true,
    )
    if not is_agreed { return }
  }

  desk.replace_own_day(made_up_day.from_seed(Random.below(1_000_000)))
}
