// Offers the moves that would save water.
import ../desk
import ../rules/carry_over
import ../rules/suggestions { Suggestion }
import ../words

pub view Advice() {
  live found = suggestions.for_plan(desk.plan, desk.day.opening)
  live free_ride = suggestions.free_ride(desk.plan, desk.day.opening, desk.day.unplanned(desk.plan))

  <section id="advice" aria-label="Ways to save water" tabindex="-1">
    <h2>"Ways to save water"</h2>
    if desk.plan.is_empty() {
      <p class="muted">"Suggestions appear here as you plan."</p>
    } else if @free_ride is some(ride) {
      <p class="hint">
        "{describe(ride)}, and it goes down in a drain that's now empty. That takes no more water."
      </p>
    } else if @found.is_empty() {
      <p class="muted">"No single move would save water."</p>
      if desk.day.judge(desk.plan) is :too_much_water(_) {
        <a href="#best-plans">"Compare with the best whole plans"</a>
      }
    }
    for suggestion in @found key (suggestion.ships[0].id, describe(suggestion)) {
      <article>
        <p>{describe(suggestion)}</p>
        <small>
          <b>"Saves {words.water(-suggestion.change.water)}"</b>
          " {effect_on_waiting(suggestion.change.waiting)}"
        </small>
        <button
          class="small"
          aria-label="Apply: {describe(suggestion)}"
          on.click={desk.adopt(suggestion.plan)}
        >
          "Apply"
        </button>
        if suggestion.more_left > 0 {
          <div class="later">
            "Leaves {words.water(suggestion.more_left)} more in the chambers, to drain later"
          </div>
        }
        if desk.is_in_season { <LaterDays suggestion={suggestion}/> }
      </article>
    }
  </section>
}

view LaterDays(suggestion: Suggestion) {
  more = carry_over.more_spent_later(desk.season, desk.season_day, suggestion.plan)

  if more != 0 {
    <div class="later" class.less={more < 0}>
      "Later days spend {words.water(more.abs())} {if more > 0 { "more" } else { "less" }}"
    </div>
  }
}

fn describe(suggestion: Suggestion) -> Text {
  "Put {words.names(suggestion.ships)} {words.place(desk.plan, suggestion.spot)}"
}

fn effect_on_waiting(minutes: Int) -> Text {
  if minutes == 0 { return "with no more waiting" }
  if minutes < 0 {
    "and {words.minutes(-minutes)} of waiting"
  } else {
    "for {words.minutes(minutes)} more waiting"
  }
}
