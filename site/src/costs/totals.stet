// The water and the waiting so far, against the day's budget.
import icons { Icon }
import ../desk
import ../rules/day { Verdict }
import ../whereabouts { Whereabouts }
import ../words

pub view Totals() {
  live budget = desk.day.budget
  live wasted = desk.schedule.wasted_water()
  live standing = desk.schedule.water_left()

  <section id="totals" class="totals" aria-label="Totals">
    <header><Whereabouts/></header>
    <div id="water" class="total" class.over={desk.cost.water > @budget.water}>
      <h2>"Lake water"</h2>
      <p><b>{desk.cost.water.with_commas()}</b>" of {words.water(@budget.water)}"</p>
      <Gauge used={desk.cost.water} limit={@budget.water} wasted={@wasted}/>
      if @wasted > 0 {
        <small>"{words.water(@wasted)} of it carries no ship"</small>
      }
      if @standing > 0 {
        <small class="standing">
          "{words.water(@standing)} left in the chambers, not counted until it drains"
        </small>
      }
    </div>
    <div id="waiting" class="total" class.over={desk.cost.waiting > @budget.waiting}>
      <h2>"Waiting"</h2>
      <p><b>{desk.cost.waiting.with_commas()}</b>" of {words.minutes(@budget.waiting)}"</p>
      <Gauge used={desk.cost.waiting} limit={@budget.waiting}/>
    </div>
    <p id="verdict" role="status" class.met={desk.verdict == :met}>
      if desk.verdict == :met { <Icon name={icons.circle_check}/> }
      {describe(desk.verdict)}
    </p>
    if desk.verdict == :met and desk.next_lesson is some(next) {
      <button on.click={desk.open_next_day()}>
        "Next day: {next.title}"<Icon name={icons.arrow_right}/>
      </button>
    }
  </section>
}

// The bar goes a little past the limit, and further if that's overrun.
view Gauge(used: Int, limit: Int, wasted: Int = 0) {
  full = max(1, max(used, limit + limit / 4))
  mark = (100.0 * F64(limit) / F64(full)).to_fixed(2)

  // Only the bars are stretched to fit, since Chromium smears a line that's stretched far.
  <svg class="gauge" aria-hidden="true">
    <svg viewBox="0 0 {full} 16" preserveAspectRatio="none">
      <rect class="track" y="3" width={full} height="10"/>
      <rect class="used" y="3" width={used} height="10"/>
      <rect class="wasted" y="3" x={used - wasted} width={wasted} height="10"/>
    </svg>
    <line x1="{mark}%" x2="{mark}%" y2="16"/>
  </svg>
}

fn describe(verdict: Verdict) -> Text {
  match verdict {
    :no_ships => "No ships are expected."
    :finish_first(earlier) => "Finish {earlier.title} first."
    :unfinished(left) => "{left.with_noun("ship", "ships")} still to plan."
    :too_much_water(over) => "{words.water(over)} over the allowance."
    :too_much_waiting(over) =>
      "Within the allowance, but the ships wait {words.minutes(over)} too long."
    :met => "Every ship is through, within both limits."
  }
}
