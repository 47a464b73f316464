// The best whole plans that the page can find, charted beside the scheduler's own.
import worker
import widgets/toasts
import ../desk
import ../rules/day { Day }
import ../rules/schedule { Cost }
import ../rules/spacing
import ../rules/trade_offs { TradeOff }
import ../words

// The search gives the answers away, so it waits to be asked.
var searched: (Day, List<TradeOff>)? = none

action search() {
  restart if running

  today = desk.day
  found = await worker.run(() => trade_offs.search(today.ships, today.opening)) else {
    toasts.show("This browser couldn't run the search.", kind: :error)
    return
  }

  @searched = (today, found)
}

pub view BestPlans() {
  <section id="best-plans" aria-label="What water buys" tabindex="-1">
    <header class="column-head">
      <h2>"What water buys"</h2>
      <p>"The best whole plans that a search finds. You may be able to beat them."</p>
    </header>
    if @searched is some((searched_day, found)) and searched_day == desk.day {
      is_finished = desk.day.unplanned(desk.plan).is_empty()
      <Chart
        best={found.map(it => it.cost)}
        own={if is_finished { desk.cost } else { none }}
        budget={desk.day.budget}
      />
      <div class="choices">
        for at, choice in found key at {
          <button class="small" on.click={desk.adopt(choice.plan)}>
            "Use plan {at + 1}: {words.water(choice.cost.water)}, {words.minutes(choice.cost.waiting)}"
          </button>
        }
      </div>
    } else {
      <div class="offer">
        <button disabled={search.running or desk.day.ships.is_empty()} on.click={search()}>
          if search.running { "Searching…" } else { "Show the best plans" }
        </button>
      </div>
    }
  </section>
}

const width = 520
const height = 200
const badge_radius = 11

// Plans can cost nearly the same, so nothing is written among the points. Their numbers stand in a
// row above them, each joined to its own by a line, and the key to the ring is below the axis.
view Chart(best: [Cost], own: Cost?, budget: Cost) {
  costs = best + [budget, own else budget]

  // Both axes begin at zero, and leave a margin past the farthest point.
  most_water = (costs.map(it => it.water).max() else 0) * 6 / 5 + 1
  most_waiting = (costs.map(it => it.waiting).max() else 0) * 6 / 5 + 1
  scale = Cost { water: most_water, waiting: most_waiting }
  (limit_x, limit_y) = point(budget, scale)
  points = best.map(it => point(it, scale))
  badges = spacing.spread(points.map(it => it.0), badge_radius + 1, 2 * badge_radius + 2)

  // The frame grows to hold a long limit on the left, and a long row of numbers on the right.
  left = max(64, 10 * words.minutes(budget.waiting).size)
  right = max(width, badges.last() else 0) + badge_radius

  <svg
    viewBox="{-left} -16 {left + right} {height + 72}"
    role="img"
    aria-label="Waiting against water, for each plan"
  >
    <rect class="allowed" y={limit_y} width={limit_x} height={height - limit_y}/>
    <path class="axes" d="M0 0V{height}H{width}"/>
    <text x="-8" y="8" text-anchor="end">"Waiting"</text>
    <text x="-8" y={limit_y + 4} text-anchor="end" class="limit">
      {words.minutes(budget.waiting)}
    </text>
    <text x={width} y={height + 48} text-anchor="end">"Water"</text>
    <text x={limit_x} y={height + 26} text-anchor="middle" class="limit">
      {words.water(budget.water)}
    </text>
    <polyline points={points.map(((x, y)) => "{x},{y}").join(" ")}/>
    if own is some(cost) {
      (x, y) = point(cost, scale)
      <circle class="own" cx={x} cy={y} r="7"/>
      <circle class="own-key" cx="8" cy={height + 44} r="7"/>
      <text class="own-label" x="22" y={height + 48}>"Your plan"</text>
    }
    for at, (x, y) in points key at {
      <line class="leader" x1={badges[at]} y1={badge_radius} x2={x} y2={y}/>
      <circle class="best" cx={x} cy={y} r="4"/>
      <circle class="badge" cx={badges[at]} r={badge_radius}/>
      <text class="rank" x={badges[at]} text-anchor="middle">"{at + 1}"</text>
    }
  </svg>
}

fn point(cost: Cost, scale: Cost) -> (Int, Int) {
  (cost.water * width / scale.water, height - cost.waiting * height / scale.waiting)
}
