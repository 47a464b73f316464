// Each day of the season in a row, and the water that they spend between them.
import fields
import icons { Icon }
import extra/data_table
import ../desk
import ../rules/carry_over { counted, granted }
import ../rules/fleet { DayIndex, all_days, day_count, lesson_on }
import ../words

// `over` names the columns whose figure is over its limit.
data Entry {
  day: Text,
  opens: Text,
  water: Text,
  waiting: Text,
  held: Text,
  is_passed: Bool,
  over: List<Text>,
}

Entry is fields.Fields

fn entry_for(index: DayIndex) -> Entry {
  (today, cost) = (carry_over.day_in(desk.season, index), carry_over.cost(desk.season, index))
  held = desk.season.held_from(index)
  var over = List<Text>()
  if cost.water > today.budget.water { over.push("water") }
  if cost.waiting > today.budget.waiting { over.push("waiting") }
  Entry {
    day: "{index + 1}. {lesson_on(index).title}",
    opens: "{today.opening.narrow.name}, {today.opening.wide.name}",
    water: "{cost.water.with_commas()} of {words.water(today.budget.water)}",
    waiting: "{cost.waiting.with_commas()} of {words.minutes(today.budget.waiting)}",
    held: if held.is_empty() { "None" } else { words.names(held) },
    is_passed: desk.passed_in_season.has(index),
    over,
  }
}

pub view SeasonLedger() {
  live columns = [
    data_table.column("day", "Day", sortable: false),
    data_table.column("opens", "Narrow, wide open at", sortable: false),
    data_table.column("water", "Water", sortable: false, numeric: true),
    data_table.column("waiting", "Waiting", sortable: false, numeric: true),
    data_table.column("held", "Held over", sortable: false, cell_class: "wrap"),
    data_table.column("is_passed", "Result", sortable: false, cell_class: "card-top"),
  ]
  live rows = all_days.map(entry_for)
  live table = data_table.table(@rows, entry => entry.day, @columns)
  live spent = counted(desk.season, day_count)

  <section id="season-ledger" aria-label="The season's ledger">
    <div class="accounts">
      <header class="column-head">
        <h2>"The season's ledger"</h2>
        <p>"Each day inherits the levels and the water that the day before leaves."</p>
      </header>
      <data_table.Table table={@table} label="The season's days">
        view cell(entry, field) {
          if field == "is_passed" {
            <span class.met={entry.is_passed}>
              if entry.is_passed { "Passed" } else { "Not passed" }
            </span>
          } else {
            <span class.over={entry.over.has(field)}>{@table.cell_text(entry, field)}</span>
          }
        }
      </data_table.Table>
      <div class="sums">
        <p>
          "The season's water: "
          <b id="season-water" class.over={@spent > granted(day_count)}>
            "{@spent.with_commas()} of {words.water(granted(day_count))}"
          </b>
        </p>
        <p id="holds-left">{words.holds_left(desk.season.holds_left())}</p>
      </div>
      <div id="season-verdict" role="status">
        if desk.water_to_spare is some(spare) {
          <p>
            <Icon name={icons.circle_check}/>
            "The season is passed, with {words.water(spare)} to spare."
          </p>
        }
      </div>
    </div>
    <RunningDown/>
  </section>
}

const top = 24
const height = 160

// A bar for the water that's left at the start, and after each day. One that's overdrawn hangs
// below the line. Across is in percent, so that the text keeps its size on a phone.
view RunningDown() {
  whole = granted(day_count)
  left = List.filled_by(day_count + 1, days => whole - counted(desk.season, days))
  span = whole - min(0, left[day_count])
  zero = y_of(0, span)

  <figure>
    <figcaption class="column-head">
      <h2>"The water running down"</h2>
      <p>"ML left after each day. A dashed line marks what the set allowances would leave."</p>
    </figcaption>
    <svg
      height={top + height + 22}
      role="img"
      aria-label="ML left at the start and after each day: {left.map(words.figure).join("; ")}"
    >
      for days, water in left key days {
        (x, y, pace) = (8 + 17 * days, y_of(water, span), y_of(whole - granted(days), span))
        <g class.over={water < 0}>
          <rect x="{x - 5}%" width="10%" y={min(y, zero)} height={(y - zero).abs()}/>
          if days > 0 {
            <line class="pace" x1="{x - 7}%" x2="{x + 7}%" y1={pace} y2={pace}/>
          }
          <text class="left" x="{x}%" y="14">{words.figure(water)}</text>
          <text x="{x}%" y={top + height + 18}>
            if days == 0 { "Start" } else { "Day {days}" }
          </text>
        </g>
      }
      <line class="zero" x2="100%" y1={zero} y2={zero}/>
    </svg>
  </figure>
}

fn y_of(water: Int, span: Int) -> Int { top + (granted(day_count) - water) * height / span }
