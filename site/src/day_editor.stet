// Sets the ships and limits of the scheduler's own day.
import icons { Icon }
import notices { Notices }
import unicode
import widgets/dialog
import widgets/toasts
import ./desk
import ./rules/canal { Kind, Lane, Level, Meters, Ship }
import ./rules/day { Day, Limit, Unwelcome }
import ./rules/passage
import ./rules/schedule { Cost, Opening }
import ./words

pub view DayEditor(on.close) {
  var changing: Ship? = none

  // Ids are used again, so once a ship is removed, or changed by another tab, its id may be another
  // ship's.
  task drop_stale_change {
    restart on desk.day

    if @changing is some(ship) and not desk.day.ships.has(ship) { @changing = none }
  }

  fn begin_change(ship: Ship) {
    @changing = ship
    Window.focus("ship-name")
  }

  // The focus goes back to the list, where a second Enter can't add a ship that's half typed.
  fn end_change(ship: Ship) {
    @changing = none
    Window.focus("change-{ship.id}")
  }

  // A field reports its change when the focus leaves it, but not when it's taken away.
  action close() {
    skip if running

    Window.focus("done")
    await next_draw()
    await on.close()
  }

  <dialog.Dialog class="editor" aria-label="Your own day" on.close={close()}>
    <header>
      <h2>"Your own day"</h2>
      <button id="done" on.click={close()}>"Done"</button>
    </header>
    <Settings/>
    if @changing is some(ship) {
      <ChangedShip key={ship.id} ship={ship} on.end={end_change(ship)}/>
    } else {
      <NewShip/>
    }
    <ul class="fleet" tabindex="-1">
      for ship in desk.day.ships.sorted_by(it => it.arrives) {
        <li class="from-{ship.from.name}" aria-current={@changing?.id == ship.id}>
          <span>"{words.clock(ship.arrives)} {ship.name}"</span>
          <button
            id="change-{ship.id}"
            class="ghost small"
            aria-label="Change {ship.name}"
            on.click={begin_change(ship)}
          >
            "Change"
          </button>
          <button class="ghost icon small" aria-label="Remove {ship.name}" on.click={remove(ship)}>
            <Icon name={icons.x}/>
          </button>
        </li>
      }
    </ul>
    <RefusedFigures/>
  </dialog.Dialog>
}

table Figure | label: Str             | wanted: Str {
  water      | "Water allowance (ML)" | "Give a whole number from 0 to 99,999."
  waiting    | "Waiting limit (min)"  | "Give a whole number from 0 to 99,999."
  length     | "Length (m)"           | "Give whole meters from 50 to 380, rounded up."
  beam       | "Beam (m)"             | "Give whole meters from 1 to 46, rounded up."
}

// Stet reads the figures, in the person's own language, but has the same words for most that it
// refuses. This rewords just those notices, and Stet goes on showing all the others. The page draws
// it too, since a limit can be refused as the editor closes.
pub view RefusedFigures() {
  <Notices class="refused-figures">
    view show(notice) {
      if Figure.all.first_where(it => notice.text == "{it.label}: This isn't valid.")
          is some(figure) {
        <div class="alert warning">
          <p>"{figure.label}: "<span>{figure.wanted}</span></p>
          <notices.Buttons notice={notice}/>
        </div>
      }
    }
  </Notices>
}

fn remove(ship: Ship) {
  var changed = desk.day
  changed.remove(ship.id)
  desk.change_own_day(changed)
}

fn set_budget(budget: Cost) {
  var changed = desk.day
  changed.budget = budget
  desk.change_own_day(changed)
}

fn set_opening(lane: Lane, level: Level) {
  var changed = desk.day
  if lane == :narrow { changed.opening.narrow = level } else { changed.opening.wide = level }
  desk.change_own_day(changed)
}

view Settings() {
  water: Limit = desk.day.budget.water
  waiting: Limit = desk.day.budget.waiting

  <div class="fields settings">
    <label>
      {Figure.water.label}
      <input
        inputmode="numeric"
        value={water}
        on.change={set_budget(Cost { water: value, waiting })}
      />
    </label>
    <label>
      {Figure.waiting.label}
      <input
        inputmode="numeric"
        value={waiting}
        on.change={set_budget(Cost { water, waiting: value })}
      />
    </label>
    for lane in Lane.all {
      <label>
        "{lane.title} opens at"
        <select value={desk.day.opening.level(lane)} on.change={set_opening(lane, value)}>
          for level in Level.all { <option value={level.name}>"{level.name} level"</option> }
        </select>
      </label>
    }
  </div>
}

// What the form holds, which may not yet be a ship.
data Entry {
  name: Text = "",
  kind: Kind = :container,
  from: Level = :sea,
  length: Meters? = 150,
  beam: Meters? = 24,
  time: Text = "06:00",
}

// The ship that's being entered is kept outside its view, so that it outlasts the dialog.
var new_ship = Entry {}

view NewShip() {
  var problem: Text? = none

  fn add(ship: Ship) {
    var busier = desk.day
    busier.add(ship) catch reason {
      @problem = explain(reason)
      return
    }

    desk.change_own_day(busier)
    (@new_ship.name, @problem) = ("", none)
    Window.focus("ship-name")
  }

  <ShipForm entry={edit @new_ship} problem={edit @problem} on.enter={add(value)}>
    <button class="primary">"Add ship"</button>
  </ShipForm>
}

// What's typed here is kept inside the view, so that it's dropped when that goes.
view ChangedShip(ship: Ship, on.end) {
  var entry = Entry {
    name: ship.name,
    kind: ship.kind,
    from: ship.from,
    length: ship.length,
    beam: ship.beam,
    time: words.clock(ship.arrives),
  }

  var problem: Text? = none

  fn save(details: Ship) {
    planned_in = desk.plan.lane_of(ship.id)
    misfit = desk.correct_ship(Ship { ..details, id: ship.id }) catch reason {
      @problem = explain(reason)
      return
    }

    if (misfit, planned_in) is (some(reason), some(lane)) {
      news = "{details.name} no longer fits its passage, and is back in the arrivals."
      toasts.show("{news} {words.refusal(reason, lane)}.", kind: :warning, duration: 10s)
    }

    on.end()
  }

  <ShipForm entry={edit @entry} problem={edit @problem} on.enter={save(value)}>
    <div class="row">
      <button class="primary">"Save ship"</button>
      <button type="button" on.click={on.end()}>"Cancel"</button>
    </div>
  </ShipForm>
}

// The children are its buttons. The ship that it sends has no id yet.
view ShipForm(edit entry: Entry, edit problem: Text?, children: view(), on.enter: Ship) {
  // This takes `form`, so that a figure which can't be read gets a notice and not the browser's
  // bubble, which couldn't be reworded.
  fn submit(ship_name: Text) {
    (some(length), some(beam), some(arrives)) = (
      @entry.length,
      @entry.beam,
      words.read_clock(@entry.time),
    ) else {
      @problem = "Give the ship a length, a beam and a time of arrival."
      return
    }

    name = unicode.trim(ship_name)
    on.enter(Ship { id: 0, name, kind: @entry.kind, length, beam, from: @entry.from, arrives })
  }

  <form class="fields" on.submit={submit(form)}>
    <label>
      "Name" <input id="ship-name" name="ship_name" autofocus value={edit @entry.name}/>
    </label>
    <label>
      "Kind"
      <select value={edit @entry.kind}>
        for choice in Kind.all { <option value={choice.name}>{choice.title}</option> }
      </select>
    </label>
    <label>
      "Going"
      <select value={edit @entry.from}>
        for level in Level.all {
          <option value={level.name}>{words.heading(level)}</option>
        }
      </select>
    </label>
    <label>{Figure.length.label} <input inputmode="numeric" value={edit @entry.length}/></label>
    <label>{Figure.beam.label} <input inputmode="numeric" value={edit @entry.beam}/></label>
    <label>"Arrives at" <input type="time" value={edit @entry.time}/></label>
    children()
    if @problem is some(message) { <p class="danger" role="alert">{message}</p> }
  </form>
}

fn explain(reason: Unwelcome) -> Text {
  match reason {
    :day_is_full => "A day has room for {day.max_ships} ships."
    :no_id_left => "Remove the ship that was added last, and then enter it again."
    :bad_name => "Give the ship a name of 1 to {day.max_name_length} letters."
    :name_taken => "Another ship has that name."
    :too_short => "The lock takes no ship under {day.min_length} m."
    :too_long => "Neither lane takes a ship over {passage.max_length(:wide)} m long."
    :too_wide => "Neither lane takes a ship over {passage.max_beam(:wide)} m wide."
  }
}
