// Every planned ship, and how long it waits.
import fields
import extra/data_table
import ../desk
import ../rules/canal { Lane }
import ../words

data Entry { id: Int, name: Text, lane: Text, arrives: Int, enters: Int, waits: Int }
Entry is fields.Fields

fn entries(lane: Lane) -> List<Entry> {
  desk.schedule.lockages(lane).flat_map(lockage => lockage.ships.map(ship => Entry {
    id: ship.id,
    name: ship.name,
    lane: lane.name,
    arrives: ship.arrives,
    enters: lockage.starts,
    waits: lockage.wait_of(ship),
  }))
}

pub view ShipLog() {
  live columns = [
    data_table.column("name", "Ship"),
    data_table.column("lane", "Lane"),
    data_table.column("arrives", "Arrives", numeric: true),
    data_table.column("enters", "Enters", numeric: true),
    data_table.column("waits", "Waits", numeric: true),
  ]
  live rows = entries(:narrow) + entries(:wide)
  live table = data_table.table(@rows, entry => "{entry.id}", @columns, default_sort: "arrives")

  <section id="log" aria-label="Who waits">
    <header class="column-head">
      <h2>"Who waits"</h2>
      <p>"A ship waits from when it arrives until it begins to sail in."</p>
    </header>
    <data_table.Table
      table={@table}
      label="Planned ships"
      empty="No ship has a passage yet."
      cards={false}
    >
      view cell(entry, field) {
        match field {
          "arrives" => "{words.clock(entry.arrives)}"
          "enters" => "{words.clock(entry.enters)}"
          "waits" => "{words.minutes(entry.waits)}"
          else => "{@table.cell_text(entry, field)}"
        }
      }
    </data_table.Table>
  </section>
}
