// A lane's passages in order, with the empty lockages that the page has put between them.
import browser
import icons { Icon }
import extra/sortable
import ../desk
import ../rules/canal { Lane, Ship, end_clearance }
import ../rules/day { min_length }
import ../rules/lockages { Lockage, Turn }
import ../rules/passage { Passage }
import ../rules/plan { Spot }
import ../season/holds { HeldMark }
import ../ship_shape { ShipPicture }
import ../words
import ./drag
import ./hand
import ./ship_button { ShipButton }
import ./spots { SpotButton }

live turns =
  Lane.all.map(lane => lockages.turns(desk.plan.passages(lane), desk.schedule.lockages(lane)))

// This moves a passage by clicks or keys. It's known by its first ship.
live board = sortable.board(
  @turns,
  turn => turn.passage.ships[0].id,
  turn => "the passage of {words.names(turn.passage.ships)}",
  on.move: move_passage(value),
)

fn move_passage(move: sortable.Move<Int>) {
  ships = @turns[move.from.list][move.from.index].passage.ships

  // A move counts places without the passage itself, and a spot counts them with it.
  is_later = move.to.list == move.from.list and move.to.index > move.from.index
  hand.move(ships, Spot { lane: Lane.all[move.to.list], index: move.to.index + Int(is_later) })
}

pub view Lanes() {
  for lane in Lane.all { <LaneColumn lane={lane}/> }
}

view LaneColumn(lane: Lane) {
  <section id="lane-{lane.name}" class="lane" aria-label={lane.title}>
    <header class="column-head">
      <h2>{lane.title}</h2>
      <p>
        "{lane.length} × {lane.width} m · {words.water(lane.water())} a drain · "
        "opens at {desk.day.opening.level(lane).name} level"
      </p>
    </header>
    <sortable.Column
      board={@board}
      index={Int(lane)}
      label="{lane.title}'s passages"
      by_handle_only
    >
      view row(turn) { <TurnRow turn={turn}/> }
    </sortable.Column>
    <div class="last-spot">
      "Drop a ship here for a new passage"
      <SpotButton spot={Spot { lane, index: desk.plan.passages(lane).size }}/>
    </div>
  </section>
}

view TurnRow(turn: Turn) {
  spot = Spot { lane: turn.passage.lane, index: turn.index }

  <div class="turn">
    <Grip passage={turn.passage}/>
    <div class="gap"><SpotButton spot={spot}/></div>
    if turn.empty is some(lockage) { <EmptyLockage lockage={lockage} lane={spot.lane}/> }
    <article class="passage from-{turn.loaded.from.name}">
      <header class="lockage">
        <time>{words.clock(turn.loaded.starts)}</time>
        <strong>{words.heading(turn.loaded.from)}</strong>
        <WaterSpent lockage={turn.loaded} lane={spot.lane}/>
      </header>
      <Chamber passage={turn.passage} starts={turn.loaded.starts}/>
      <SpotButton spot={Spot { ..spot, joins: true }}/>
    </article>
  </div>
}

// The board would drop a dragged passage in the nearest lane, wherever the pointer was. So this
// fills the board's handle, and takes the presses that could begin a drag. Clicks go on through.
view Grip(passage: Passage) {
  <span
    class="grip"
    on.mount={element.closest(".sortable-row")?.query_selector(".sortable-handle")?.append(element)}
    on.pointerdown={
      if @board.planned is none {
        event.stop_propagation()
        drag.begin(:passage(passage.ships), event)
      }
    }
  ></span>
}

view EmptyLockage(lockage: Lockage, lane: Lane) {
  <p class="lockage unloaded" class.wasteful={lockage.is_drain()}>
    <Icon
      name={if lockage.is_drain() { icons.arrow_down_to_line } else { icons.arrow_up_to_line }}
    />
    <time>{words.clock(lockage.starts)}</time>
    <strong>
      if lockage.is_drain() { "Empty drain" } else { "Empty fill" }
    </strong>
    <WaterSpent lockage={lockage} lane={lane}/>
  </p>
}

view WaterSpent(lockage: Lockage, lane: Lane) {
  if lockage.is_drain() {
    <span class="spent"><Icon name={icons.droplet}/>{words.water(lane.water())}</span>
  }
}

// The chamber and its ships are drawn to scale, so that one can see what else would fit.
view Chamber(passage: Passage, starts: Int) {
  percent_per_meter = 100.0 / F64(passage.lane.length)

  <div class="chamber" style.--clearance="{F64(end_clearance) * percent_per_meter}%">
    for ship in passage.ships {
      <ShipButton
        ship={ship}
        class="aboard"
        data-tip={details(ship)}
        style.width="{F64(ship.length) * percent_per_meter}%"
      >
        <span class="picture"><ShipPicture ship={ship}/></span>
        <HeldMark ship={ship} class="mark"/>
        <span class="name"><strong>{ship.name}</strong>" {ship.length} m"</span>
        <small>
          if starts == ship.arrives {
            "no wait"
          } else {
            "waits "
            <span>{words.minutes(starts - ship.arrives)}</span>
          }
        </small>
      </ShipButton>
    }
    if passage.room() >= min_length { <small class="room">"{passage.room()} m free"</small> }
  </div>
}

// A short ship has no room under it for all of this.
fn details(ship: Ship) -> Text {
  "{ship.name}, {ship.length} × {ship.beam} m, arrives at {words.clock(ship.arrives)}"
}
