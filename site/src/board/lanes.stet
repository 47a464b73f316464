// A lane's passages in order, with the empty lockages that the page has put between them.
import icons { Icon }
import ../desk
import ../rules/canal { Lane, Ship, end_clearance }
import ../rules/day { min_length }
import ../rules/lockages { Lockage, Turn }
import ../rules/passage { Passage }
import ../rules/plan { Spot }
import ../season/holds { HeldMark }
import ../ship_shape { ShipPicture }
import ../words
import ./passage_list { PassageList }
import ./ship_button { ShipButton }
import ./spots { SpotButton }

pub view Lanes() {
  for lane in Lane.all { <LaneColumn lane={lane}/> }
}

view LaneColumn(lane: Lane) {
  <section id="lane-{lane.name}" class="lane" aria-label={lane.title}>
    <header class="column-head">
      <h2>{lane.title}</h2>
      <p>
        "{lane.length} × {lane.width} m · {words.water(lane.water())} a drain · "
        "opens at {desk.day.opening.level(lane).name} level"
      </p>
    </header>
    <PassageList lane={lane}>
      view draw(turn) { <TurnRow turn={turn}/> }
    </PassageList>
    <div class="last-spot">
      "Drop a ship here for a new passage"
      <SpotButton spot={Spot { lane, index: desk.plan.passages(lane).size }}/>
    </div>
  </section>
}

view TurnRow(turn: Turn) {
  spot = Spot { lane: turn.passage.lane, index: turn.index }

  <div class="gap"><SpotButton spot={spot}/></div>
  if turn.empty is some(lockage) { <EmptyLockage lockage={lockage} lane={spot.lane}/> }
  <article class="passage from-{turn.loaded.from.name}">
    <header class="lockage">
      <time>{words.clock(turn.loaded.starts)}</time>
      <strong>{words.heading(turn.loaded.from)}</strong>
      <WaterSpent lockage={turn.loaded} lane={spot.lane}/>
    </header>
    <Chamber passage={turn.passage} starts={turn.loaded.starts}/>
    <SpotButton spot={Spot { ..spot, joins: true }}/>
  </article>
}

view EmptyLockage(lockage: Lockage, lane: Lane) {
  <p class="lockage unloaded" class.wasteful={lockage.is_drain()}>
    <Icon
      name={if lockage.is_drain() { icons.arrow_down_to_line } else { icons.arrow_up_to_line }}
    />
    <time>{words.clock(lockage.starts)}</time>
    <strong>
      if lockage.is_drain() { "Empty drain" } else { "Empty fill" }
    </strong>
    <WaterSpent lockage={lockage} lane={lane}/>
  </p>
}

view WaterSpent(lockage: Lockage, lane: Lane) {
  if lockage.is_drain() {
    <span class="spent"><Icon name={icons.droplet}/>{words.water(lane.water())}</span>
  }
}

// The chamber and its ships are drawn to scale, so that one can see what else would fit.
view Chamber(passage: Passage, starts: Int) {
  percent_per_meter = 100.0 / F64(passage.lane.length)

  <div class="chamber" style.--clearance="{F64(end_clearance) * percent_per_meter}%">
    for ship in passage.ships {
      <ShipButton
        ship={ship}
        class="aboard"
        data-tip={details(ship)}
        style.width="{F64(ship.length) * percent_per_meter}%"
      >
        <span class="picture"><ShipPicture ship={ship}/></span>
        <HeldMark ship={ship} class="mark"/>
        <span class="name"><strong>{ship.name}</strong>" {ship.length} m"</span>
        <small>
          if starts == ship.arrives {
            "no wait"
          } else {
            "waits "
            <span>{words.minutes(starts - ship.arrives)}</span>
          }
        </small>
      </ShipButton>
    }
    if passage.room() >= min_length { <small class="room">"{passage.room()} m free"</small> }
  </div>
}

// A short ship has no room under it for all of this.
fn details(ship: Ship) -> Text {
  "{ship.name}, {ship.length} × {ship.beam} m, arrives at {words.clock(ship.arrives)}"
}
