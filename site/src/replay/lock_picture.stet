// One lane from the side, with the sea on the left. Across is in meters from the middle of the
// chamber. The lift is drawn four times too high, so that it can be seen.
import ../desk
import ../rules/canal { Lane, Level }
import ../rules/lockages { Lockage }
import ../rules/motion
import ../words
import ./playback
import ./traffic { Anchorage, Convoy }

pub const edge = 440
const sill = 166

pub fn surface_at(height: F64) -> F64 { 148.0 - 40.0 * height }

pub view LockPicture(lane: Lane) {
  live worked: List<Lockage> = desk.schedule.lockages(lane)
  live chamber = motion.chamber_at(desk.day.opening.level(lane), @worked, playback.now)
  live current = motion.under_way(@worked, playback.now)
  half = lane.length / 2

  <figure id="picture-{lane.name}">
    <figcaption>
      <strong>{lane.title}</strong>
      <span>{caption(@current, @chamber.height, playback.now)}</span>
    </figcaption>
    <svg viewBox="{-edge} -20 {2 * edge} 216" aria-hidden="true">
      <Hills cloud_x={lane.length - 130}/>
      <path class="far-sea" d="M{-edge} 130H{-half}V196H{-edge}z"/>
      <path class="far-lake" d="M{edge} 90H{half}V196H{edge}z"/>
      for side in Level.all { <Anchorage lane={lane} side={side}/> }
      <FarWall half={half}/>
      <Gate class="sea-gate" hinge={-half} openness={@chamber.sea_gate}/>
      <Gate class="lake-gate" hinge={half} openness={@chamber.lake_gate}/>
      for lockage in @worked key lockage.starts { <Convoy lockage={lockage} lane={lane}/> }
      <path class="water sea" d="M{-edge} {surface_at(0.0)}H{-half}V196H{-edge}z"/>
      <path class="water inside" d="M{-half} {surface_at(@chamber.height)}H{half}V{sill}H{-half}z"/>
      <path class="water" d="M{edge} {surface_at(1.0)}H{half}V196H{edge}z"/>
      <path
        class="ground"
        d="M{-edge} 197V191H{-half - 40}V{sill}H{half + 6}V146H{half + 70}Q{edge - 60} 160 {edge} 150V197z"
      />
      <Culverts half={half} current={@current}/>
      <text x={14 - edge} y="178">"SEA"</text>
      <text x={edge - 14} y="140" text-anchor="end">"LAKE"</text>
    </svg>
  </figure>
}

fn caption(current: Lockage?, height: F64, now: F64) -> Text {
  lockage = current else return "Standing at {if height > 0.0 { "lake" } else { "sea" }} level"
  ships = if lockage.is_empty() { "no ship" } else { words.names(lockage.ships) }
  match motion.stage_at(lockage, now) {
    :entering => "{ships} sailing in"
    :turning => "{if lockage.is_drain() { "Draining" } else { "Filling" }}, with {ships} inside"
    :leaving => "{ships} sailing out"
  }
}

view Hills(cloud_x: Int) {
  <path class="cloud" d="M{cloud_x} 32a9 9 0 0 1 11-11a15 15 0 0 1 28-3a11 11 0 0 1 17 14z"/>
  <path class="far-hills" d="M-330 131Q-250 92-170 84T-20 62T140 60T300 52T440 44V131z"/>
  <path class="near-hills" d="M-250 131Q-190 100-110 90T60 78T230 74T440 68V131z"/>
}

view FarWall(half: Int) {
  <g transform="translate({half - 62} 98)">
    <path class="house" d="M0 0v-20h34v20z"/>
    <path class="roof" d="M-5 -20l9 -8h26l9 8z"/>
    <path class="windows" d="M5 -12h26"/>
  </g>
  <path class="wall" d="M{-half - 40} {sill}V136L{-half - 8} 98H{half + 34}V{sill}z"/>
  for x in -half + 25..half by 50 { <path class="joint" d="M{x} 98V{sill}"/> }
}

// A gate is seen edge on when it's shut, and lies flat along the far wall when it's open.
view Gate(hinge: Int, openness: F64, ...rect) {
  <rect
    class="gate"
    x={hinge - 4}
    y="94"
    width={8.0 + 22.0 * openness}
    height={sill - 94}
    opacity={1.0 - 0.6 * openness}
    ...
  />
}

view Culverts(half: Int, current: Lockage?) {
  turned = current.map(it => motion.turned_at(it, playback.now)) else 0.0
  is_flowing = 0.0 < turned < 1.0
  is_drain = current?.is_drain() else false

  <Culvert
    name="fill"
    is_flowing={is_flowing and not is_drain}
    route="M{half + 45} 146V172q0 10 -10 10H50q-10 0 -10 -10V{sill}"
  />
  <Culvert
    name="drain"
    is_flowing={is_flowing and is_drain}
    route="M-40 {sill}V172q0 10 -10 10H{-half - 40}"
  />
  if is_flowing and is_drain {
    (reach, rise) = (30.0 + 130.0 * turned, 18.0 + 24.0 * turned)
    <path
      class="plume"
      d="M{-half - 40} 191h{-reach}a{reach} {rise} 0 0 1 {reach} {-rise}z"
      opacity={min(0.8, 4.0 * turned * (1.0 - turned))}
    />
  }
}

view Culvert(name: Literal, route: Str, is_flowing: Bool) {
  <path class="culvert" d={route}/>
  if is_flowing {
    <path class="flow {name}" d={route} stroke-dashoffset={playback.now * -14.0}/>
  }
}
