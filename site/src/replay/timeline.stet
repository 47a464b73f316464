// The level of each chamber through the day, which is also the slider that sets the time.
import icons { Icon }
import ../desk
import ../rules/canal { Lane, Level }
import ../rules/lockages { Lockage }
import ../rules/motion
import ../words
import ./playback

live span = playback.last - playback.first

pub view Timeline() {
  <div class="timeline">
    <div class="controls">
      <button
        class="primary"
        on.click={if playback.is_playing { playback.pause() } else { playback.play() }}
      >
        <Icon name={if playback.is_playing { icons.pause } else { icons.play }}/>
        if playback.is_playing { "Pause" } else { "Play" }
      </button>
      <time id="clock">{words.clock(playback.minute)}</time>
    </div>
    <div class="names" aria-hidden="true">
      for lane in Lane.all { <small>{lane.name}</small> }
    </div>
    <div class="tracks">
      <Hours/>
      for lane in Lane.all { <Track lane={lane}/> }
      <div class="playhead" style.left="{percent_at(playback.now)}%"></div>
      <input
        type="range"
        aria-label="Time of day"
        aria-valuetext={words.clock(playback.minute)}
        min={playback.first}
        max={playback.last}
        value={playback.minute}
        on.input={playback.go_to(value)}
      />
    </div>
  </div>
}

fn percent_at(time: F64) -> F64 { (time - F64(playback.first)) * 100.0 / F64(@span) }

// A long day has room to name only some of its hours.
view Hours() {
  hours_apart = 1 + @span / (7 * 60)

  for hour in playback.first.ceil_div(60)..playback.last.ceil_div(60) {
    if hour % hours_apart == 0 {
      <small class="hour" style.left="{percent_at(F64(hour * 60))}%">
        {words.clock(hour % 24 * 60)}
      </small>
    }
  }
}

// Across is in minutes after midnight.
view Track(lane: Lane) {
  worked = desk.schedule.lockages(lane)

  <svg
    id="track-{lane.name}"
    viewBox="{playback.first} 0 {@span} 20"
    preserveAspectRatio="none"
    aria-hidden="true"
  >
    <path class="level" d={level_outline(desk.day.opening.level(lane), worked)}/>
    for lockage in worked key lockage.starts {
      <path
        class="stroke from-{lockage.from.name}"
        class.no-ship={lockage.is_empty()}
        d="M{lockage.starts} {y_of(lockage.from)}{slope(lockage)}H{lockage.ends}"
      />
    }
  </svg>
}

fn level_outline(opening: Level, worked: [Lockage]) -> Text {
  "M{playback.first} 20V{y_of(opening)}{worked.map(slope).join("")}H{playback.last}V20z"
}

fn slope(lockage: Lockage) -> Text {
  (starts, ends) = motion.turning_times(lockage)
  "H{starts}L{ends} {y_of(lockage.to())}"
}

fn y_of(level: Level) -> Int {
  if level == :lake { 3 } else { 17 }
}
