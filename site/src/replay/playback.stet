// The time of day that the pictures show, and the playing of it.
import ../desk
import ../rules/canal { Lane, Ship }
import ../rules/lockages { Lockage }

const minutes_per_second = 12.0

// The ships are in view for this long before and after their lockage.
pub const approach_minutes = 6

var chosen: F64? = none
var playing_until: F64? = none

live worked = desk.schedule.lockages(:narrow) + desk.schedule.lockages(:wide)
live arrivals = desk.day.ships.map(ship => Int(ship.arrives))
live moments = @arrivals + @worked.map(it => it.starts) + @worked.map(it => it.ends)

// The part of the day in which anything happens, out to the half hour.
pub live first = max(0, (@moments.min() else 0) - approach_minutes) / 30 * 30
pub live last = ((@moments.max() else 0) + approach_minutes).ceil_div(30) * 30

pub live now = (@chosen else @best_view).clamp(F64(@first), F64(@last))
pub live minute = @now.floor().to_int() else panic("the time is within the day")
pub live is_playing = @playing_until is not none

// A day opens in the middle of its last passage, or else with all its ships at anchor.
live best_view = @worked.max_by(it => it.ends).map(middle_of) else F64(@arrivals.max() else 0)

fn middle_of(lockage: Lockage) -> F64 { F64(lockage.starts + lockage.ends) / 2.0 }

pub fn pause() { @playing_until = none }

pub fn go_to(minute: Int) { (@chosen, @playing_until) = (F64(minute), none) }

pub fn play() {
  if @chosen is none or @now >= F64(@last) { @chosen = F64(@first) }
  @playing_until = F64(@last)
}

// Plays a ship's passage, from any empty lockage that it needs.
pub fn follow(ship: Ship, lane: Lane) {
  turns = lockages.turns(desk.plan.passages(lane), desk.schedule.lockages(lane))
  turn = turns.first_where(it => it.passage.ships.has(ship)) else return
  if Window.matches_media("(prefers-reduced-motion: reduce)") {
    (@chosen, @playing_until) = (middle_of(turn.loaded), none)
  } else {
    @chosen = F64(turn.empty?.starts else (turn.loaded.starts - approach_minutes))
    @playing_until = F64(turn.loaded.ends)
  }
}

task advance {
  run while @is_playing

  var last_frame = await Window.next_frame()
  loop {
    frame = await Window.next_frame()

    // A hidden tab gets no frames, and shouldn't leap ahead when it's shown again.
    seconds = min(frame - last_frame, 250.0) / 1000.0
    last_frame = frame
    until = min(@playing_until else return, F64(@last))
    @chosen = min(@now + seconds * minutes_per_second, until)
    if @now >= until { pause() }
  }
}

task rewind_for_each_day {
  restart on desk.day

  (@chosen, @playing_until) = (none, none)
}
