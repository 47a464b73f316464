// Scrolls the page during a drag. That happens near the window's edges, and where Arrivals is a
// strip that covers the lower edge, just above the strip instead.
import browser
import page
import extra/sortable/dragging { Point }
import ./aiming { Aim }
import ./hand { Load }

// The page scrolls down in a band of this many pixels above the strip. It waits this many
// milliseconds first, so that it keeps still for a ship that's only passing.
const band = 56.0
const delay = 200.0

// These are pixels a millisecond, at the strip and at the top of the band. It's slower up there so
// that one can stop at a spot, but not so slow that a ship which waits there never reaches the end.
const fastest = 1.0
const slowest = 0.25

// A hidden tab gets no frames, and shouldn't leap ahead when it's shown again.
const longest_frame = 100.0

pub type Scroller { time_in_band: F64 }

pub fn Scroller.new() -> Scroller { Scroller { time_in_band: 0.0 } }

// Scrolls as far as is due for a frame that took `elapsed` milliseconds.
pub fn Scroller.follow(edit self, gesture: dragging.drag<Load>, aim: Aim, elapsed: F64) {
  if aim != :arrivals { gesture.scroll_near_edges(document.body, elapsed) }

  step = step_above_strip(gesture.pointer, min(elapsed, longest_frame))
  @time_in_band = if step > 0.0 { @time_in_band + elapsed } else { 0.0 }
  if @time_in_band > delay { window.scroll_by(top: step, behavior: :instant) }
}

// How many pixels to scroll down. That's 0 unless there's a strip, and the pointer is in its band.
fn step_above_strip(pointer: Point, elapsed: F64) -> F64 {
  (some(strip), some(lane)) = (page.rect("#arrivals"), page.rect("#lane-wide")) else return 0.0
  is_strip = strip.x < lane.x + lane.width and lane.x < strip.x + strip.width
  gap = strip.y - pointer.y
  if not is_strip or not (0.0 < gap <= band) { return 0.0 }

  // It stops at the end of the lanes, or the strip would rise and come under the pointer.
  speed = fastest - (fastest - slowest) * gap / band
  max(0.0, min(speed * elapsed, lane.y + lane.height - strip.y))
}
