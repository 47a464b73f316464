// Carries a ship or a passage with the pointer, and puts it where it's dropped.
import browser
import page
import extra/sortable/dragging { Point }
import ../desk
import ../rules/canal { Lane }
import ../rules/plan { Spot }
import ../ship_shape { ShipPicture }
import ./hand { Load }
import ./spots

pub type Aim = nowhere | arrivals | spot(Spot)

// A press that's within this many pixels of where it began has only slipped.
const slip = 10.0

// The page scrolls down within this many pixels of the strip. It waits this many milliseconds
// first, so that it keeps still for a ship that's only passing.
const scroll_band = 56.0
const scroll_delay = 200.0

// The page shows this, and a drop does just this.
pub var aim = Aim.nowhere

var pressed_at = Point { x: 0.0, y: 0.0 }

live gesture = dragging.drag<Load>(
  on.lift: take_up(value),
  on.follow: take_aim(),
  on.drop: drop(),
  on.cancel: finish(),
)

pub live is_dragging = @gesture.is_lifted

live is_at_start =
  (@gesture.pointer.x - @pressed_at.x).hypot(@gesture.pointer.y - @pressed_at.y) <= slip

pub fn begin(load: Load, press: PointerEvent) {
  if @gesture.begin(load, press.handle, on_handle: load is :passage(_)) {
    @pressed_at = Point { x: press.client_x, y: press.client_y }
  }
}

fn take_up(take load: Load) {
  // Letting go mustn't click the handle, which would lift the passage again.
  if load is :passage(_) { @gesture.capture_in(document.body) }
  hand.pick_up(load)
}

// The page scrolls when the load is near its edge, which brings other spots under the pointer.
task scroll_along {
  run while @is_dragging

  var last_frame = await Window.next_frame(), time_above_strip = 0.0
  loop {
    now = await Window.next_frame()
    elapsed = now - last_frame
    last_frame = now
    if @aim != :arrivals and not @is_at_start { @gesture.scroll_near_edges(document.body, elapsed) }

    // A hidden tab gets no frames, and shouldn't leap ahead when it's shown again.
    step = scroll_above_strip(min(elapsed, 100.0))
    time_above_strip = if step > 0.0 { time_above_strip + elapsed } else { 0.0 }
    if time_above_strip > scroll_delay { window.scroll_by(top: step, behavior: :instant) }
    take_aim()
  }
}

// Where Arrivals is a strip that covers the window's lower edge, its top stands in for that edge.
// This is how many pixels the page should scroll down for it, in `elapsed` milliseconds.
fn scroll_above_strip(elapsed: F64) -> F64 {
  (some(strip), some(lane)) = (page.rect("#arrivals"), page.rect("#lane-wide")) else return 0.0
  is_strip = strip.x < lane.x + lane.width and lane.x < strip.x + strip.width
  gap = strip.y - @gesture.pointer.y
  if @is_at_start or not is_strip or not (0.0 < gap <= scroll_band) { return 0.0 }

  // It stops at the end of the lanes, or the strip would rise and come under the pointer.
  speed = 1.0 - 0.75 * gap / scroll_band
  max(0.0, min(speed * elapsed, lane.y + lane.height - strip.y))
}

fn take_aim() {
  @aim = if @is_at_start { :nowhere } else { aim_at(@gesture.pointer) }
}

fn drop() {
  match @aim {
    :spot(spot) => hand.put_at(spot)
    :arrivals => hand.send_back()
    :nowhere => {}
  }

  finish()
}

fn finish() {
  @aim = :nowhere
  hand.let_go()
}

// Anywhere in a lane will do, and means the spot that's nearest.
fn aim_at(pointer: Point) -> Aim {
  // In a small window, these two cover parts of the lanes.
  if is_over("totals", pointer) { return :nowhere }
  if is_over("arrivals", pointer) { return :arrivals }

  lane = Lane.all.first_where(it => is_over("lane-{it.name}", pointer)) else return :nowhere
  near = desk.plan.spots(lane).filter_map(spot => (spot, try rise_to(spots.id_of(spot), pointer)))
  (nearest, _) = near.min_by(it => it.1) else return :nowhere

  // A passage that's over another takes its place, and doesn't join it.
  if hand.has_passage and nearest.joins and not hand.is_already_at(nearest) {
    return :spot(desk.plan.spot_in_place_of(lane, nearest.index, hand.ships))
  }

  :spot(nearest)
}

fn is_over(id: Str, pointer: Point) -> Bool {
  box = page.rect("#{id}") else return false
  box.x <= pointer.x <= box.x + box.width and box.y <= pointer.y <= box.y + box.height
}

// How many pixels the pointer is above or below an element.
fn rise_to(id: Str, pointer: Point) -> Int? {
  box = try page.rect("#{id}")
  max(0.0, max(box.y - pointer.y, pointer.y - box.y - box.height)).round().to_int()
}

// The spots appear with this, so there was nothing to aim at until then.
pub view CarriedShips() {
  if @is_dragging and not hand.ships.is_empty() {
    <div
      class="carried"
      on.mount={take_aim()}
      style.left="{@gesture.pointer.x}px"
      style.top="{@gesture.pointer.y}px"
    >
      for ship in hand.ships {
        <div style.width="{ship.length * 4 / 5}px"><ShipPicture ship={ship}/></div>
      }
    </div>
  }
}
