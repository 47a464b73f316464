// The gesture of dragging a ship or a passage, from the press to the drop.
import browser
import extra/sortable/dragging { Point }
import ./aiming { Aim }
import ./hand { Load }
import ./scrolling { Scroller }

// A press that's within this many pixels of where it began has only slipped.
const slip = 10.0

// The page shows this, and a drop does just this.
pub var aim = Aim.nowhere

var pressed_at = Point { x: 0.0, y: 0.0 }

live gesture = dragging.drag<Load>(
  on.lift: take_up(value),
  on.follow: take_aim(),
  on.drop: drop(),
  on.cancel: finish(),
)

pub live is_dragging = @gesture.is_lifted
pub live pointer = @gesture.pointer

live is_at_start =
  (@gesture.pointer.x - @pressed_at.x).hypot(@gesture.pointer.y - @pressed_at.y) <= slip

pub fn begin(load: Load, press: PointerEvent) {
  if @gesture.begin(load, press.handle, on_handle: load is :passage(_)) {
    @pressed_at = Point { x: press.client_x, y: press.client_y }
  }
}

fn take_up(take load: Load) {
  // Letting go mustn't click the handle, which would lift the passage again.
  if load is :passage(_) { @gesture.capture_in(document.body) }
  hand.pick_up(load)
}

// Scrolling brings other spots under a pointer that keeps still, so each frame takes aim again.
task scroll_along {
  run while @is_dragging

  var last_frame = await Window.next_frame(), scroller = Scroller()
  loop {
    now = await Window.next_frame()
    if @is_at_start {
      scroller = Scroller()
    } else {
      scroller.follow(@gesture, @aim, now - last_frame)
    }

    last_frame = now
    take_aim()
  }
}

pub fn take_aim() {
  @aim = if @is_at_start { :nowhere } else { aiming.at(@gesture.pointer) }
}

fn drop() {
  match @aim {
    :spot(spot) => hand.put_at(spot)
    :arrivals => hand.send_back()
    :nowhere => {}
  }

  finish()
}

fn finish() {
  @aim = :nowhere
  hand.let_go()
}
