// Carries the ship in hand with the pointer, and puts it where it's dropped.
import browser
import page
import extra/sortable/dragging { Point }
import ../desk
import ../rules/canal { Lane, Ship }
import ../rules/plan { Spot }
import ../ship_shape { ShipPicture }
import ./hand
import ./spots

pub type Aim = nowhere | arrivals | spot(Spot)

// A press that's within this many pixels of where it began has only slipped.
const slip = 10.0

// The page shows this, and a drop does just this.
pub var aim = Aim.nowhere

var pressed_at = Point { x: 0.0, y: 0.0 }

live gesture = dragging.drag<Ship>(
  on.lift: hand.pick_up(value),
  on.follow: take_aim(),
  on.drop: drop(),
  on.cancel: finish(),
)

pub live is_dragging = @gesture.is_lifted

live is_at_start =
  (@gesture.pointer.x - @pressed_at.x).hypot(@gesture.pointer.y - @pressed_at.y) <= slip

pub fn begin(ship: Ship, press: PointerEvent) {
  if @gesture.begin(ship, press.handle) {
    @pressed_at = Point { x: press.client_x, y: press.client_y }
  }
}

// The page scrolls when the ship is held near its edge, which brings other spots under the pointer.
task scroll_along {
  run while @is_dragging

  // The spots weren't yet drawn when the ship was lifted.
  take_aim()

  var last_frame = await Window.next_frame()
  loop {
    now = await Window.next_frame()
    if @aim != :arrivals and not @is_at_start {
      @gesture.scroll_near_edges(document.body, now - last_frame)
    }

    last_frame = now
    take_aim()
  }
}

fn take_aim() {
  @aim = if @is_at_start { :nowhere } else { aim_at(@gesture.pointer) }
}

fn drop() {
  match @aim {
    :spot(spot) => hand.put_at(spot)
    :arrivals => hand.send_back()
    :nowhere => {}
  }

  finish()
}

fn finish() {
  @aim = :nowhere
  hand.let_go()
}

// Anywhere in a lane will do, and means the spot that's nearest.
fn aim_at(pointer: Point) -> Aim {
  // In a small window, these two cover parts of the lanes.
  if is_over("totals", pointer) { return :nowhere }
  if is_over("arrivals", pointer) { return :arrivals }

  lane = Lane.all.first_where(it => is_over("lane-{it.name}", pointer)) else return :nowhere
  near = desk.plan.spots(lane).filter_map(spot => (spot, try rise_to(spots.id_of(spot), pointer)))
  (nearest, _) = near.min_by(it => it.1) else return :nowhere
  :spot(nearest)
}

fn is_over(id: Str, pointer: Point) -> Bool {
  box = page.rect("#{id}") else return false
  box.x <= pointer.x <= box.x + box.width and box.y <= pointer.y <= box.y + box.height
}

// How many pixels the pointer is above or below an element.
fn rise_to(id: Str, pointer: Point) -> Int? {
  box = try page.rect("#{id}")
  max(0.0, max(box.y - pointer.y, pointer.y - box.y - box.height)).round().to_int()
}

pub view CarriedShip() {
  if @is_dragging and hand.held is some(ship) {
    <div
      class="carried"
      style.left="{@gesture.pointer.x}px"
      style.top="{@gesture.pointer.y}px"
      style.width="{ship.length * 4 / 5}px"
    >
      <ShipPicture ship={ship}/>
    </div>
  }
}
