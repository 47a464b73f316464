// What a drop would mean at a point in the window, for the ship or the passage that's in hand.
import page
import extra/sortable/dragging { Point }
import ../desk
import ../rules/canal { Lane }
import ../rules/plan { Spot }
import ./hand
import ./spots

pub type Aim = nowhere | arrivals | spot(Spot)

// Anywhere in a lane will do, and means the spot that's nearest.
pub fn at(pointer: Point) -> Aim {
  // In a small window, these two cover parts of the lanes.
  if is_over("totals", pointer) { return :nowhere }
  if is_over("arrivals", pointer) { return :arrivals }

  lane = Lane.all.first_where(it => is_over("lane-{it.name}", pointer)) else return :nowhere
  near = desk.plan.spots(lane).filter_map(spot => (spot, try rise_to(spots.id_of(spot), pointer)))
  (nearest, _) = near.min_by(it => it.1) else return :nowhere

  // A passage that's over another takes its place, and doesn't join it.
  if hand.has_passage and nearest.joins and not hand.is_already_at(nearest) {
    return :spot(desk.plan.spot_in_place_of(lane, nearest.index, hand.ships))
  }

  :spot(nearest)
}

fn is_over(id: Str, pointer: Point) -> Bool {
  box = page.rect("#{id}") else return false
  box.x <= pointer.x <= box.x + box.width and box.y <= pointer.y <= box.y + box.height
}

// How many pixels the pointer is above or below an element.
fn rise_to(id: Str, pointer: Point) -> Int? {
  box = try page.rect("#{id}")
  max(0.0, max(box.y - pointer.y, pointer.y - box.y - box.height)).round().to_int()
}
