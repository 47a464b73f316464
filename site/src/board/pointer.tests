// What the page tests do with a mouse or a finger. The steps go by points in the window, since a
// step of test_tabs that names an element first scrolls it into view.
import test_tabs { BrowserTab, css, wait }
import extra/sortable/dragging { Point }

pub type Tool = mouse | finger

pub fn top_of(tab: BrowserTab, target: Str) -> F64 { tab.bounding_box(target).y }

pub fn bottom_of(tab: BrowserTab, target: Str) -> F64 {
  box = tab.bounding_box(target)
  box.y + box.height
}

pub fn middle_of(tab: BrowserTab, target: Str) -> Point {
  box = tab.bounding_box(target)
  Point { x: box.x + box.width / 2.0, y: box.y + box.height / 2.0 }
}

// The point that's this far to the right of the target's top left corner, and this far below it.
pub fn point_in(tab: BrowserTab, target: Str, x: F64, y: F64) -> Point {
  box = tab.bounding_box(target)
  Point { x: box.x + x, y: box.y + y }
}

// Scrolls the page until the target's lower edge is this far from the top of the window.
pub fn bring_to(tab: BrowserTab, target: Str, y: F64) {
  tab.scroll_by(css("body"), 0.0, bottom_of(tab, target) - y)
}

pub fn press(tab: BrowserTab, tool: Tool, at: Point) {
  y = at.y - top_of(tab, css("body"))
  if tool == :finger {
    tab.finger_down(css("body"), at.x, y)
  } else {
    tab.point_at(css("body"), at.x, y)
    tab.pointer_down()
  }
}

// A finger has to rest on a ship to lift it.
pub fn lift(tab: BrowserTab, tool: Tool, target: Str) {
  press(tab, tool, middle_of(tab, target))
  wait(400ms)
}

pub fn slide(tab: BrowserTab, tool: Tool, to: Point) {
  y = to.y - top_of(tab, css("body"))
  if tool == :finger {
    tab.finger_move(css("body"), to.x, y)
  } else {
    tab.point_at(css("body"), to.x, y)
  }
}

pub fn release(tab: BrowserTab, tool: Tool) {
  if tool == :finger { tab.finger_up() } else { tab.pointer_up() }
}

// Takes a ship or a passage by the mouse to the middle of another element, and doesn't let go.
pub fn carry(tab: BrowserTab, target: Str, to: Str) {
  press(tab, :mouse, middle_of(tab, target))
  slide(tab, :mouse, middle_of(tab, to))
}
