import random
import test_tabs { BrowserTab, css, open_tab, wait }
import ../rules/canal { Lane }
import ../rules/schedule { Cost }
import ../rules/season { Season }
import ../rules/season_helpers { named, passing_season }
import ../steps {
  arrivals, cost_shown, finish_first_day, go_to, go_to_day, hold_over, last_spot, lineup,
  marked_ships, open_season, plan_lane, put, ship, ships_in, totals, two_going_up, whereabouts,
}
import ../words
import ./pointer {
  Tool, bottom_of, bring_to, carry, lift, middle_of, point_in, press, release, slide, top_of,
}

with test_tabs

test "ships are dragged to a lane, into a passage, and back to the arrivals" {
  tab = two_going_up()
  carry(tab, ship("Wren"), last_spot(:wide))
  release(tab, :mouse)
  carry(tab, ship("Juniper"), css("#lane-wide .chamber"))
  expect tab.texts(css(".aimed")) == ["Share: +0 ML, +15 min"] and tab.is_visible(css(".carried"))
  release(tab, :mouse)
  expect ships_in(tab, "wide") == ["Wren", "Juniper"] and tab.count(css("#lane-wide .passage")) == 1
  carry(tab, ship("Wren"), css("#arrivals"))
  release(tab, :mouse)
  expect arrivals(tab) == ["Calypso", "Atlas", "Wren"]
}

test "a ship is dragged between two passages" {
  tab = two_going_up()
  carry(tab, ship("Calypso"), css(".unloaded"))
  release(tab, :mouse)
  expect ships_in(tab, "narrow") == ["Marigold", "Calypso", "Osprey"]
}

test "a drag that's refused, missed, canceled or ends where it began changes nothing" {
  tab = two_going_up()
  for target in ["#ship-0", "h1", "#ship-1"] {
    carry(tab, ship("Osprey"), css(target))
    expect tab.is_visible(css(".carried"))
    release(tab, :mouse)
  }

  carry(tab, ship("Osprey"), last_spot(:wide))
  tab.press("escape")
  release(tab, :mouse)
  expect ships_in(tab, "narrow") == ["Marigold", "Osprey"]
  expect tab.count(css(".toast")) == 1 and tab.count(css(".spot, .carried")) == 0
}

test "a finger rests on a ship to lift it, and an interrupted touch drops nothing" {
  tab = two_going_up()
  is_interrupted = each(true, false)
  lift(tab, :finger, ship("Calypso"))
  slide(tab, :finger, middle_of(tab, last_spot(:wide)))
  if is_interrupted { tab.cancel_touch() } else { release(tab, :finger) }
  expect ships_in(tab, "wide").has("Calypso") == not is_interrupted
  expect tab.count(css(".spot")) == 0
}

test "a whole passage moves by its handle, unless the other lane is too small" {
  tab = two_going_up()
  put(tab, "Atlas", "last in the wide lane")
  tab.focus("Move the passage of Marigold")
  for key in ["space", "down", "space"] { tab.press(key) }
  expect ships_in(tab, "narrow") == ["Osprey", "Marigold"]
  tab.focus("Move the passage of Atlas")
  for key in ["space", "left", "space"] { tab.press(key) }
  expect ships_in(tab, "wide") == ["Atlas"]
  expect tab.is_visible("Atlas can't go there. Too wide: the limit is 36 m.")
}

test "a passage is dragged by its handle to a lane that has none" {
  tab = two_going_up()
  carry(tab, "Move the passage of Marigold", last_spot(:wide))
  release(tab, :mouse)
  expect ships_in(tab, "wide") == ["Marigold"]
}

test "the page scrolls while a ship is kept at its edge" {
  tab = two_going_up()
  lane = css("#lane-wide")
  top = top_of(tab, lane)
  lift(tab, :mouse, ship("Wren"))
  slide(tab, :mouse, Point { ..middle_of(tab, lane), y: 795.0 })
  wait(500ms)
  expect top_of(tab, lane) < top - 50.0
}

// The page is scrolled so that the totals, which stay at the top, cover some of the narrow lane.
fn scrolled_under_totals(width: Int) -> BrowserTab {
  tab = two_going_up()
  finish_first_day(tab)
  tab.resize(width, 700)
  tab.scroll_by(css("#water"), 0.0, -5000.0)
  tab.scroll_by(css("#water"), 0.0, tab.bounding_box(css("#lane-narrow")).y + 100.0)
  expect tab.bounding_box(css(".totals")).overlaps(tab.bounding_box(css("#lane-narrow")))
  tab
}

test "a ship that's dropped on a phone's totals stays where it was" {
  tab = scrolled_under_totals(390)
  carry(tab, ship("Osprey"), css("#water p"))
  hidden = tab.bounding_box(css("#spot-narrow-1-0"))
  expect 0.0 < hidden.y and hidden.y + hidden.height < tab.bounding_box(css(".totals")).height
  slide(tab, :mouse, point_in(tab, css(".totals"), 100.0, hidden.y + 10.0))
  release(tab, :mouse)
  expect ships_in(tab, "narrow") == ["Marigold", "Calypso", "Osprey", "Wren", "Juniper"]
}

test "in any small window, a drag aims at a lane just where that can be seen" {
  set_time_limit(120s)
  tab = scrolled_under_totals(each(390, 820, 1100))
  carry(tab, ship("Wren"), css("#ship-1"))
  (totals, lane) = (tab.bounding_box(css(".totals")), tab.bounding_box(css("#lane-narrow")))
  own_passage = tab.bounding_box(css(".home"))

  // Any higher, and the page would scroll.
  for y in 70..own_passage.y.to_int_clamped(0, 700) by 25 {
    slide(tab, :mouse, Point { x: lane.x + 100.0, y: F64(y) })
    expect tab.count(css(".aimed")) == Int(F64(y) > totals.y + totals.height)
  }
}

test "a click on a passage's handle, and then on an empty lane's box, moves it there" {
  tab = two_going_up()
  tab.click("Move the passage of Marigold")
  press(tab, :mouse, point_in(tab, last_spot(:wide), 80.0, 30.0))
  release(tab, :mouse)
  expect ships_in(tab, "wide") == ["Marigold"]
}

test "a lifted passage goes to a lane from a click anywhere down its list" {
  set_time_limit(120s)
  tab = two_going_up()
  if each(false, true) { put(tab, "Atlas", "last in the wide lane") }
  list = css("#lane-wide .sortable")
  for y in 5..tab.bounding_box(list).height.to_int_clamped(0, 800) by 35 {
    tab.click("Move the passage of Marigold")
    press(tab, :mouse, point_in(tab, list, 80.0, F64(y)))
    release(tab, :mouse)
    expect ships_in(tab, "wide").has("Marigold")
    tab.click("Undo")
  }
}

fn strip_top(tab: BrowserTab) -> F64 { top_of(tab, css("#arrivals")) }

fn osprey_above_strip(width: Int, height: Int) -> BrowserTab {
  tab = two_going_up()
  tab.resize(width, height)
  bring_to(tab, css("#ship-1"), F64(height) - tab.bounding_box(css("#arrivals")).height - 4.0)
  expect (strip_top(tab) - bottom_of(tab, css("#ship-1")) - 4.0).abs() < 1.0
  tab
}

test "a slow tap, or a click that slips, leaves a ship that's just above the strip in the plan" {
  set_time_limit(120s)
  (width, height, tool) = each((390, 844, Tool.finger), (820, 700, :finger), (1024, 700, :mouse))
  tab = osprey_above_strip(width, height)
  osprey = css("#ship-1")
  top = top_of(tab, osprey)
  start = Point { ..middle_of(tab, osprey), y: strip_top(tab) - 25.0 }
  for time in [150ms, 400ms, 3s] {
    press(tab, tool, start)
    if tool == :mouse { slide(tab, tool, Point { ..start, x: start.x + 6.0 }) }
    wait(time)
    release(tab, tool)
    expect ships_in(tab, "narrow") == ["Marigold", "Osprey"]
      and cost_shown(tab) == Cost { water: 120, waiting: 20 }
    expect tab.is_disabled("Undo") and top_of(tab, osprey) == top
    tab.press("escape")
  }
}

test "a ship that's carried down onto the strip goes back to the arrivals" {
  tab = osprey_above_strip(390, 844)
  strip = middle_of(tab, css("#arrivals"))
  lift(tab, :finger, css("#ship-1"))
  slide(tab, :finger, strip)
  expect tab.texts(css(".aimed")) == ["Send Osprey back"]
  release(tab, :finger)
  expect arrivals(tab)[0] == "Osprey" and cost_shown(tab) == Cost { water: 0, waiting: 0 }
}

// Each has shared passages. In the season, the arrivals also list a ship that's held over.
fn busy_board(is_season: Bool, width: Int, height: Int) -> BrowserTab {
  tab = if is_season { open_season(passing_season()) } else { two_going_up() }
  if is_season {
    go_to_day(tab, 2)
    hold_over(tab, "Papaya")
  } else {
    go_to(tab, "Small craft")
    plan_lane(tab, "narrow", "Pipit + Coral, Papaya")
    plan_lane(tab, "wide", "Tamarind + Sorrel, Heron")
  }

  tab.resize(width, height)
  tab
}

// The top and the bottom of the part of the window in which the lanes can be seen.
fn clear_part(tab: BrowserTab, width: Int, height: Int) -> (F64, F64) {
  if width >= 1160 or height < 520 { return (0.0, F64(height)) }
  (tab.bounding_box(css("#totals")).height, F64(height) - tab.bounding_box(css("#arrivals")).height)
}

fn all_saved(tab: BrowserTab) -> List<Text?> {
  [tab.stored(:local, "desk"), tab.stored(:local, "season")]
}

// Each run opens a browser, so there are just a few, from seeds.
test "no press that ends where it began changes a plan, and none that stays there scrolls" {
  set_time_limit(120s)
  (width, height) = each((390, 844), (820, 700), (1024, 700), (844, 390), (1280, 600))
  is_season = each(false, true)
  var dice = random.new(width + Int(is_season))
  tab = busy_board(is_season, width, height)
  (top, bottom) = clear_part(tab, width, height)
  saved = all_saved(tab)
  for _ in 0..10 {
    things = css(if dice.chance(0.7) { ".aboard" } else { ".sortable-handle" })
    which = dice.below(tab.count(things))
    tool = Tool.all[dice.below(2)]

    // The press is at the top or the bottom of the thing, and near an edge of what can be seen.
    within = if dice.chance(0.5) { 2.0 } else { tab.bounding_boxes(things)[which].height - 2.0 }
    margin = 8.0 + F64(dice.below(30))
    wanted = if dice.chance(0.3) { top + margin } else { bottom - margin }
    tab.scroll_by(css("body"), 0.0, tab.bounding_boxes(things)[which].y + within - wanted)
    box = tab.bounding_boxes(things)[which]
    start = Point { x: box.x + box.width / 2.0, y: box.y + within }
    expect top < start.y < bottom
    page_top = top_of(tab, css("body"))

    press(tab, tool, start)
    wait([100ms, 400ms][dice.below(2)])
    strays = dice.chance(0.3)
    if strays { slide(tab, tool, Point { x: start.x + 60.0, y: start.y }) }
    (right, down) = [(0.0, 0.0), (6.0, 0.0), (0.0, 6.0), (0.0, -6.0), (-6.0, 6.0)][dice.below(5)]
    slide(tab, tool, Point { x: start.x + right, y: start.y + down })
    wait(500ms)
    release(tab, tool)
    expect all_saved(tab) == saved
    expect strays or top_of(tab, css("body")) == page_top
    tab.press("escape")
  }
}

test "a passage that's dropped on the arrivals goes back whole, and on the title stays put" {
  tab = two_going_up()
  tab.resize(1400, 900)
  plan_lane(tab, "wide", "Wren + Juniper")
  expect cost_shown(tab) == Cost { water: 320, waiting: 35 }
  carry(tab, "Move the passage of Wren and Juniper", ship("Calypso"))
  shown = tab.texts(css(".aimed"))
  release(tab, :mouse)
  expect arrivals(tab) == ["Calypso", "Atlas", "Wren", "Juniper"]
  expect ships_in(tab, "narrow") == ["Marigold", "Osprey"]
    and cost_shown(tab) == Cost { water: 120, waiting: 20 }
  expect shown == ["Send Wren and Juniper back"]

  tab.click("Undo")
  expect ships_in(tab, "wide") == ["Wren", "Juniper"]
    and cost_shown(tab) == Cost { water: 320, waiting: 35 }
  before = lineup(tab)
  carry(tab, "Move the passage of Osprey", css("h1"))
  release(tab, :mouse)
  expect lineup(tab) == before and tab.is_enabled("Redo")
  tab.click("Undo")
  expect ships_in(tab, "wide") == ["Wren"]
}

fn is_in(tab: BrowserTab, selector: Str, point: Point) -> Bool {
  tab.bounding_boxes(css(selector))
    .any(box => box.x <= point.x <= box.x + box.width and box.y <= point.y <= box.y + box.height)
}

test "wherever a ship or a passage is dropped, it does what that place means and the page showed" {
  set_time_limit(120s)
  (width, height, is_season) = each((390, 844, true), (1024, 800, false), (1400, 900, true))
  var dice = random.new(width)
  tab = busy_board(is_season, width, height)
  for _ in 0..14 {
    (before, waiting, old_cost) = (lineup(tab), arrivals(tab), cost_shown(tab))
    passages = before[0] + before[1]
    passage = passages[dice.below(passages.size)]
    is_whole = dice.chance(0.7)
    aboard = passage.split_text(" + ").list()
    carried = if is_whole { aboard[..] } else { aboard[..1] }
    called = words.names(carried.map(named))
    target = if is_whole { "Move the passage of {called}" } else { ship(called) }
    tool = Tool.all[dice.below(2)]
    bring_to(tab, target, 400.0)
    lift(tab, tool, target)

    // These points are all too far from an edge for the page to scroll.
    end = if dice.chance(0.3) {
      Point { ..middle_of(tab, css("#arrivals")), y: max(300.0, strip_top(tab) + 40.0) }
    } else {
      Point { x: F64(dice.below(width)), y: F64(100 + dice.below(height - 360)) }
    }

    slide(tab, tool, end)
    is_on_arrivals = is_in(tab, "#arrivals", end)
    is_on_lane = is_in(tab, ".lane", end) and not is_in(tab, "#totals", end)
    (shown, is_refused) = (tab.texts(css(".aimed")), tab.count(css(".aimed.refused")) > 0)
    release(tab, tool)

    after = lineup(tab)
    if is_on_arrivals {
      expect arrivals(tab).filter(name => not carried.has(name)) == waiting
      expect arrivals(tab).size == waiting.size + carried.size
      expect shown == ["Send {called} back"]
    } else if not is_on_lane or is_refused or shown.is_empty() {
      expect after == before and shown.size == Int(is_refused)
    } else {
      expect shown[0].ends_with(words.change(cost_shown(tab).minus(old_cost)))
      expect arrivals(tab) == waiting
      expect not is_whole or (after[0] + after[1]).sorted() == passages.sorted()
    }

    tab.press("escape")
    if after != before { tab.press("ctrl+z") }
    expect lineup(tab) == before
  }
}

test "a passage that's dropped on another takes its place, and doesn't join it" {
  (moved, onto, lanes) = each(
    ("Wren", "Juniper", "Marigold, Osprey; Juniper, Wren"),
    ("Juniper", "Wren", "Marigold, Osprey; Juniper, Wren"),
    ("Wren", "Osprey", "Marigold, Wren, Osprey; Juniper"),
  )
  tab = two_going_up()
  plan_lane(tab, "wide", "Wren, Juniper")
  carry(tab, "Move the passage of {moved}", ship(onto))
  release(tab, :mouse)
  expect lineup(tab).map(it => it.join(", ")).join("; ") == lanes
}

test "a dragged passage is told why it's refused or what it saves, and Escape ends the drag" {
  tab = two_going_up()
  tab.resize(1400, 900)
  plan_lane(tab, "wide", "Wren + Juniper, Atlas")
  expect cost_shown(tab) == Cost { water: 520, waiting: 140 }
  before = lineup(tab)
  carry(tab, "Move the passage of Atlas", last_spot(:narrow))
  expect tab.texts(css(".aimed")) == ["Too wide: the limit is 36 m"]
  release(tab, :mouse)
  expect tab.is_visible("Atlas can't go there. Too wide: the limit is 36 m.")
  expect lineup(tab) == before

  for is_canceled in [true, false] {
    expect lineup(tab) == before
    carry(tab, "Move the passage of Wren and Juniper", ship("Osprey"))
    expect tab.texts(css(".aimed")) == ["Move here: −200 ML, −15 min"]
    if is_canceled { tab.press("escape") }
    release(tab, :mouse)
  }

  expect lineup(tab) == [["Marigold", "Wren + Juniper", "Osprey"], ["Atlas"]]
  expect cost_shown(tab) == Cost { water: 320, waiting: 125 }
}

test "a ship that's dragged back with its passage stays held over, and Undo opens their day" {
  set_time_limit(120s)
  tab = open_season(Season())
  hold_over(tab, "Wren")
  go_to_day(tab, 2)
  plan_lane(tab, "narrow", "Wren + Pipit")
  expect totals(tab)[0] == "120 of 850 ML"
  carry(tab, "Move the passage of Wren and Pipit", ship("Coral"))
  release(tab, :mouse)
  expect arrivals(tab)[..2] == ["Wren", "Pipit"] and totals(tab)[0] == "0 of 850 ML"
  expect marked_ships(tab) == ["Wren"] and tab.texts(css("#holds-left")) == ["2 holds left"]

  go_to_day(tab, 5)
  tab.click("Undo")
  expect whereabouts(tab) == "The season, day 2 of 5: Small craft"
  expect lineup(tab) == [["Wren + Pipit"], []] and totals(tab)[0] == "120 of 850 ML"
}

test "a passage that's lifted by a click stays in sight, however far the page is scrolled" {
  (width, height) = each((390, 844), (1280, 600))
  tab = busy_board(false, width, height)
  handle = "Move the passage of Papaya"
  bring_to(tab, handle, 300.0)
  top = top_of(tab, ship("Papaya"))
  press(tab, :mouse, middle_of(tab, handle))
  release(tab, :mouse)
  wait(1s)
  expect tab.attribute(handle, "aria-pressed") == "true"
  expect (top_of(tab, ship("Papaya")) - top).abs() < 10.0
}

// Keeps what's carried this far above the strip, until the page has come to rest.
fn hover_above_strip(tab: BrowserTab, tool: Tool, x: F64, gap: F64) {
  slide(tab, tool, Point { x, y: strip_top(tab) - gap })
  loop {
    page_top = top_of(tab, css("body"))
    wait(1s)
    if top_of(tab, css("body")) == page_top { return }
  }
}

fn drop_last_in(tab: BrowserTab, tool: Tool, lane: Lane) {
  end = middle_of(tab, last_spot(lane))
  expect end.y < strip_top(tab)
  slide(tab, tool, end)
  release(tab, tool)
}

test "on a phone, a ship or a passage that waits above the strip is carried to the wide lane" {
  set_time_limit(120s)
  tab = osprey_above_strip(390, 844)
  lift(tab, :finger, each(ship("Marigold"), "Move the passage of Marigold"))
  hover_above_strip(tab, :finger, 195.0, 15.0)
  drop_last_in(tab, :finger, :wide)
  expect ships_in(tab, "wide") == ["Marigold"]
    and cost_shown(tab) == Cost { water: 200, waiting: 0 }
}

test "in a small window, Finch is carried from the top of Drought's narrow lane to its end" {
  set_time_limit(120s)
  tab = two_going_up()
  go_to(tab, "Drought")
  plan_lane(tab, "narrow", "Finch, Sirocco + Swift, Ember, Zephyr, Sonora + Gecko, Ochre")
  plan_lane(tab, "wide", "Acacia, Mirage + Agave, Kalahari, Atacama")
  expect cost_shown(tab) == Cost { water: 760, waiting: 310 }
  tab.resize(1024, 700)
  bring_to(tab, ship("Finch"), 300.0)
  lift(tab, :mouse, ship("Finch"))
  hover_above_strip(tab, :mouse, 200.0, 15.0)
  drop_last_in(tab, :mouse, :narrow)
  expect lineup(tab)[0][4..] == ["Ochre", "Finch"]
}

test "in any window with a strip, a drag reaches the last place, and the strip stays where it is" {
  set_time_limit(120s)
  (width, height, gap) =
    each((360, 640, 2.0), (700, 600, 40.0), (820, 1000, 20.0), (1159, 700, 8.0))
  tab = open_season(passing_season())
  go_to_day(tab, 4)
  if width < 800 { hold_over(tab, "Sprat") }
  tab.resize(width, height)
  bring_to(tab, ship("Saffron"), 330.0)
  strip = tab.bounding_box(css("#arrivals"))
  lift(tab, :mouse, each(ship("Saffron"), "Move the passage of Saffron"))

  page_top = top_of(tab, css("body"))
  slide(tab, :mouse, middle_of(tab, css("#arrivals")))
  wait(1s)
  expect tab.texts(css(".aimed")) == ["Send Saffron back"] and top_of(tab, css("body")) == page_top

  hover_above_strip(tab, :mouse, middle_of(tab, last_spot(:wide)).x, gap)
  expect Lane.all.all(lane => middle_of(tab, last_spot(lane)).y < strip.y)
  expect tab.bounding_box(css("#arrivals")) == strip
  release(tab, :mouse)
  expect lineup(tab)[1].last() == "Saffron"
}
