// What the page tests do and read, in a scheduler's terms.
import json
import test_tabs { BrowserTab, becomes_true, css, open_blank_tab, open_tab }
import ./rules/canal { Lane, Meters, Ship }
import ./rules/helpers { plan_of, up }
import ./rules/plan { Plan }
import ./rules/saved_day { SavedDay }
import ./rules/saved_season { SavedSeason }
import ./rules/schedule { Cost, Opening }
import ./rules/season { Season }
import ./rules/sketch { Sketch }

// A first visit has Marigold and then Osprey going up the narrow lane.
pub fn two_going_up() -> BrowserTab { open_tab("/") }

pub fn open_own_day(saved: Str) -> BrowserTab {
  tab = open_blank_tab()
  tab.store(:local, "desk", saved)
  tab.store(:tab, "day", `"own_day"`)
  tab.visit("/")
  tab
}

data OwnPlan { own_day: Sketch }
data OwnDesk { plans: OwnPlan, own_day: SavedDay }
OwnDesk is json.Json

// Opens a day of one's own that has just this plan's ships, and limits of 0.
pub fn open_plan(plan: Plan, opening: Opening) -> BrowserTab {
  ships =
    (plan.passages(:narrow) + plan.passages(:wide)).flat_map(it => it.ships).sorted_by(it => it.id)
  open_saved_day(SavedDay { ships, opening, budget: Cost { water: 0, waiting: 0 } }, plan)
}

pub fn open_saved_day(own_day: SavedDay, plan: Plan) -> BrowserTab {
  open_own_day(json.encode(OwnDesk { plans: OwnPlan { own_day: Sketch(plan) }, own_day }))
}

// Both lanes open at sea level, and two ships of this length go up the narrow one in turn.
pub fn alder_and_birch(length: Meters) -> BrowserTab {
  alder = Ship { ..up(1, length: length, beam: 30), name: "Alder" }
  birch = Ship { ..alder, id: 2, name: "Birch" }
  open_plan(plan_of([[alder], [birch]]), Opening { narrow: :sea, wide: :sea })
}

pub fn ship(name: Str) -> Text { css(".ship strong", text: name) }

// The dashed box at the end of a lane.
pub fn last_spot(lane: Lane) -> Text { css("#lane-{lane.name} .last-spot") }

// `place` is in the page's own words, such as "last in the narrow lane".
pub fn put(tab: BrowserTab, name: Str, place: Str) {
  tab.click(ship(name))
  tab.click("Put {name} {place}")
}

pub fn arrivals(tab: BrowserTab) -> List<Text> { tab.texts(css("#arrivals strong")) }

pub fn ships_in(tab: BrowserTab, lane: Str) -> List<Text> {
  tab.texts(css("#lane-{lane} .ship strong"))
}

// Each lane's passages, such as "Wren + Juniper".
pub fn lineup(tab: BrowserTab) -> List<List<Text>> {
  Lane.all.map(lane => {
    rows = "#lane-{lane.name} .sortable-row"
    List.filled_by(tab.count(css(rows)), at => {
      tab.texts(css("{rows}:nth-of-type({at + 1}) .ship strong")).join(" + ")
    })
  })
}

// Each lockage's time and kind, and the water that it spends.
pub fn lockages_in(tab: BrowserTab, lane: Str) -> Text {
  tab.texts(css("#lane-{lane} .lockage > :not(svg, .room)")).join(" ")
}

pub fn totals(tab: BrowserTab) -> List<Text> { tab.texts(css("#water p, #waiting p, #verdict")) }

pub fn cost_shown(tab: BrowserTab) -> Cost {
  both = tab.texts(css("#water b, #waiting b")).filter_map(it => it.replace(",", "").to_int())
  Cost { water: both[0], waiting: both[1] }
}

// All that the arrivals, the lanes and the totals say, to compare with what they said before.
pub fn board(tab: BrowserTab) -> List<Text> { tab.texts(css("#arrivals, .lane, #totals")) }

pub fn left_in_chambers(tab: BrowserTab) -> List<Text> { tab.texts(css("#totals .standing")) }

// Plans the rest of the first day as well as it can be, from `two_going_up`.
pub fn finish_first_day(tab: BrowserTab) {
  put(tab, "Calypso", "before Osprey in the narrow lane")
  put(tab, "Atlas", "last in the wide lane")
  put(tab, "Wren", "last in the narrow lane")
  put(tab, "Juniper", "with Wren in the narrow lane")
}

// Plans a lane from words such as "Marigold, Wren + Juniper".
pub fn plan_lane(tab: BrowserTab, lane: Str, passages: Str) {
  for passage in passages.split_text(", ") {
    names = passage.split_text(" + ").list()
    for at, name in names {
      partners = if at < 2 { names[0] } else { "{names[0]} and {names[1]}" }
      put(tab, name, "{if at == 0 { "last" } else { "with {partners}" }} in the {lane} lane")
    }
  }
}

pub fn open_season(season: Season) -> BrowserTab {
  tab = open_blank_tab()
  tab.store(:local, "season", json.encode(SavedSeason(season)))
  tab.visit("/")
  go_to(tab, "The season")
  tab
}

// Opens a practice day, or the season where it was left.
pub fn go_to(tab: BrowserTab, title: Str) {
  tab.click(css("[aria-label=Days] [role=tab]", text: title))
}

// The days are numbered from 1, as they are on the page.
pub fn go_to_day(tab: BrowserTab, number: Int) {
  tab.click(css(".season-days [role=tab]:nth-of-type({number})"))
}

pub fn whereabouts(tab: BrowserTab) -> Text { tab.texts(css(".briefing .whereabouts")).join("") }

// The levels at which the narrow and the wide lane open, such as "sea, lake".
pub fn opening_levels(tab: BrowserTab) -> Text {
  tab.texts(css(".lane .column-head p"))
    .filter_map(it => it.cut_text("opens at ").1?.strip_suffix(" level"))
    .join(", ")
}

pub fn hold_over(tab: BrowserTab, name: Str) {
  tab.click(ship(name))
  tab.click("Hold over")
}

// The ships that are marked "Held over".
pub fn marked_ships(tab: BrowserTab) -> List<Text> {
  tab.texts(css(".ship:has(.held-mark) strong"))
}

// Ships and limits has to be open. The ship's other details are whatever the form holds.
pub fn add_ship(tab: BrowserTab, name: Str) {
  tab.type("Name", name)
  tab.click("Add ship")
}

// The buttons of the plans that the search has found, such as "Use plan 2: 640 ML, 25 min".
pub fn offers(tab: BrowserTab) -> List<Text> { tab.texts(css("#best-plans .choices button")) }

pub fn show_best_plans(tab: BrowserTab) {
  tab.click("Show the best plans")
  expect becomes_true(60s, () => not offers(tab).is_empty())
}

pub fn use_plan(tab: BrowserTab, number: Int) { tab.click(offers(tab)[number - 1]) }
