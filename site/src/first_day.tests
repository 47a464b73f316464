// Follows "Passing a first day" in README.md, so change the two together.
import test_tabs { BrowserTab, css }
import ./board/pointer { carry, middle_of, press, release }
import ./rules/schedule { Cost }
import ./steps { cost_shown, last_spot, lineup, ship, totals, two_going_up, whereabouts }

with test_tabs

// Returns what the place said before the ship was put there.
fn move(tab: BrowserTab, name: Str, to: Str, by_drag: Bool) -> List<Text> {
  if by_drag {
    carry(tab, ship(name), to)
  } else {
    tab.click(ship(name))
    press(tab, :mouse, middle_of(tab, to))
  }

  said = tab.texts(css(if by_drag { ".aimed" } else { ".spot:hover" }))
  release(tab, :mouse)
  said
}

test "the README's example shows each figure that it gives, and passes the day" {
  set_time_limit(120s)
  by_drag = each(true, false)
  tab = two_going_up()
  tab.resize(1280, 1300)
  expect whereabouts(tab) == "Practice day: Last rains"
  expect lineup(tab) == [["Marigold", "Osprey"], []] and tab.is_visible("Empty drain")
  expect totals(tab) == ["120 of 500 ML", "20 of 90 min", "4 ships still to plan."]

  under_marigold = css("#lane-narrow .turn:has(#ship-1) .gap")
  expect move(tab, "Calypso", under_marigold, by_drag) == ["New passage: +0 ML, +25 min"]
  expect cost_shown(tab) == Cost { water: 120, waiting: 45 } and not tab.is_visible("Empty drain")
  _ = move(tab, "Atlas", last_spot(:wide), by_drag)
  expect cost_shown(tab) == Cost { water: 320, waiting: 45 }
  _ = move(tab, "Wren", last_spot(:narrow), by_drag)
  expect cost_shown(tab) == Cost { water: 440, waiting: 65 }
  _ = move(tab, "Juniper", last_spot(:narrow), by_drag)
  expect totals(tab) == ["560 of 500 ML", "120 of 90 min", "60 ML over the allowance."]
  expect move(tab, "Juniper", ship("Wren"), by_drag) == ["Share: −120 ML, −50 min"]
  expect totals(tab)
    == ["440 of 500 ML", "70 of 90 min", "Every ship is through, within both limits."]

  tab.click("Next day: Small craft")
  expect whereabouts(tab) == "Practice day: Small craft"
}
