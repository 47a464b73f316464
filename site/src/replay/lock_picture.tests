import test_tabs { BrowserTab, css }
import ../steps { put, two_going_up }

with test_tabs

fn show(tab: BrowserTab, minute: Int) -> List<Text> {
  tab.type("Time of day", "{minute}")
  tab.texts(css("figcaption span"))
}

fn drawn(tab: BrowserTab, part: Str, name: Str) -> Text? {
  tab.attribute(css("#picture-narrow {part}"), name)
}

test "the picture follows a ship up, and then the empty drain" {
  tab = two_going_up()
  expect show(tab, 365) == ["Marigold sailing in", "Standing at lake level"]
  expect drawn(tab, ".sea-gate", "width") == "30" and drawn(tab, ".lake-gate", "width") == "8"
  expect drawn(tab, ".convoy", "transform") == "translate(-265 148)"
  expect drawn(tab, ".inside", "d") == "M-150 148H150V166H-150z"

  expect show(tab, 378)[0] == "Filling, with Marigold inside"
  expect tab.count(css(".flow.fill")) == 1 and tab.count(css(".flow.drain, .plume")) == 0

  expect show(tab, 390)[0] == "Marigold sailing out"
  expect drawn(tab, ".sea-gate", "width") == "8" and drawn(tab, ".lake-gate", "width") == "30"
  expect drawn(tab, ".convoy", "transform") == "translate(25 108)"
  expect drawn(tab, ".inside", "d") == "M-150 108H150V166H-150z"

  expect show(tab, 402)[0] == "Draining, with no ship inside"
  expect tab.count(css(".flow.fill, .convoy")) == 0 and tab.count(css(".flow.drain, .plume")) == 2
}

test "a ship going down comes in from the right, at lake level" {
  tab = two_going_up()
  put(tab, "Calypso", "before Osprey in the narrow lane")
  expect show(tab, 400)[0] == "Calypso sailing in"
  expect tab.attribute(css(`.convoy[opacity="1"]`), "transform") == "translate(170 108)"
}

test "a ship lies at anchor from when it arrives until it enters" {
  tab = two_going_up()
  for (minute, waiting) in [(389, 0), (390, 1), (409, 2), (410, 1)] {
    _ = show(tab, minute)
    expect tab.count(css(".anchored")) == waiting
  }
}
