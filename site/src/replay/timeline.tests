import test_tabs { css, wait }
import ../steps { put, two_going_up }

with test_tabs

test "each track follows its chamber's level" {
  tab = two_going_up()
  expect tab.texts(css(".hour")) == ["06:00", "07:00"]
  expect tab.attribute(css("#track-narrow .level"), "d")
    == "M330 20V17H370L385 3H395L410 17H420L435 3H480V20z"
  expect tab.attribute(css("#track-narrow .no-ship"), "d") == "M395 3H395L410 17H410"
  expect tab.attribute(css("#track-wide .level"), "d") == "M330 20V3H480V20z"
}

test "the day plays from its start, pauses, and stops at its end" {
  tab = two_going_up()
  tab.set_frame_rate(5)
  tab.click("Play")
  expect tab.texts(css("#clock")) == ["05:30"]
  wait(3s)
  tab.click("Pause")
  paused_at = tab.texts(css("#clock"))
  wait(3s)
  expect tab.texts(css("#clock")) == paused_at and paused_at != ["05:30"]
  tab.click("Play")
  wait(11s)
  expect tab.texts(css("#clock")) == ["08:00"] and tab.is_visible("Play")
}

test "placing a ship plays its passage" {
  tab = two_going_up()
  tab.set_frame_rate(5)
  put(tab, "Atlas", "last in the wide lane")
  expect tab.is_visible("Pause")
  wait(6s)
  expect tab.texts(css("#clock")) == ["07:40"]
}

test "opening another day stops the playing" {
  tab = two_going_up()
  tab.click("Play")
  tab.click("Giants")
  expect tab.texts(css("#clock")) == ["09:10"] and tab.is_visible("Play")
}

test "a passage plays on a day of one's own too" {
  tab = two_going_up()
  tab.click("Your own day")
  tab.click("Make up a day")
  put(tab, "Aurora", "last in the wide lane")
  expect tab.is_visible("Pause")
}

test "someone who asks for less motion is shown the passage standing still" {
  tab = two_going_up()
  tab.set_reduced_motion(true)
  put(tab, "Atlas", "last in the wide lane")
  expect tab.texts(css("#clock")) == ["07:20"] and tab.is_visible("Play")
}
