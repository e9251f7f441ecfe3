import test_tabs { css }
import ../rules/shorthand { plain_bars }
import ../state/listener { FakeSpeaker }
import ../state/speaker { Speaker }
import ./gestures { looped, looper, open_piece, order, played, select }
import ./hands { Hand }

with test_tabs, Speaker = FakeSpeaker {}

test "Space plays and pauses once for each press, and doesn't press the last button again" {
  tab = open_piece(plain_bars(2))
  tab.click("Ends here")
  tab.key_down("space")
  tab.key_repeat("space")
  tab.key_up("space")
  expect tab.is_visible("Pause") and order(tab) == "1 1 2"
  tab.press_in("Pause", "space")
  expect tab.is_visible("Play")
}

test "fields, checkboxes and menus keep their own keys" {
  tab = open_piece(plain_bars(2))
  tab.type("Rehearsal mark", "old 0")
  tab.press_in("Before every lap", "space")
  expect not tab.is_checked("Before every lap")
  tab.click("Pieces")
  tab.press("d")
  expect tab.is_visible("Play") and order(tab) == "1 2" and looped(tab) == ""
}

test "the keys that the help lists edit and loop the selected bars" {
  tab = open_piece("-, |: :|")
  tab.click("Help")
  expect tab.has_text(css("dialog"), "Loop the selected bars")
  expect tab.has_text(css("dialog"), "Delete and D change bars only while you're in “As written”")
  tab.click("Close")
  select(tab, 2)
  for (key, expected) in [
    ("d", "1 2 2 3 3"), ("delete", "1 2 2"), ("ctrl+z", "1 2 2 3 3"), ("ctrl+shift+z", "1 2 2"),
  ] {
    tab.press(key)
    expect order(tab) == expected
  }

  tab.press("l")
  expect looped(tab) == "Loop bar 2 (pass 1) to bar 2 (pass 2)"
}

test "Delete and D change no bar after a loop is dragged, or a mark or Play is pressed" {
  tab = open_piece("[A], {plain_bars(15)}")
  Hand.mouse.drag(tab, looper, played(11, 1), played(14, 1)).lift()
  if each(none, some("Loop A, pass 1"), some("Play")) is some(control) { tab.click(control) }
  for key in ["delete", "d"] {
    tab.press(key)
    expect tab.count(css(".bar")) == 16 and tab.texts(css("#bar-1 .mark")) == ["A"]
    expect tab.is_disabled("Undo")
  }

  select(tab, 5)
  tab.press("delete")
  expect tab.count(css(".bar")) == 15
  tab.press("d")
  expect tab.count(css(".bar")) == 16
}

const places_for_bars = ["#bar-3", "#written-title", "#inspector-title", ".visit"]

const other_places = [
  "#lane li:nth-child(3)", "#played-title", ".ruler", ".cue", ".play", ".lamps", ".invitation",
  ".count-in label", ".toolbar img",
]

test "Delete and D change bars just when the last press was in As written or the bars' panel" {
  set_time_limit(120s)
  hand = each(Hand.mouse, Hand.finger)
  tab = open_piece("[A], -, -, -")
  tab.set_frame_rate(2)
  tab.press("delete")
  expect tab.is_disabled("Undo")

  // She comes to each place from the other kind.
  for place in other_places[..] + places_for_bars[..] {
    is_for_bars = places_for_bars.has(place)
    tab.click(css(if is_for_bars { "#played-title" } else { "#bar-3" }))
    hand.press(tab, css(place))
    tab.press("d")
    expect (place, tab.count(css(".bar"))) == (place, if is_for_bars { 5 } else { 4 })
    tab.press("delete")
    expect (place, tab.count(css(".bar"))) == (place, 4)
    if looped(tab) != "" { tab.click("Clear the loop") }
  }
}

test "a finger's drag in As played leaves As written, as far as the keys go" {
  tab = open_piece("[A], -, -, -")
  select(tab, 1)
  Hand.finger.drag(tab, looper, played(2, 1), played(3, 1)).lift()
  tab.press("delete")
  expect looped(tab) == "Loop bar 2 (pass 1) to bar 3 (pass 1)" and tab.is_disabled("Undo")
}
