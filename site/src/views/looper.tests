import test_tabs { css, open_tab }
import ./gestures { looped, looper, open_piece, played }
import ./hands { Hand }

with test_tabs

test "a loop is dragged out either way, even across a jump" {
  tab = open_tab("/")
  Hand.mouse.drag(tab, looper, played(17, 1), played(4, 3)).lift()
  expect looped(tab) == "Loop bar 17 (pass 1) to bar 4 (pass 3)"
  (frame, last) = (tab.bounding_box(css(".loop")), tab.bounding_box(played(4, 3)))
  expect (frame.x - tab.bounding_box(played(17, 1)).x).abs() < 1.0
  expect (frame.x + frame.width - last.x - last.width).abs() < 1.0
  expect tab.texts(css(".looped .bar-number")) == ["3", "4", "17", "18"]

  Hand.mouse.drag(tab, looper, played(3, 2), played(8, 1)).lift()
  expect looped(tab) == "Loop bar 8 (pass 1) to bar 3 (pass 2)"
}

test "one edge of a loop can be moved, as far as the end of the piece" {
  tab = open_tab("/")
  tab.click("Loop C, pass 1")
  (lane, frame) = (tab.bounding_box(looper), tab.bounding_box(css(".loop")))
  hold = Hand.mouse.hold(tab, looper, (frame.x + frame.width - lane.x, 20.0))
  hold.move_to((lane.width + 15.0, 20.0))
  hold.lift()
  expect looped(tab) == "Loop bar 15 (pass 1) to bar 24 (pass 1)"
}

test "a click moves the playhead, and ends the loop" {
  tab = open_tab("/")
  tab.click("Loop C, pass 1")
  tab.click(played(12, 2))
  expect looped(tab) == "" and tab.texts(css(".readout")) == ["Bar 12, pass 2 2+2+3/8 = 120"]
}

test "a drag that's interrupted leaves the loop as it was" {
  tab = open_tab("/")
  tab.click("Loop C, pass 1")
  frame = tab.bounding_box(css(".loop"))
  hold = Hand.mouse.drag(tab, looper, played(1, 1), played(4, 1))
  tab.press("escape")
  hold.lift()
  Hand.finger.hold(tab, looper, (20.0, 20.0)).move_to((200.0, 20.0))
  tab.cancel_touch()
  expect looped(tab) == "Loop bar 15 (pass 1) to bar 18 (pass 1)"
  expect tab.bounding_box(css(".loop")) == frame
}

test "a loop across a jump can be made with the keys alone" {
  tab = open_tab("/")
  tab.focus("Loop Intro, pass 1")
  tab.press("shift+tab")
  for _ in 0..24 { tab.press("right") }
  for _ in 0..4 { tab.press("shift+right") }
  expect looped(tab) == "Loop bar 17 (pass 1) to bar 4 (pass 3)"
}

const bars_in_order = ["bar 1 (pass 1)", "bar 2 (pass 1)", "bar 1 (pass 2)", "bar 2 (pass 2)"]

test "the keys reach every loop that a drag can" {
  first = each(0..4)
  last = each(first..4)
  tab = open_piece("-, DC")
  tab.focus(looper)
  tab.press("end")
  for _ in first..3 { tab.press("left") }

  // This goes past the end of the piece, and then comes back.
  for _ in 0..5 { tab.press("shift+right") }
  for _ in last..3 { tab.press("shift+left") }
  to = if first == last { "" } else { " to {bars_in_order[last]}" }
  expect looped(tab) == "Loop {bars_in_order[first]}{to}"
}

test "the keys move the playhead as a click does, and stop at either end" {
  tab = open_piece("-, DC")
  tab.focus(looper)
  for (keys, expected) in [
    ("left", "Bar 1, pass 1"),
    ("right right", "Bar 1, pass 2"),
    ("shift+right shift+left", "Bar 1, pass 2"),
    ("shift+end right right", "Bar 2, pass 2"),
    ("home", "Bar 1, pass 1"),
  ] {
    for key in keys.words() { tab.press(key) }
    expect looped(tab) == "" and tab.texts(css(".readout b")) == [expected]
  }
}
