import random
import test_tabs { css }
import ../rules/shorthand { plain_bars }
import ./gestures { enter, looped, open_piece, order, select }

with test_tabs

test "bars are added beside the selection, and are then selected" {
  tab = open_piece("[A] 3/4, [B]")
  tab.click("Add bars")
  tab.click("4 bars after")
  expect tab.is_visible("Bars 2–5") and tab.texts(css(".cue")) == ["A 0:00.0", "B 0:07.5"]
  select(tab, 1)
  tab.click("Add bars")
  tab.click("1 bar before")
  expect tab.texts(css(".cue")) == ["A 0:01.5", "B 0:09.0"]
}

test "undoing a copy moves the selection off the bars that have gone" {
  tab = open_piece("-, |: :|")
  select(tab, 2)
  tab.click("Duplicate bars")
  expect order(tab) == "1 2 2 3 3" and tab.is_visible("Bar 3")
  tab.click("Undo")
  expect order(tab) == "1 2 2" and tab.is_visible("Bar 2")
}

test "the last bar can't be deleted" {
  tab = open_piece("3/4 quarter=60, -")
  tab.click("Delete bars")
  expect tab.is_visible("1 bar, 0:03.0") and tab.is_disabled("Delete bars")
}

test "a deleted bar takes its repeat sign with it, without a word" {
  tab = open_piece("-, -, |:, -, -, :|")
  select(tab, 3)
  tab.click("Delete bars")
  expect order(tab) == "1 2 3 4 5 1 2 3 4 5" and tab.count(css(".toast, .doubts button")) == 0
}

test "a piece can't grow past 500 bars" {
  tab = open_piece(plain_bars(499))
  tab.click("Duplicate bars")
  expect tab.is_visible("500 bars") and tab.is_disabled("Duplicate bars")
}

test "a loop that was dropped doesn't come back on other bars" {
  tab = open_piece("-, [A], [B]")
  tab.click("Loop A, pass 1")
  tab.click("Delete bars")
  select(tab, 2)
  tab.click("Duplicate bars")
  expect looped(tab) == ""
}

const steps = ["Delete bars", "Duplicate bars", "Rit. or accel. goal", "Ends here", "Undo", "Redo"]

test "after any edits, a loop is on the bar that was chosen, or else it's gone" {
  set_time_limit(180s)
  var rng = random.new(u64(each(0..30)))
  tab = open_piece("-, -, [A], -, -")
  tab.click("Loop A, pass 1")
  for _ in 0..8 {
    step = steps[rng.below(steps.size)]
    select(tab, 1 + rng.below(tab.count(css(".bar"))))
    if step == "Rit. or accel. goal" {
      enter(tab, step, if tab.value(step) == "" { "60" } else { "" })
    } else if tab.is_enabled(step) {
      tab.click(step)
    }

    expect looped(tab) == "" or tab.texts(css(".looped .mark")) == ["A"]
  }
}

test "bars aren't added, copied or deleted if two would then share a number" {
  (written, button, shared) = each(
    ("#57, -, #59", "Add bars", 59),
    ("#57, -, #59", "Duplicate bars", 59),
    ("#57, -, #1", "Delete bars", 1),
  )
  tab = open_piece(written)
  before = order(tab)
  tab.click(button)
  if button == "Add bars" { tab.click("4 bars after") }
  expect tab.has_text(css(".toast"), "That would give two bars the number {shared}.")
  expect order(tab) == before and tab.is_disabled("Undo")
  expect tab.texts(css("#inspector-title")) == ["Bar 57"]
}
