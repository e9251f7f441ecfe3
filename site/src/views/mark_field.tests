import test_tabs { css }
import ../rules/shorthand { plain_bars }
import ./gestures { enter, open_piece, order, select }

with test_tabs

test "a mark that's left half typed goes on the bar that it was typed for" {
  tab = open_piece(plain_bars(3))
  select(tab, 2)
  tab.type("Rehearsal mark", "Verse")
  select(tab, 3)
  expect tab.texts(css(".cue")) == ["Verse 0:02.0"] and tab.value("Rehearsal mark") == ""
}

test "on a phone, a tap on the next bar keeps the mark that was just typed" {
  tab = open_piece(plain_bars(3))
  tab.tap(css("#bar-2"))
  tab.type("Rehearsal mark", "Verse")
  tab.tap(css("#bar-3"))
  expect tab.texts(css(".cue")) == ["Verse 0:02.0"] and tab.is_visible("Bar 3")
}

test "relettering the marks from the top doesn't send a jump to another bar" {
  tab = open_piece("[A], [B], back-to-A")
  enter(tab, "Rehearsal mark", "B")
  expect tab.has_text(css(".toast"), "The jump in bar 3 would go to the wrong “B”.")
  expect tab.value("Rehearsal mark") == "A"
  select(tab, 2)
  enter(tab, "Rehearsal mark", "C")
  select(tab, 1)
  enter(tab, "Rehearsal mark", "B")
  expect order(tab) == "1 2 3 1 2 3" and tab.is_visible("Back to B")
}

test "a new mark of the same name takes a jump, without a word" {
  tab = open_piece("[A], {plain_bars(4)}, back-to-A")
  expect order(tab) == "1 2 3 4 5 6 1 2 3 4 5 6"
  select(tab, 4)
  enter(tab, "Rehearsal mark", "A")
  expect order(tab) == "1 2 3 4 5 6 4 5 6" and tab.count(css(".toast, .doubts button")) == 0
}
