import test_tabs { css, open_tab, role }
import ../rules/shorthand { plain_bars }
import ./gestures { enter, looped, open_piece, order, select }

with test_tabs

test "a repeat goes round the selected bars, as many times as it's told" {
  tab = open_piece(plain_bars(4))
  select(tab, 2)
  tab.press("shift+right")
  tab.click("Starts here")
  tab.click("Ends here")
  expect order(tab) == "1 2 3 2 3 4"
  enter(tab, "Times played", "3")
  expect order(tab) == "1 2 3 2 3 2 3 4"
  tab.click("Ends here")
  expect order(tab) == "1 2 3 4"
}

test "endings are put on bars by number" {
  tab = open_piece("|:, :|, -")
  select(tab, 2)
  tab.click("Ending 2")
  tab.click("Ending 1")
  select(tab, 3)
  tab.click("Ending 3")
  expect tab.texts(css(".ending")) == ["1. 2.", "3."] and order(tab) == "1 2 1 2 1 3"
}

test "a D.S. al Coda is built from its four signs" {
  tab = open_piece(plain_bars(5))
  for (bar, sign) in [(2, "Segno"), (3, "To Coda"), (5, "Coda")] {
    select(tab, bar)
    tab.click(role(:button, sign))
  }

  select(tab, 4)
  tab.type("Jump", "D.S.")
  expect order(tab) == "1 2 3 4 2 3 4 5"
  tab.type("Play until", "al Coda")
  expect order(tab) == "1 2 3 4 2 3 5"
  tab.type("Jump", "No jump")
  expect order(tab) == "1 2 3 4 5"
}

test "a jump can go to a rehearsal mark, and follows it when it's renamed" {
  tab = open_piece("-, [A] |: :|, -")
  select(tab, 3)
  tab.type("Jump", "Back to A")
  tab.type("Play until", "al Fine")
  tab.click("Take the repeats again")
  select(tab, 2)
  tab.click("Fine")
  enter(tab, "Rehearsal mark", "Solo")
  expect tab.is_visible("Back to Solo al Fine, with repeats") and order(tab) == "1 2 2 3 2 2"
}

test "a loop is dropped when the order changes, and isn't left on other bars" {
  tab = open_tab("/")
  tab.click("Loop D, pass 3")
  select(tab, 14)
  tab.click("Ends here")
  expect looped(tab) == ""
  tab.click("Undo")
  expect looped(tab) == "Loop bar 19 (pass 3) to bar 24 (pass 1)"
}

test "with several bars selected, each sign goes at the end where it belongs" {
  tab = open_piece(plain_bars(3))
  select(tab, 2)
  tab.press("shift+right")
  for sign in ["Segno", "Coda", "To Coda", "Fine"] { tab.click(role(:button, sign)) }
  tab.type("Jump", "D.C.")
  expect tab.count(css("#bar-2 .sign")) == 2
  expect tab.texts(css("#bar-2, #bar-3")) == ["2", "3 Fine, To Coda, D.C."]
  expect tab.count(css(".inspector [aria-pressed=true]")) == 4
}

test "a repeat that's started on a second ending is played, with no warning" {
  tab = open_piece("|:, 1. :|, 2., -, -")
  select(tab, 3)
  tab.click("Starts here")
  expect tab.texts(css(".doubts button")) == ["The repeat that starts in bar 3 has no end."]
  select(tab, 5)
  tab.click("Ends here")
  expect order(tab) == "1 2 1 3 4 5 3 4 5" and tab.count(css(".doubts button")) == 0
}

test "a repeat that's wholly under a last ending has its own number of times" {
  tab = open_piece("|:, 1. :|, 2. |: :|")
  select(tab, 3)
  enter(tab, "Times played", "3")
  expect order(tab) == "1 2 1 3 3 3" and tab.texts(css("#bar-3")) == ["2. 3 ×3"]
  select(tab, 2)
  expect not tab.is_visible("Times played")
}
