import test_tabs { BrowserTab, css, open_tab }
import ../rules/shorthand { plain_bars }
import ./gestures { chart, enter, looped, open_piece, order, pick, select }

with test_tabs

const field = "Bar number"
const eight_bars = "[A], -, -, -, [B], -, -, -"
const with_a_skip = "#57 [A], -, -, -, #101 [B], -, -, -"

fn written(tab: BrowserTab) -> Text { tab.texts(css(".bar-number")).join(" ") }

// In a piece with no repeat or pickup, all three rows of numbers read alike.
fn expect_numbers(tab: BrowserTab, numbers: Str) {
  expect written(tab) == numbers and order(tab) == numbers
  expect tab.texts(css(".ruler span")).join(" ") == numbers
}

fn chart_with_b_in(number: Int) -> List<Text> {
  [
    "A 0:00.0 57 1 4/4 = 120 4 bars",
    "B 0:08.0 {number} 1 4/4 = 120 4 bars",
    "Ends at 0:16.0, after 8 bars.",
  ]
}

test "the bars count on from a typed number, but totals and lengths still count bars" {
  tab = open_piece(eight_bars)
  enter(tab, field, "57")
  expect_numbers(tab, "57 58 59 60 61 62 63 64")
  expect chart(tab) == chart_with_b_in(61)
  expect tab.is_visible("8 bars") and tab.is_visible("8 bars, 0:16.0")
  expect tab.texts(css("#inspector-title, .readout b")) == ["Bar 57", "Bar 57, pass 1"]
  select(tab, 3)
  expect tab.value(field) == "" and tab.attribute(field, "placeholder") == "59"
}

test "a second number makes a skip, and typing and clearing can be undone" {
  tab = open_piece(eight_bars)
  enter(tab, field, "57")
  select(tab, 5)
  enter(tab, field, "101")
  expect_numbers(tab, "57 58 59 60 101 102 103 104")
  expect chart(tab) == chart_with_b_in(101) and tab.texts(css(".typed")) == ["57", "101"]
  select(tab, 1)
  enter(tab, field, "")
  expect_numbers(tab, "1 2 3 4 101 102 103 104")
  expect tab.texts(css(".typed")) == ["101"]
  tab.click("Undo")
  expect_numbers(tab, "57 58 59 60 101 102 103 104")
  expect tab.value(field) == "57"
  tab.click("Undo")
  expect_numbers(tab, "57 58 59 60 61 62 63 64")
}

test "a number stays with its bar when one is added before it" {
  tab = open_piece(with_a_skip)
  select(tab, 2)
  tab.click("Add bars")
  tab.click("1 bar after")
  expect_numbers(tab, "57 58 59 60 61 101 102 103 104")
  expect tab.texts(css(".cue")) == ["A 0:00.0", "B 0:10.0"]
}

test "it goes when its own bar is deleted" {
  tab = open_piece(with_a_skip)
  select(tab, 5)
  tab.click("Delete bars")
  expect_numbers(tab, "57 58 59 60 61 62 63")
}

test "an endless jump is blamed by its bar's number" {
  tab = open_piece(with_a_skip)
  select(tab, 8)
  tab.type("Jump", "D.C.")
  tab.type("Play until", "fine")
  expect tab.is_visible("The jump in bar 104 would repeat forever")
  expect tab.has_text(css(".refused"), "goes back to bar 57") and tab.is_visible("Show bar 104")
  expect tab.texts(css(".culprit .bar-number")) == ["104"]
}

test "a pickup is named for a typed number, and a loop outlasts a change to it" {
  tab = open_piece("pickup:1/4, |:, :|")
  expect not tab.is_visible(field)
  select(tab, 2)
  expect tab.is_visible(field)
  enter(tab, field, "33")
  expect written(tab) == "pickup to 33 33 34" and order(tab) == "to 33 33 34 33 34"
  tab.focus(css(".looper"))
  for key in ["right", "right", "right", "shift+right", "shift+right"] { tab.press(key) }
  expect looped(tab) == "Loop bar 33 (pass 2) to bar 34 (pass 2)"
  enter(tab, field, "41")
  expect looped(tab) == "Loop bar 41 (pass 2) to bar 42 (pass 2)"
}

test "anything but a whole number from 1 to 999 is refused, and leaves nothing to undo" {
  tab = open_piece(eight_bars)
  enter(tab, field, each("0", "1000", "2.5", "x"))
  expect tab.has_text(css(".toast"), "Bar number takes a whole number from 1 to 999.")
  expect tab.value(field) == "" and tab.is_disabled("Undo")
  expect_numbers(tab, "1 2 3 4 5 6 7 8")
}

test "nothing that's typed or cleared gives two bars one number" {
  (piece, name, typed, shared) = each(
    (plain_bars(3), field, "1", 1),
    ("#9, -, -", field, "8", 9),
    ("-, -, #9", field, "9", 9),
    ("-, #57, #2", field, "", 2),
    ("-, pickup:1/4, #2", "Pickup length", "", 2),
  )
  tab = open_piece(piece)
  select(tab, 2)
  before = (written(tab), tab.value(name))
  enter(tab, name, typed)
  expect tab.has_text(css(".toast"), "That would give two bars the number {shared}.")
  expect (written(tab), tab.value(name)) == before and tab.is_disabled("Undo")
}

test "a number is set aside while its bar is an unnumbered pickup" {
  tab = open_piece("#57, -")
  enter(tab, "Pickup length", "1/4")
  expect written(tab) == "pickup to 1 1" and tab.count(css(".typed")) == 0
  expect tab.has_text(css(".inspector"), "57 is set aside") and not tab.is_visible(field)
  is_removed = each(false, true)
  if is_removed { tab.click("Remove the number") }
  tab.click("Make the bar whole")
  expect_numbers(tab, if is_removed { "1 2" } else { "57 58" })
}

test "the numbers are kept through a reload, and in a file" {
  tab = open_piece(eight_bars)
  enter(tab, field, "57")
  select(tab, 5)
  enter(tab, field, "101")
  tab.reload()
  pick(tab, "Save as a file")
  file = tab.downloads()[0]
  other = open_tab("/", browser: "drummer")
  other.add_file(file.name, "application/json", file.body)
  other.type(css("input[type=file]"), "Test piece.json")
  for opened in [tab, other] {
    expect_numbers(opened, "57 58 59 60 101 102 103 104")
    expect chart(opened) == chart_with_b_in(101) and opened.texts(css(".typed")) == ["57", "101"]
  }
}

test "the minuet is numbered as it was" {
  tab = open_tab("/")
  pick(tab, "Minuet and Trio")
  names = tab.texts(css(".bar-number"))
  expect names[0] == "pickup to 1" and tab.is_visible("64 bars, 1:33.3")
  expect names.filter(name => not name.starts_with("pickup"))
    == List.filled_by(24, at => "{at + 1}")
}

test "numbering doesn't stop a dropped loop from coming back" {
  tab = open_piece("-, [A], [B]")
  tab.click("Loop A, pass 1")
  tab.click("Ends here")
  expect looped(tab) == ""
  enter(tab, field, "57")
  tab.click("Ends here")
  expect looped(tab) == "Loop bar 58 (pass 1)"
}
