import test_tabs { css, open_tab, role }
import ./gestures { enter, looped, open_piece, order, pick, select }

with test_tabs

test "each piece keeps its own bars, and opens at its start" {
  tab = open_tab("/")
  select(tab, 12)
  tab.click("Loop B, pass 1")
  tab.click("Clear the loop")
  pick(tab, "New piece")
  expect tab.is_visible("16 bars, 0:32.0")
    and tab.is_visible("Bar 1")
    and tab.is_visible("Bar 1, pass 1")
  enter(tab, "Title", "Blues")
  pick(tab, "Minuet and Trio")

  // That's 48 bars of three beats at 132, and 16 at 112.
  expect tab.is_visible("64 bars, 1:31.2")
  tab.reload()
  tab.click("Pieces")
  expect tab.texts(role(:menuitemradio)) == ["Night Ferry", "Minuet and Trio", "Blues"]
  expect tab.value("Title") == "Minuet and Trio"
}

test "deleting the only piece leaves a blank one, and can be undone" {
  tab = open_piece("-, :|")
  pick(tab, "Delete this piece")
  tab.click("Delete")
  expect tab.value("Title") == "" and tab.is_visible("16 bars")
  tab.click("Undo")
  expect order(tab) == "1 2 1 2"
}

test "a piece that another tab has turned to isn't deleted by mistake" {
  (one, other) = (open_tab("/"), open_tab("/"))
  pick(one, "Delete this piece")
  pick(other, "Minuet and Trio")
  one.click("Delete")
  expect other.value("Title") == "Minuet and Trio"
}

test "a piece goes to another device as a file" {
  tab = open_piece("[A] 3+2/8 half=40 |: glide, 1. :|, 2. eighth=90 fine, back-to-A al-fine")
  pick(tab, "Save as a file")
  file = tab.downloads()[0]
  other = open_tab("/", browser: "drummer")
  other.add_file(file.name, "application/json", file.body)
  other.type(css("input[type=file]"), "Test piece.json")
  expect other.texts(css(".written, .played")) == tab.texts(css(".written, .played"))
}

test "a file that isn't a piece is turned away" {
  tab = open_tab("/")
  bars =
    each("", "7", `{"tempo": {"bpm": 0}}`, `{"meter": {"beats": [], "note": 4}}`, `{"ending": [0]}`)
  tab.add_file("odd.json", "application/json", `{"title": "Odd", "bars": [` + bars + "]}")
  tab.type(css("input[type=file]"), "odd.json")
  expect tab.has_text(css(".toast"), "odd.json isn't a piece")
    and tab.value("Title") == "Night Ferry"
}

test "the piece or its loop can be saved as audio" {
  tab = open_piece("1/4 quarter=300, [A]")
  pick(tab, "Save the click as audio")
  tab.click("Loop A, pass 1")
  enter(tab, "Start %", "100")
  pick(tab, "Save the loop as audio")

  // A beat is 8,820 bytes, and each file has one beat of count-in.
  expect tab.downloads().map(file => (file.body.size - 44) / 8820) == [3, 2]
  expect tab.downloads()[0].name == "Test piece.wav"
}
