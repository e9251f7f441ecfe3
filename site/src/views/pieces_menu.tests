import test_tabs { css, open_tab, role }
import ./gestures { enter, looped, open_piece, open_saved, order, pick, select }

with test_tabs

test "each piece keeps its own bars, and opens at its start" {
  tab = open_tab("/")
  select(tab, 12)
  tab.click("Loop B, pass 1")
  tab.click("Clear the loop")
  pick(tab, "New piece")
  expect tab.is_visible("16 bars, 0:32.0")
    and tab.is_visible("Bar 1")
    and tab.is_visible("Bar 1, pass 1")
  enter(tab, "Title", "Blues")
  pick(tab, "Minuet and Trio")

  // That's 48 bars of three beats at 132, and 16 at 112, where a fermata twice adds two beats.
  expect tab.is_visible("64 bars, 1:33.3")
  tab.reload()
  tab.click("Pieces")
  expect tab.texts(role(:menuitemradio)) == ["Night Ferry", "Minuet and Trio", "Blues"]
  expect tab.value("Title") == "Minuet and Trio"
}

test "deleting the only piece leaves a blank one, and can be undone" {
  tab = open_piece("-, :|")
  pick(tab, "Delete this piece")
  tab.click("Delete")
  expect tab.value("Title") == "" and tab.is_visible("16 bars")
  tab.click("Undo")
  expect order(tab) == "1 2 1 2"
}

test "a piece that another tab has turned to isn't deleted by mistake" {
  (one, other) = (open_tab("/"), open_tab("/"))
  pick(one, "Delete this piece")
  pick(other, "Minuet and Trio")
  one.click("Delete")
  expect other.value("Title") == "Minuet and Trio"
}

test "a piece goes to another device as a file" {
  tab = open_piece("[A] 3+2/8 half=40 |: to=22, ~ 1. :|, 2. eighth=90 fine, back-to-A al-fine")
  pick(tab, "Save as a file")
  file = tab.downloads()[0]
  other = open_tab("/", browser: "drummer")
  other.add_file(file.name, "application/json", file.body)
  other.type(css("input[type=file]"), "Test piece.json")
  expect other.texts(css(".written, .played")) == tab.texts(css(".written, .played"))
}

// This is from before a rit. had a goal, less the fields that were empty.
const old_night_ferry = [
  `{"title":"Old Ferry","bars":[`,
  `{"mark":"Intro","meter":{"beats":[1,1,1,1],"note":4},"tempo":{"bpm":120,"unit":"quarter"}},{},`,
  `{"mark":"A","opens_repeat":true,"has_segno":true},{},{},{},{"ending":[1]},`,
  `{"closes_repeat":2,"ending":[1]},{"ending":[2]},{"ending":[2],"has_to_coda":true},`,
  `{"mark":"B","meter":{"beats":[2,2,3],"note":8},"opens_repeat":true},{},{},`,
  `{"meter":{"beats":[1,1,1],"note":4},"closes_repeat":2},`,
  `{"mark":"C","meter":{"beats":[3,3],"note":8},"tempo":{"bpm":60,"unit":"dotted_quarter"}},{},{},`,
  `{"jump":{"target":"segno","goal":"coda"}},`,
  `{"mark":"D","meter":{"beats":[1,1,1,1],"note":4},"tempo":{"bpm":120,"unit":"quarter"},`,
  `"opens_repeat":true,"has_coda":true},{"closes_repeat":3},{},{},`,
  `{"starts_glide":true},{"tempo":{"bpm":80,"unit":"quarter"}}]}`,
].join("")

// This is from after that, but before pickups and fermatas.
const later_night_ferry = old_night_ferry
  .replace(`{"title"`, `{"stet_version":2,"title"`)
  .replace(`"starts_glide":true`, `"glide":{"starts":80}`)

test "an old piece opens with its rit. and its chart, from storage or from a file" {
  saved = each(old_night_ferry, later_night_ferry)
  is_stored = each(true, false)
  tab = if is_stored { open_saved([saved]) } else { open_tab("/") }
  if not is_stored {
    tab.add_file("old.json", "application/json", saved)
    tab.type(css("input[type=file]"), "old.json")
  }

  // It's saved again in today's form, which mustn't be taken for the old one.
  expect tab.value("Title") == "Old Ferry"
  enter(tab, "Title", "Night Ferry")
  tab.reload()
  expect tab.texts(css("#bar-22, #bar-23, #bar-24")) == ["22", "rit. to 80 23", "= 80 24"]
  expect tab.texts(css(".bar-number")) == List.filled_by(24, at => "{at + 1}")
  fresh = open_tab("/", browser: "drummer")
  tab.click("Chart")
  fresh.click("Chart")
  expect tab.texts(css(".chart")) == fresh.texts(css(".chart"))
  expect tab.is_visible("Ends at 1:22.8, after 42 bars.")
}

test "a file that isn't a piece is turned away" {
  tab = open_tab("/")
  bars =
    each("", "7", `{"tempo": {"bpm": 0}}`, `{"meter": {"beats": [], "note": 4}}`, `{"ending": [0]}`)
  tab.add_file("odd.json", "application/json", `{"title": "Odd", "bars": [` + bars + "]}")
  tab.type(css("input[type=file]"), "odd.json")
  expect tab.has_text(css(".toast"), "odd.json isn't a piece")
    and tab.value("Title") == "Night Ferry"
}

test "a file opens only if its glides are whole" {
  tab = open_tab("/")
  (bars, title) = each(
    (`{"glide": {"starts": 60}}, {"glide": "continues"}`, "Odd"),
    (`{"glide": "continues"}`, "Night Ferry"),
    (`{"glide": {"starts": 60}}, {}, {"glide": "continues"}`, "Night Ferry"),
    (`{"glide": {"starts": 60}}, {"glide": "continues", "tempo": {"bpm": 90}}`, "Night Ferry"),
    (`{"glide": {"starts": 0}}`, "Night Ferry"),
  )
  file = `{"stet_version": 2, "title": "Odd", "bars": [` + bars + "]}"
  tab.add_file("odd.json", "application/json", file)
  tab.type(css("input[type=file]"), "odd.json")
  expect tab.value("Title") == title
}

test "a file opens only if its short bars and fermatas fit their meters" {
  tab = open_tab("/")
  (bars, title) = each(
    (`{"short": {"pickup": 4}, "fermata": {"beat": 3, "adds": 8}}, {"short": {"cut": 15}}`, "Odd"),
    (`{"short": {"pickup": 16}}`, "Night Ferry"),
    (`{"short": {"cut": 0}}`, "Night Ferry"),
    (`{"meter": {"beats": [3, 3], "note": 8}}, {"short": {"cut": 12}}`, "Night Ferry"),
    (`{"short": {"cut": 12}, "fermata": {"beat": 3, "adds": 1}}`, "Night Ferry"),
    (`{"fermata": {"beat": 4, "adds": 1}}`, "Night Ferry"),
    (`{"fermata": {"beat": 0, "adds": 0}}`, "Night Ferry"),
    (`{"fermata": {"beat": 0, "adds": 9}}`, "Night Ferry"),
  )
  file = `{"stet_version": 2, "title": "Odd", "bars": [` + bars + "]}"
  tab.add_file("odd.json", "application/json", file)
  tab.type(css("input[type=file]"), "odd.json")
  expect tab.value("Title") == title
}

test "a file opens only if its typed numbers are in range, and no two bars share a number" {
  tab = open_tab("/")
  (bars, title) = each(
    (`{"number": 999}, {}, {"number": 1}`, "Odd"),
    (`{"number": 0}`, "Night Ferry"),
    (`{"number": 1000}`, "Night Ferry"),
    (`{"number": 2.5}`, "Night Ferry"),
    (`{}, {}, {"number": 2}`, "Night Ferry"),
    (`{"number": 9}, {"number": 8}, {}`, "Night Ferry"),
  )
  file = `{"stet_version": 2, "title": "Odd", "bars": [` + bars + "]}"
  tab.add_file("odd.json", "application/json", file)
  tab.type(css("input[type=file]"), "odd.json")
  expect tab.value("Title") == title
}

test "the piece or its loop can be saved as audio" {
  tab = open_piece("1/4 quarter=300, [A]")
  pick(tab, "Save the click as audio")
  tab.click("Loop A, pass 1")
  enter(tab, "Start %", "100")
  pick(tab, "Save the loop as audio")

  // A beat is 8,820 bytes, and each file has one beat of count-in.
  expect tab.downloads().map(file => (file.body.size - 44) / 8820) == [3, 2]
  expect tab.downloads()[0].name == "Test piece.wav"
}
