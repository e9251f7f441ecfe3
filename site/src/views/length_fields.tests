import test_tabs { BrowserTab, css }
import ./gestures { enter, open_piece, select }

with test_tabs

const tune = "pickup:1/4, [A], -, -, cut:3/4"

fn summary(tab: BrowserTab) -> Text {
  tab.texts(css(".played header p:not(.hint), .cue")).join("; ")
}

test "a pickup and a cut bar are written, changed, removed and undone" {
  tab = open_piece("-, [A], -, -, -")
  enter(tab, "Pickup length", "1/4")
  select(tab, 5)
  enter(tab, "Cut length", "3/4")
  expect summary(tab) == "4 bars, 0:08.0; A 0:00.5"
  select(tab, 1)
  enter(tab, "Pickup length", "6/16")
  expect tab.value("Pickup length") == "3/8" and summary(tab) == "4 bars, 0:08.3; A 0:00.8"
  enter(tab, "Cut length", " ")
  expect tab.value("Pickup length") == "3/8"
  enter(tab, "Cut length", "1/2")
  expect tab.value("Pickup length") == "" and summary(tab) == "5 bars, 0:08.5; A 0:01.0"
  if each(true, false) { tab.click("Make the bar whole") } else { enter(tab, "Cut length", "") }
  expect summary(tab) == "5 bars, 0:09.5; A 0:02.0"
  tab.click("Undo")
  expect tab.value("Cut length") == "2/4"
}

test "so is a fermata" {
  tab = open_piece("-, -, [B]")
  select(tab, 2)
  enter(tab, "Fermata's beat", "1")
  expect summary(tab) == "3 bars, 0:06.5; B 0:04.5"
  enter(tab, "Beats added", "2")
  enter(tab, "Fermata's beat", "3")
  expect summary(tab) == "3 bars, 0:07.0; B 0:05.0"
  if each(true, false) { tab.click("Remove the fermata") } else { enter(tab, "Fermata's beat", "") }
  expect summary(tab) == "3 bars, 0:06.0; B 0:04.0"
  tab.click("Undo")
  expect tab.value("Fermata's beat") == "3" and tab.value("Beats added") == "2"
}

test "an edit that doesn't fit is refused, with its bar and the reason" {
  tab = open_piece(tune)
  (bar, field, typed, said) = each(
    (1, "Meter", "3/4", "bar 4 with a length of 3/4, which is no shorter than its meter of 3/4."),
    (1, "Pickup length", "4/4", "the pickup to 1 with a length of 4/4, which is no shorter than"),
    (3, "Pickup length", "4/4", "bar 2 with a length of 4/4"),
    (3, "Cut length", "99999/4", "bar 2 with a length of 99999/4"),
    (3, "Cut length", "1/32", "“1/32” isn't a length."),
    (5, "Fermata's beat", "4", "fermata in bar 4 without its beat, since beat 4 wouldn't start"),
    (5, "Fermata's beat", "5", "The meter of bar 4 has no other beats."),
    (1, "Fermata's beat", "3", "fermata in the pickup to 1 without its beat"),
  )
  select(tab, bar)
  shown = tab.value(field)
  enter(tab, field, typed)
  expect tab.has_text(css(".toast"), said) and tab.value(field) == shown
  expect summary(tab) == "4 bars, 0:08.0; A 0:00.5" and tab.is_disabled("Undo")
}

test "a fermata's beat can't be taken from under it" {
  tab = open_piece("5/4, hold:5+1")
  (bar, field, typed) = each(
    (1, "Meter", "12/8"),
    (1, "Meter", ""),
    (2, "Cut length", "4/4"),
    (2, "Pickup length", "1/8"),
  )
  select(tab, bar)
  enter(tab, field, typed)
  expect tab.has_text(css(".toast"), "the fermata in bar 2 without its beat")
  expect tab.is_disabled("Undo")
}

test "a copy of a cut bar is cut, and a bar that's added after a pickup is whole" {
  tab = open_piece(tune)
  select(tab, 5)
  tab.click("Duplicate bars")
  expect tab.is_visible("5 bars, 0:09.5")
  tab.click("Undo")
  select(tab, 1)
  tab.click("Add bars")
  tab.click("1 bar after")
  tab.click("Chart")
  expect tab.texts(css("dialog tbody tr", showing: ":")) == ["A 0:02.5 2 1 4/4 = 120 4 bars"]
}

test "a D.C. al Fine on a cut bar is blamed by that bar's number" {
  tab = open_piece(tune)
  select(tab, 5)
  tab.type("Jump", "D.C.")
  tab.type("Play until", "al Fine")
  expect tab.is_visible("The jump in bar 4 would repeat forever")
  expect tab.texts(css(".culprit .bar-number")) == ["4"]
}
