import test_tabs { css, open_tab, wait }
import ../rules/shorthand { plain_bars }
import ../state/listener { FakeSpeaker }
import ../state/speaker { Speaker }
import ./gestures { enter, looped, open_piece, select }

with test_tabs, Speaker = FakeSpeaker {}

test "a meter and a tempo hold from their bar on, until they're cleared" {
  tab = open_piece(plain_bars(3))
  select(tab, 2)
  enter(tab, "Meter", "3/4")
  enter(tab, "Tempo", "60")
  expect tab.is_visible("3 bars, 0:08.0")
  tab.type("Note counted", "dotted quarter")
  expect tab.is_visible("3 bars, 0:06.0")
  enter(tab, "Tempo", "")
  expect tab.is_visible("3 bars, 0:05.0")
  enter(tab, "Meter", "")
  expect tab.is_visible("3 bars, 0:06.0")
}

test "an entry that makes no sense changes nothing" {
  tab = open_piece("3/4 quarter=60, -")
  enter(tab, "Meter", "3/5")
  expect tab.has_text(css(".toast"), "“3/5” isn't a meter.") and tab.value("Meter") == "3/4"
  enter(tab, "Tempo", each("0", "401", "fast"))
  select(tab, 2)
  expect tab.is_visible("2 bars, 0:06.0") and tab.value("Tempo") == "" and tab.is_disabled("Undo")
}

test "a change of tempo pauses the click, and keeps the loop" {
  tab = open_tab("/")
  tab.click("Loop C, pass 1")
  tab.click("Play")
  wait(1s)
  select(tab, 15)
  enter(tab, "Title", "Day Ferry")
  expect tab.is_visible("Pause")
  enter(tab, "Tempo", "100")
  expect tab.is_visible("Play") and looped(tab) == "Loop bar 15 (pass 1) to bar 18 (pass 1)"
  expect tab.texts(css(".readout")) == ["Bar 15, pass 1 6/8 = 70"]
}

test "a tempo of 500 changes nothing, and is told which tempos there are" {
  tab = open_piece("quarter=120, -")
  enter(tab, "Tempo", "500")
  expect tab.has_text(css("body"), "from 20 to 400")
  expect tab.is_visible("2 bars, 0:04.0") and tab.is_disabled("Undo")
}
