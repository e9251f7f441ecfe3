import test_tabs { css, open_tab, wait }
import ../state/listener { FakeSpeaker }
import ../state/speaker { Speaker }
import ./gestures { open_piece, order, select }

with test_tabs, Speaker = FakeSpeaker {}

test "a jump that would repeat forever is refused and pointed out" {
  tab = open_tab("/")
  tab.click("Play")
  wait(1s)
  select(tab, 10)
  tab.click("To Coda")
  clicks = Speaker.click.calls.size
  wait(3s)
  expect tab.is_visible("The jump in bar 18 would repeat forever")
  expect tab.is_visible("Bars 3–6 → Bars 9–18 → and round again")
  expect tab.texts(css(".culprit .bar-number")) == ["18"]
  expect tab.texts(css(".circling .bar-number")).join(" ") == "3 4 5 6 9 10 11 12 13 14 15 16 17 18"
  expect tab.is_disabled("Play") and order(tab) == "" and Speaker.click.calls.size == clicks

  tab.click("Show bar 18")
  expect tab.value("Jump") == "D.S."
  tab.click("Undo")
  expect tab.is_enabled("Play") and tab.count(css(".culprit, .circling")) == 0
}

test "an endless jump is mended by giving it a Fine, or by taking it once" {
  tab = open_piece("-, DC al-fine")
  tab.click("Fine")
  expect order(tab) == "1 2 1"
  tab.click("Undo")
  tab.click("Take the jump just once")
  expect order(tab) == "1 2 1 2"
}

test "a doubt leads to its bar, and doesn't stop the piece from being played" {
  tab = open_piece("-, |:, -")
  tab.click("The repeat that starts in bar 2 has no end.")
  expect tab.is_visible("Bar 2") and tab.is_enabled("Play")
}

test "an endless jump is blamed by its number in the parts" {
  tab = open_piece("pickup:1/4, [A], -, -, cut:3/4 DC al-fine")
  expect tab.is_visible("The jump in bar 4 would repeat forever")
  expect tab.is_visible("Pickup to 1 through bar 4 → and round again")
  tab.click("Show bar 4")
  expect tab.is_visible("Bar 4") and tab.value("Jump") == "D.C."
}

test "a Fine in the ending that leads on is reached, though an earlier one has a higher number" {
  tab = open_piece("|:, 1. 3. :|, 2. fine, DC al-fine, -")
  expect order(tab) == "1 2 1 3 4 1 3" and tab.is_visible("7 bars, 0:14.0")
  expect tab.texts(css(".doubts button")) == ["Bar 5 will never be played."]
}

test "the bars that go round forever are named just as they're numbered" {
  tab = open_piece("#150, #101 segno, -, #5, #200 DS al-fine")
  expect tab.texts(css(".circuit")) == ["Bars 101–102 → Bar 5 → Bar 200 → and round again"]
}

test "no warning is squeezed into another, however many there are" {
  width = each(1366, 390)
  heights = [1, each(3, 8, 20)].map(count => {
    tab = open_piece("fine, ".repeat(count) + "-")
    tab.resize(width, 800)
    tab.bounding_boxes(css(".doubts button")).map(row => row.height.round())
  })

  expect heights[1].size > 1 and heights[1].all(height => height >= heights[0][0])
}
