import test_tabs { css, open_tab, wait }
import ../rules/tempo { clock_text }
import ../state/listener { FakeSpeaker }
import ../state/speaker { Speaker }
import ./gestures { chart, enter, is_in_sight, open_piece, pick, select }

with test_tabs

test "the chart has every mark, each time that it comes up" {
  tab = open_tab("/")
  tab.click("Chart")
  expect tab.texts(css("dialog tbody tr", showing: ":")) == [
    "Intro 0:00.0 1 1 4/4 = 120 2 bars",
    "A 0:04.0 3 1 4/4 = 120 6 bars",
    "A 0:16.0 3 2 4/4 = 120 6 bars Repeat",
    "B 0:28.0 11 1 2+2+3/8 = 120 4 bars",
    "B 0:34.8 11 2 2+2+3/8 = 120 4 bars Repeat",
    "C 0:41.5 15 1 6/8 = 60 4 bars",
    "A 0:49.5 3 3 4/4 = 120 6 bars D.S. al Coda",
    "D 1:01.5 19 1 4/4 = 120 2 bars To Coda",
    "D 1:05.5 19 2 4/4 = 120 2 bars Repeat",
    "D 1:09.5 19 3 4/4 = 120 6 bars Repeat",
  ]
  expect tab.is_visible("Ends at 1:22.8, after 42 bars.")
}

test "a mark that's never played is named, and an empty chart says how to fill it" {
  tab = open_piece("fine, DC al-fine, [Tag]")
  tab.click("Chart")
  expect tab.is_visible("Never played: Tag")
  expect tab.has_text(css("dialog"), "Give a bar a rehearsal mark")
}

test "a piece that's refused has no chart" {
  expect open_piece("[A] DC al-fine").is_disabled("Chart")
}

test "a printout has the whole chart and nothing else, whether or not it's open" {
  set_time_limit(120s)
  tab = open_piece("[A], [B], [C], [D], [E] :|x16")
  if each(true, false) { tab.click("Chart") }
  tab.set_printing(true)
  expect tab.texts(css(".chart .mark")).size == 80
  expect tab.texts(css("h2, button")) == ["Test piece"]
}

test "nothing else that's open is printed with the chart" {
  set_time_limit(120s)
  tab = open_piece("[A]")
  match each("Help", "Show a big beat", "Pieces", "a question", "a toast") {
    "a question" => pick(tab, "Delete this piece")
    "a toast" => enter(tab, "Meter", "3/5")
    button => tab.click(button)
  }

  tab.set_printing(true)
  expect tab.texts(css("h2, button, .toast")) == ["Test piece"]
}

test "a mark in the middle of a rit. has the tempo that's been reached" {
  tab = open_piece("2/4 quarter=120 to=40, [A] ~, quarter=40")
  tab.click("Chart")
  expect tab.texts(css("dialog tbody tr", showing: ":")) == ["A 0:01.1 2 1 2/4 = 80 2 bars"]
}

// This covers what lies between the proved rules and the band: the plan, the player and the cells.
test "each mark's downbeat is clicked at the time on the chart" with Speaker = FakeSpeaker {} {
  tab = open_piece(
    "[A] segno |: 2+2+3/8 quarter=97 to=62, [B] ~ 1. 5/16 :|, [C] 2. half=31 to-coda, [D] 6/8 DS al-coda, [E] coda"
  )
  tab.click("Play")
  tab.hide()
  wait(30s)
  tab.show()
  downbeats =
    Speaker.click.calls.filter(call => call.args.tone == :downbeat).map(call => call.args.time)
  tab.click("Chart")
  expect downbeats.size == 8
  expect tab.texts(css("dialog tbody tr > :nth-child(2)"))
    == downbeats.map(time => clock_text(time - downbeats[0]))
}

test "a chart runs from a pickup, and leaves it out of its numbers and totals" {
  tab = open_piece("[Up] pickup:1/4, [A], -, -, cut:3/4")
  expect tab.texts(css(".bar-number")) == ["pickup to 1", "1", "2", "3", "4"]
  expect tab.texts(css(".ruler span")) == ["→1", "1", "2", "3", "4"]
  expect tab.is_visible("4 bars") and tab.is_visible("4 bars, 0:08.0")
  expect tab.texts(css("#inspector-title, .readout b")) == ["Pickup to 1", "Pickup to 1, pass 1"]
  tab.click("Chart")
  expect tab.texts(css("dialog tbody tr", showing: ":"))
    == ["Up 0:00.0 pickup to 1 1 4/4 = 120 pickup", "A 0:00.5 1 1 4/4 = 120 4 bars"]
  expect tab.is_visible("Ends at 0:08.0, after 4 bars.")
}

test "a pickup's name doesn't push the meter off a phone's chart" {
  tab = open_piece("[Upbeat] pickup:1/4, [A]")
  tab.resize(390, 800)
  tab.click("Chart")
  (meter, chart) =
    (tab.bounding_box(css("dialog th", text: "Meter")), tab.bounding_box(css(".chart")))
  expect meter.x + meter.width < chart.x + chart.width + 1.0
}

test "a repeat that a D.C. leaves out has no row, though a D.S. comes on the way to it" {
  tab = open_piece("segno, to-coda, DS al-coda, [B] coda |:, 1. :|, 2. fine, -, DC al-fine")
  expect chart(tab) == [
    "B 0:10.0 4 1 4/4 = 120 2 bars To Coda",
    "B 0:14.0 4 2 4/4 = 120 9 bars Repeat",
    "B 0:32.0 4 3 4/4 = 120 2 bars To Coda",
    "Ends at 0:36.0, after 18 bars.",
  ]
  select(tab, 8)
  tab.click("Take the repeats again")
  expect tab.is_visible("20 bars, 0:40.0")
}

test "a long chart opens with Print and its first row in sight" {
  (width, height) = each((390, 844), (1366, 768))
  tab = open_piece(List.filled_by(60, at => "[M{at}]").join(", "))
  tab.resize(width, height)
  tab.click("Chart")
  expect is_in_sight(tab, "Print") and is_in_sight(tab, css("dialog tr", showing: "M0"))
  expect not is_in_sight(tab, css(".total"))
}
