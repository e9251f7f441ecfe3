import test_tabs { css, open_tab, wait }
import ../state/listener { FakeSpeaker, heard }
import ../state/speaker { Speaker }
import ./gestures { open_piece }

with test_tabs, Speaker = FakeSpeaker {}

test "Play counts in, and then flashes and clicks each beat" {
  tab = open_tab("/")
  expect tab.texts(css(".readout, .lit")) == ["Bar 1, pass 1 4/4 = 120"]
  tab.click("Play")
  wait(1s)
  expect tab.texts(css(".readout, .lit")) == ["2", "Count-in 4/4 = 120"]
  wait(4500ms)
  expect tab.texts(css(".readout, .lit")) == ["3", "Bar 2, pass 1 4/4 = 120"]
  expect heard(9) == "| (500) (500) (500) (500) | 500 500 500 500 | 500"
}

test "the playhead is at the same place on both tracks" {
  tab = open_tab("/")
  tab.click("Play")
  tab.hide()
  wait(19s)
  tab.show()
  wait(300ms)
  expect tab.is_visible("Bar 3, pass 2")
  for (head, bar) in [
    (css("#sheet .playhead"), css("#bar-3 .beats")),
    (css("#playhead"), css("#lane li", text: "3 2nd")),
  ] {
    box = tab.bounding_box(bar)
    expect 0.4 < (tab.bounding_box(head).x - box.x) / box.width < 0.55
  }
}

test "Pause is silent, and Play then counts in to the same bar" {
  tab = open_tab("/")
  tab.click("Play")
  wait(7s)
  (hushes, clicks) = (Speaker.hush.calls.size, Speaker.click.calls.size)
  tab.click("Pause")
  wait(5s)
  expect Speaker.hush.calls.size > hushes and Speaker.click.calls.size == clicks
  expect tab.count(css(".lit")) == 0
  tab.click("Play")
  wait(1s)
  expect tab.is_visible("Count-in")
  wait(1500ms)
  expect tab.texts(css(".readout b, .lit")) == ["1", "Bar 3, pass 1"]
  tab.click("Back to the start")
  expect tab.is_visible("Bar 1, pass 1") and tab.is_visible("Play")
}

test "the whole piece plays to its end, even in a hidden tab" {
  tab = open_tab("/")
  tab.click("Play")
  tab.hide()
  wait(90s)
  tab.show()

  // There's a count-in and 30 bars of four beats, 8 of three, and 4 of two.
  expect Speaker.click.calls.size == 4 + 120 + 24 + 8
  expect heard(8, after: 78) == "| 500 500 750 | 500 500 500 | 1000 1000"
  expect tab.is_visible("Play") and tab.is_visible("Bar 1, pass 1")
}

test "the beat flashes in a browser that has no sound" {
  Speaker.wake.answer_next(:unavailable)
  tab = open_tab("/")
  tab.click("Play")
  wait(1s)
  expect tab.texts(css(".lit")) == ["2"]
  expect tab.has_text(css(".toast"), "the beat only flashes")
}

test "the readout follows a rit. from beat to beat" {
  tab = open_piece("2/4 quarter=120 to=40, quarter=40")
  tab.click("Play")
  wait(2s)
  expect tab.texts(css(".readout, .lit")) == ["2", "Bar 1, pass 1 2/4 = 80"]
}

test "a pickup is counted in, and flashes its own beat" {
  tab = open_piece("pickup:1/4, [A], -, -, cut:3/4")
  tab.click("Play")
  wait(3500ms)
  expect tab.texts(css(".readout b, .counting .lit")) == ["3", "Count-in"]
  wait(500ms)
  expect tab.texts(css(".lit")) == ["4"] and tab.count(css(".counting")) == 0
  expect heard(9) == "| (500) (500) (500) (500) | (500) (500) (500) 500 | 500"
}

test "a fermata keeps its lamp lit, without flashing again" {
  tab = open_piece("-, hold:3+2, [B]")
  tab.type("Count-in", "0")
  tab.click("Play")
  wait(3s)
  var lamps = List<Text>()
  for _ in 0..4 {
    wait(500ms)
    lamps.push("{tab.texts(css(".lit")).join("")} {tab.count(css(".flash:not(.steady)"))}")
    expect tab.texts(css(".readout b")) == ["Bar 2, pass 1"]
  }

  expect lamps == ["3 1", "3 0", "3 0", "4 1"]
  expect heard(5, after: 4) == "| 500 500 1000 (500) 500"
  expect tab.texts(css(".cue")) == ["B 0:05.0"]
}
