import test_tabs { css, open_tab }
import ../rules/shorthand { plain_bars }
import ./gestures { enter, looped, open_piece, order, played, select }

with test_tabs

test "the played track has every bar on each of its passes" {
  tab = open_tab("/")
  expect tab.is_visible("42 bars, 1:22.8")
  expect tab.texts(css("#lane li")).join(", ")
    == [
      "1 1st, 2 1st, 3 1st, 4 1st, 5 1st, 6 1st, 7 1st, 8 1st",
      "3 2nd, 4 2nd, 5 2nd, 6 2nd, 9 2nd, 10 2nd",
      "11 1st, 12 1st, 13 1st, 14 1st, 11 2nd, 12 2nd, 13 2nd, 14 2nd",
      "15 1st, 16 1st, 17 1st, 18 1st",
      "3 3rd, 4 3rd, 5 3rd, 6 3rd, 9 3rd, 10 3rd",
      "19 1st, 20 1st, 19 2nd, 20 2nd, 19 3rd, 20 3rd, 21 1st, 22 1st, 23 1st, 24 1st",
    ].join(", ")
}

test "endings keep up with their repeat's passes when a D.C. takes it again" {
  tab = open_piece("|:, 1. 2. :|, 3., -, DC with-repeats, -")
  expect order(tab) == "1 2 1 2 1 3 4 5 1 2 1 2 1 3 4 5 6"
  passes = [3, 2, 4].map(bar => tab.texts(css("#lane [aria-label^='Bar {bar},'] small")).join(" "))
  expect passes == ["3rd 6th", "1st 2nd 4th 5th", "1st 2nd"]
}

test "each mark is under its bar, with its time" {
  tab = open_tab("/")
  expect tab.texts(css(".cue")) == [
    "Intro 0:00.0", "A 0:04.0", "A 0:16.0", "B 0:28.0", "B 0:34.8", "C 0:41.5", "A 0:49.5",
    "D 1:01.5", "D 1:05.5", "D 1:09.5",
  ]
  mark = tab.bounding_box(css(".cue", text: "C 0:41.5"))
  expect (mark.x - tab.bounding_box(css("#lane li", text: "15 1st")).x).abs() < 1.0
}

test "a ribbon joins some written bars to the time when they're played" {
  tab = open_tab("/")
  expect tab.count(css(".ribbon")) == 12

  // Bars 3 to 6 are from 2/24 to 6/24 of the page. Their second pass is from 16 to 24 of 82.812
  // seconds.
  expect tab.attribute(css(".ribbon:nth-of-type(2)"), "d")
    == "M8.333 0 C8.333 55 19.321 45 19.321 100 H28.981 C28.981 45 25 55 25 0Z"
}

test "the bar that's being played is joined to its written bar" {
  tab = open_piece("-, 2/4 |: :|")
  tab.click(played(2, 2))
  expect tab.texts(css(".ruler .now")) == ["2"]
  expect tab.attribute(css(".thread"), "d")
    == "M50 0 C50 55 75 45 75 100 H100 C100 45 100 55 100 0Z"

  // The playhead's bar goes with the repeat.
  select(tab, 2)
  tab.click("Ends here")
  expect tab.texts(css(".ruler .now")) == ["1"]
}

test "a pass has the same color on both tracks and on its ribbon" {
  tab = open_piece("-, |: :|")
  expect tab.texts(css("#lane [data-pass='2']")) == ["2 2nd"]
  expect tab.count(css("#bar-2 [data-pass='2'], .ribbon[data-pass='2']")) == 2
}

test "on a phone, a pickup and its mark can be read and pressed" {
  set_time_limit(120s)
  (mark, length) = each(("Up", "1/4"), ("WWWWWWWWWWWW", "1/16"))
  tab = open_piece("-, cut:1/16, [{mark}] pickup:{length}, [A], {plain_bars(30)}")
  tab.resize(390, 800)
  pickup = css("#lane [aria-label='Pickup to 3, pass 1']")
  expect tab.texts(pickup) == ["pickup to 3 1st"] and not tab.overflows_horizontally(pickup)
  expect tab.bounding_box(pickup).width > 43.9 and tab.bounding_box(played(2, 1)).width > 23.9
  (own, next) =
    (tab.bounding_box(css(".cue .mark", text: mark)), tab.bounding_box("Loop A, pass 1"))
  expect own.x + own.width < next.x and (own.x - tab.bounding_box(pickup).x).abs() < 1.0
  tab.tap("Loop {mark}, pass 1")
  expect looped(tab) == "Loop the pickup to 3 (pass 1)"
  expect (tab.bounding_box(css(".loop")).width - tab.bounding_box(pickup).width).abs() < 1.0
  tab.tap("Clear the loop")
  for (bar, name) in [(pickup, "Pickup to 3, pass 1"), (played(3, 1), "Bar 3, pass 1")] {
    tab.tap(bar)
    expect tab.texts(css(".readout b")) == [name]
    expect (tab.bounding_box(css("#playhead")).x - tab.bounding_box(bar).x).abs() < 1.0
  }
}

test "where there's room, a pickup and a fermata are to scale" {
  tab = open_piece("pickup:1/4, -, hold:1+4")
  whole = tab.bounding_box(played(1, 1)).width
  expect (4.0 * tab.bounding_box(css("#lane li:first-child")).width - whole).abs() < 1.0
  expect (tab.bounding_box(played(2, 1)).width - 2.0 * whole).abs() < 1.0
  expect not tab.overflows_horizontally(css("#reel"))
}

test "on a phone, 999 can be typed, and the numbers after it can be read on both tracks" {
  set_time_limit(120s)
  (written, last) = each(
    (plain_bars(8), "1006"),
    ("-, -, cut:1/8, pickup:1/16, 3/4, {plain_bars(8)}, 4/4, {plain_bars(7)}", "1018"),
  )
  tab = open_piece(written)
  tab.resize(390, 800)
  tab.tap("Bar number")
  enter(tab, "Bar number", "999")
  expect tab.texts(css(".bar:last-child .bar-number, #lane li:last-child b")) == [last, last]
  expect not tab.overflows_horizontally(css("html"))
  for at in 1..=tab.count(css(".bar")) {
    number = tab.bounding_box(css("#lane li:nth-child({at}) b"))
    expect number.width + 4.0 < tab.bounding_box(css("#lane li:nth-child({at})")).width
    for place in ["#bar-{at} .below", ".ruler span:nth-child({at})"] {
      expect not tab.overflows_horizontally(css(place))
    }
  }
}
