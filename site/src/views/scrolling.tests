import random
import test_tabs { BoundingBox, BrowserTab, css, open_tab, wait }
import ../rules/shorthand { plain_bars }
import ../state/listener { FakeSpeaker }
import ../state/speaker { Speaker }
import ./gestures { looped, looper, open_piece }
import ./hands { Hand, Hold, middle_of }

with test_tabs, Speaker = FakeSpeaker {}

test "on a phone, both tracks follow the playhead while the page stays put" {
  tab = open_tab("/")
  tab.resize(390, 800)
  tab.tap(css("#bar-23"))
  tab.tap("Pass 1")
  tab.tap(css("#bar-1"))
  tab.tap("100% speed")
  top = tab.bounding_box(css(".written")).y
  tab.tap("Play")
  wait(100ms)
  expect tab.bounding_box(css("#sheet .playhead")).overlaps(tab.bounding_box(css("#sheet")))
  expect tab.bounding_box(css("#playhead")).overlaps(tab.bounding_box(css("#reel")))
  expect tab.bounding_box(css(".written")).y == top
  expect not tab.overflows_horizontally(css("html"))
}

// `box` is the part that scrolls.
table Track | box: Literal | bar: Literal {
  written   | "#sheet"     | "#sheet .bar"
  played    | "#reel"      | "#lane li"
}

fn Track.bar_at(self, number: Int) -> Text { css("{@bar}:nth-child({number})") }

fn Track.place_of(self, tab: BrowserTab, number: Int) -> BoundingBox {
  tab.bounding_box(@bar_at(number))
}

// This is measured from the track's box, which stays put as the bars scroll.
fn Track.point_of(self, tab: BrowserTab, number: Int) -> (F64, F64) {
  middle_of(tab, @bar_at(number), css(@box))
}

fn Track.scroll_to(self, tab: BrowserTab, number: Int) {
  (x, y) = @point_of(tab, number)
  if self == :played {
    tab.scroll_by(css(@box), x - 150.0, 0.0)
  } else {
    tab.scroll_by(css(@box), 0.0, y - 100.0)
  }
}

fn shows_both_playheads(tab: BrowserTab) -> Bool {
  Track.all.all(track => {
    tab.bounding_box(css("{track.box} .playhead")).overlaps(tab.bounding_box(css(track.box)))
  })
}

// These are the ways to drag out a loop, each in a window that suits it.
table Way          | track: Track | hand: Hand | width: Int {
  mouse_on_written | :written     | :mouse     | 1366
  mouse_on_played  | :played      | :mouse     | 1366
  finger           | :played      | :finger    | 390
}

fn Way.hold(self, tab: BrowserTab, point: (F64, F64)) -> Hold {
  @hand.hold(tab, css(@track.box), point)
}

fn open_96_bars(width: Int) -> BrowserTab {
  tab = open_piece(plain_bars(96))
  tab.resize(width, 768)
  tab.set_frame_rate(1)
  tab
}

test "a slow drag far from the playhead loops its own bars while the click plays" {
  set_time_limit(120s)
  way = Way.all[each(0..Way.all.size)]
  tab = open_96_bars(way.width)
  tab.click("Play")
  wait(2500ms)
  way.track.scroll_to(tab, 73)
  points = [73, 74, 75, 76].map(number => way.track.point_of(tab, number))
  hold = way.hold(tab, points[0])
  for point in points[1..] {
    wait(1s)
    hold.move_to(point)
  }

  hold.lift()
  expect looped(tab) == "Loop bar 73 (pass 1) to bar 76 (pass 1)"
}

test "after a drag is canceled, the playhead is back in sight by the next barline" {
  set_time_limit(120s)
  way = Way.mouse_on_played
  tab = open_96_bars(way.width)
  tab.click("Play")
  wait(2500ms)
  way.track.scroll_to(tab, 73)
  hold = way.hold(tab, way.track.point_of(tab, 73))
  hold.move_to(way.track.point_of(tab, 76))
  wait(3s)
  expect not shows_both_playheads(tab)
  tab.press("escape")
  hold.lift()
  wait(1s)
  expect looped(tab) == "" and shows_both_playheads(tab)
}

// These are the ways in which the playhead gets to another bar.
type Passing = barline | new_lap | end_of_piece

test "whatever the click does during a drag, neither track moves until it's over" {
  set_time_limit(120s)
  (which, passing) = (each(0..Way.all.size), each(0..Passing.all.size))
  (way, happening) = (Way.all[which], Passing.all[passing])
  var rng = random.new(u64(10 * which + passing))
  tab = open_96_bars(way.width)
  tab.store(:local, "practice", `{"count_in": 0, "ramp": {"start": 100}}`)
  match happening {
    :barline => {}
    :new_lap => for _ in 0..2 { tab.press_in(looper, "shift+right") }
    :end_of_piece => tab.press_in(looper, "end")
  }

  tab.click("Play")
  first = 40 + rng.below(20)
  last = first + 1 + rng.below(2)
  for track in Track.all { track.scroll_to(tab, first) }
  tab.hover(css(way.track.box))
  places = Track.all.map(track => track.place_of(tab, first))
  (from, to) = if rng.below(2) == 0 { (first, last) } else { (last, first) }
  (start, end) = (way.track.point_of(tab, from), way.track.point_of(tab, to))
  hold = way.hold(tab, start)
  for point in [start, end] {
    hold.move_to(point)
    wait(2500ms)
    expect Track.all.map(track => track.place_of(tab, first)) == places
  }

  hold.lift()
  expect looped(tab) == "Loop bar {first} (pass 1) to bar {last} (pass 1)"
  expect way.track.place_of(tab, first) == places[Int(way.track)]

  if happening == :end_of_piece { tab.click("Play") }
  for track in Track.all { track.scroll_to(tab, 1) }
  expect not shows_both_playheads(tab)
  wait(3s)
  expect shows_both_playheads(tab)
}
