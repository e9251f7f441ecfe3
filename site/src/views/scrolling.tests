import random
import test_tabs { BoundingBox, BrowserTab, css, open_tab, wait }
import ../state/listener { FakeSpeaker }
import ../state/speaker { Speaker }
import ./gestures { looped, open_piece }

with test_tabs, Speaker = FakeSpeaker {}

test "on a phone, both tracks follow the playhead while the page stays put" {
  tab = open_tab("/")
  tab.resize(390, 800)
  tab.tap(css("#bar-23"))
  tab.tap("Pass 1")
  tab.tap(css("#bar-1"))
  tab.tap("100% speed")
  top = tab.bounding_box(css(".written")).y
  tab.tap("Play")
  wait(100ms)
  expect tab.bounding_box(css("#sheet .playhead")).overlaps(tab.bounding_box(css("#sheet")))
  expect tab.bounding_box(css("#playhead")).overlaps(tab.bounding_box(css("#reel")))
  expect tab.bounding_box(css(".written")).y == top
  expect not tab.overflows_horizontally(css("html"))
}

// `box` is the part that scrolls.
table Track | box: Literal | bar: Literal {
  written   | "#sheet"     | "#sheet .bar"
  played    | "#reel"      | "#lane li"
}

fn Track.place_of(self, tab: BrowserTab, number: Int) -> BoundingBox {
  tab.bounding_box(css("{@bar}:nth-child({number})"))
}

// The middle of a bar, measured from the track's box, which stays put as the bars scroll.
fn Track.point_of(self, tab: BrowserTab, number: Int) -> (F64, F64) {
  (frame, bar) = (tab.bounding_box(css(@box)), @place_of(tab, number))
  (bar.x + bar.width / 2.0 - frame.x, bar.y + bar.height / 2.0 - frame.y)
}

fn Track.scroll_to(self, tab: BrowserTab, number: Int) {
  (x, y) = @point_of(tab, number)
  if self == :played {
    tab.scroll_by(css(@box), x - 150.0, 0.0)
  } else {
    tab.scroll_by(css(@box), 0.0, y - 100.0)
  }
}

fn shows_both_playheads(tab: BrowserTab) -> Bool {
  Track.all.all(track => {
    tab.bounding_box(css("{track.box} .playhead")).overlaps(tab.bounding_box(css(track.box)))
  })
}

table Hand         | track: Track | is_finger: Bool | width: Int {
  mouse_on_written | :written     | false           | 1366
  mouse_on_played  | :played      | false           | 1366
  finger           | :played      | true            | 390
}

fn Hand.press(self, tab: BrowserTab, point: (F64, F64)) {
  if @is_finger { return tab.finger_down(css(@track.box), point.0, point.1) }
  tab.point_at(css(@track.box), point.0, point.1)
  tab.pointer_down()
}

fn Hand.move(self, tab: BrowserTab, point: (F64, F64)) {
  if @is_finger { return tab.finger_move(css(@track.box), point.0, point.1) }
  tab.point_at(css(@track.box), point.0, point.1)
}

fn Hand.lift(self, tab: BrowserTab) {
  if @is_finger { tab.finger_up() } else { tab.pointer_up() }
}

fn open_96_bars(width: Int) -> BrowserTab {
  tab = open_piece("-" + ", -".repeat(95))
  tab.resize(width, 768)
  tab.set_frame_rate(1)
  tab
}

test "a slow drag far from the playhead loops its own bars while the click plays" {
  set_time_limit(120s)
  hand = Hand.all[each(0..Hand.all.size)]
  tab = open_96_bars(hand.width)
  tab.click("Play")
  wait(2500ms)
  hand.track.scroll_to(tab, 73)
  points = [73, 74, 75, 76].map(number => hand.track.point_of(tab, number))
  hand.press(tab, points[0])
  for point in points[1..] {
    wait(1s)
    hand.move(tab, point)
  }

  hand.lift(tab)
  expect looped(tab) == "Loop bar 73 (pass 1) to bar 76 (pass 1)"
}

test "after a drag is canceled, the playhead is back in sight by the next barline" {
  set_time_limit(120s)
  hand = Hand.mouse_on_played
  tab = open_96_bars(hand.width)
  tab.click("Play")
  wait(2500ms)
  hand.track.scroll_to(tab, 73)
  hand.press(tab, hand.track.point_of(tab, 73))
  hand.move(tab, hand.track.point_of(tab, 76))
  wait(3s)
  expect not shows_both_playheads(tab)
  tab.press("escape")
  hand.lift(tab)
  wait(1s)
  expect looped(tab) == "" and shows_both_playheads(tab)
}

// These are the ways in which the playhead gets to another bar.
type Passing = barline | new_lap | end_of_piece

test "whatever the click does during a drag, neither track moves until it's over" {
  set_time_limit(120s)
  (which, passing) = (each(0..Hand.all.size), each(0..Passing.all.size))
  (hand, happening) = (Hand.all[which], Passing.all[passing])
  var rng = random.new(u64(10 * which + passing))
  tab = open_96_bars(hand.width)
  tab.store(:local, "practice", `{"count_in": 0, "ramp": {"start": 100}}`)
  match happening {
    :barline => {}
    :new_lap => for _ in 0..2 { tab.press_in(css(".looper"), "shift+right") }
    :end_of_piece => tab.press_in(css(".looper"), "end")
  }

  tab.click("Play")
  first = 40 + rng.below(20)
  last = first + 1 + rng.below(2)
  for track in Track.all { track.scroll_to(tab, first) }
  tab.hover(css(hand.track.box))
  places = Track.all.map(track => track.place_of(tab, first))
  (from, to) = if rng.below(2) == 0 { (first, last) } else { (last, first) }
  (start, end) = (hand.track.point_of(tab, from), hand.track.point_of(tab, to))
  hand.press(tab, start)
  for point in [start, end] {
    hand.move(tab, point)
    wait(2500ms)
    expect Track.all.map(track => track.place_of(tab, first)) == places
  }

  hand.lift(tab)
  expect looped(tab) == "Loop bar {first} (pass 1) to bar {last} (pass 1)"
  expect hand.track.place_of(tab, first) == places[Int(hand.track)]

  if happening == :end_of_piece { tab.click("Play") }
  for track in Track.all { track.scroll_to(tab, 1) }
  expect not shows_both_playheads(tab)
  wait(3s)
  expect shows_both_playheads(tab)
}
