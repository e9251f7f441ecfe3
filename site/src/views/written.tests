import random
import test_tabs { BoundingBox, BrowserTab, css, open_tab, wait }
import ../rules/shorthand { plain_bars }
import ../state/listener { FakeSpeaker }
import ../state/speaker { Speaker }
import ./gestures { looped, open_piece }

with test_tabs, Speaker = FakeSpeaker {}

test "the written track shows each bar's signs" {
  tab = open_tab("/")
  expect tab.texts(css(".bar")).join(" | ")
    == "Intro = 120 4 4 1 | 2 | A 3 | 4 | 5 | 6 | 1. 7 | 8 | 2. 9 | 10 To Coda | "
      + "B 2+2+3 8 11 | 12 | 13 | 3 4 14 | C = 60 6 8 15 | 16 | 17 | 18 D.S. al Coda | "
      + "D = 120 4 4 19 | 20 ×3 | 21 | 22 | rit. to 80 23 | = 80 24"
  expect tab.name_of(css("#bar-3 .sign")) == "Segno"
  expect tab.name_of(css("#bar-19 .sign")) == "Coda"
  expect tab.name_of(css("#bar-3 .repeat")) == "Repeat starts"
  expect tab.name_of(css("#bar-8 .repeat")) == "Repeat ends"
  expect tab.name_of(css("#bar-15 .note")) == "dotted quarter note"
}

test "a bar has a slash for each beat, and a dot for each pass" {
  tab = open_tab("/")
  expect [2, 12, 16].map(bar => tab.count(css("#bar-{bar} .slash"))) == [4, 3, 2]
  expect [2, 3, 7, 9].map(bar => tab.count(css("#bar-{bar} [data-pass]"))) == [1, 3, 1, 2]
}

test "dragging over written bars loops them, on whichever pass is chosen" {
  tab = open_tab("/")
  tab.hover(css("#bar-9"))
  tab.pointer_down()
  tab.point_at(css("#bar-5"), 20.0, 50.0)
  tab.pointer_up()
  tab.hover(css("#bar-1"))
  expect tab.texts(css("[aria-selected=true] .bar-number")) == ["5", "6", "7", "8", "9"]
  expect looped(tab) == "Loop bar 5 (pass 2) to bar 9 (pass 2)"
  tab.click("Pass 1")
  expect looped(tab) == "Loop bar 5 (pass 1) to bar 8 (pass 1)"
  tab.click("Pass 1")
  expect looped(tab) == ""
}

test "a click selects a bar without looping it, and the keys stretch the selection" {
  tab = open_tab("/")
  tab.click(css("#bar-23"))
  expect tab.is_visible("Bar 23") and looped(tab) == ""
  for _ in 0..3 { tab.press("shift+right") }
  expect tab.is_visible("Bars 23–24")
  tab.press("enter")
  expect looped(tab) == "Loop bar 23 (pass 1) to bar 24 (pass 1)"
  tab.press("home")
  tab.press("left")
  expect tab.is_visible("Bar 1")
}

test "a short bar shows its length and just its own beats, and a fermata is over its beat" {
  tab = open_piece("pickup:3/8, hold:3+2, cut:3/4, pickup:1/4 hold:4+1")
  expect tab.texts(css(".bar"))
    == ["= 120 3/8 pickup 4 4 pickup to 1", "+2 1", "cut to 3/4 2", "1/4 pickup +1 3"]
  expect [1, 2, 3, 4].map(bar => tab.count(css("#bar-{bar} .slash"))) == [2, 4, 3, 1]
  expect tab.count(css(".begun")) == 1 and tab.count(css("#bar-1 .begun:first-child")) == 1
  expect tab.name_of(css("#bar-2 .slash:nth-child(3) .sign")) == "Fermata on beat 3"
  expect tab.name_of(css("#bar-4 .sign")) == "Fermata on beat 4"
}

test "signs that take two lines above a pickup aren't cut off, though the track scrolls" {
  tab = open_piece("[Minuet] pickup:1/4, {plain_bars(60)}")
  expect tab.bounding_box(css("#bar-1 .mark")).y >= tab.bounding_box(css("#bar-1")).y
}

fn expect_clear_playhead(tab: BrowserTab) {
  line = tab.bounding_box(css("#sheet .playhead"))
  staff = tab.bounding_box(css(".staff:has(.playhead)"))
  expect line.y <= staff.y and line.y + line.height >= staff.y + staff.height

  // This is all that it paints on its way across the bar. It has an edge of the paper's color,
  // which is a pixel wide and isn't in its box.
  painted = BoundingBox {
    x: staff.x - 1.0,
    y: line.y - 1.0,
    width: staff.width + line.width + 2.0,
    height: line.height + 2.0,
  }

  expect tab.bounding_boxes(css("#sheet :is(.typed, .mark)")).filter(box => box.overlaps(painted))
    == []
}

test "the playhead crosses the staff and keeps clear of 57 and 999, at rest and as it plays" {
  set_time_limit(120s)
  (width, height) = each((390, 844), (1366, 768))
  tab = open_piece("#57, -, -, -, #999, -, -, -")
  tab.resize(width, height)
  tab.set_frame_rate(8)
  expect_clear_playhead(tab)
  tab.type("Count-in", "0")
  tab.click("Play")
  for _ in 0..44 {
    wait(250ms)
    expect_clear_playhead(tab)
  }

  expect tab.count(css("#bar-6 .playhead")) == 1
}

test "the playhead doesn't cut into a mark that's just above the staff" {
  expect_clear_playhead(open_piece("#57 [Intro], -"))
}

// These move the staff, or the start of its beats, or crowd the rows above and below it.
const crowding_signs = [
  "-", "[Verse] segno coda quarter=90", "2+2+3/8", "hold:1+2", "cut:1/8", "pickup:1/8", "to=60",
  "|: :|x16", "fine to-coda",
]

test "the playhead keeps clear of every badge and mark, whatever the signs, in any window" {
  set_time_limit(120s)
  (width, height) = each((320, 568), (844, 390), (1366, 768), (1920, 1080))
  var rng = random.new(u64(width)), signs = List<Text>()
  for sign in crowding_signs { signs.extend([sign, sign]) }
  rng.shuffle(edit signs)
  signs.push("coda")
  bars = List.filled_by(signs.size, at => "#{50 * at + 1 + rng.below(40)} {signs[at]}")
  tab = open_piece(bars.join(", "))
  tab.resize(width, height)
  for bar in 1..=bars.size {
    while tab.count(css("#bar-{bar} .playhead")) == 0 { tab.press_in(css(".looper"), "right") }
    expect_clear_playhead(tab)
  }
}
