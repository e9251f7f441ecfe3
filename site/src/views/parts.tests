// Follows pieces with pickups, cut bars and fermatas from the page to the speaker and the chart.
import test_tabs { BrowserTab, css, open_tab, wait }
import ../state/listener { FakeSpeaker, heard_times }
import ../state/speaker { Speaker }
import ./gestures { chart, enter, looped, open_piece, pick }

with test_tabs, Speaker = FakeSpeaker {}

const tune = "pickup:1/4, [A], -, -, cut:3/4"
const waltz = "3/4 |: pickup:1/4, -, cut:2/4 :|, [B] |: pickup:1/4, -, cut:2/4 :|"
const slowing = "-, to=60, ~ cut:2/4, [B]"
const pausing = "-, to=60, ~ cut:2/4 hold:2+1, [B]"

// Plays for a while, in a hidden tab since that draws no frames.
fn play(tab: BrowserTab, time: Duration) -> List<Text> {
  tab.click("Play")
  tab.hide()
  wait(time)
  tab.show()
  heard_times()
}

// The bars are given by their positions in the order of playing.
fn loop_over(tab: BrowserTab, first: Int, last: Int, speed: Str) {
  tab.focus(css(".looper"))
  for _ in 0..first { tab.press("right") }
  for _ in first..=last { tab.press("shift+right") }
  enter(tab, "Start %", speed)
}

test "a pickup comes after the count-in and its own missing start" {
  expect play(open_piece(tune), 5s)[..9].join(" ")
    == "| (0) (500) (1000) (1500) | (2000) (2500) (3000) 3500 | 4000"
}

test "with no count-in, the pickup is the first click" {
  tab = open_piece(tune)
  tab.type("Count-in", "0")
  expect play(tab, 1s)[..2].join(" ") == "0 | 500"
}

test "a loop that ends on a matching cut bar has no count between laps" {
  tab = open_piece(tune)
  tab.click("Before every lap")
  loop_over(tab, 0, 4, "100")
  clicks = play(tab, 21s)
  expect clicks[7..].all(click => not click.has('('))
  expect [7, 23, 39].map(at => clicks[at..at + 2].join(" "))
    == ["3500 | 4000", "11500 | 12000", "19500 | 20000"]
}

test "one that ends on a whole bar has the pickup's missing start counted" {
  tab = open_piece(tune)
  tab.click("Before every lap")
  loop_over(tab, 0, 2, "100")
  expect looped(tab) == "Loop the pickup to 1 (pass 1) to bar 2 (pass 1)"
  clicks = play(tab, 17s)
  expect clicks[15..21].join(" ") == "7500 | (8000) (8500) (9000) 9500 | 10000"
  expect clicks[27..33].join(" ") == "13500 | (14000) (14500) (15000) 15500 | 16000"
}

test "a pickup that's the end of a beat has its time, but no click" {
  tab = open_piece("6/8 dotted_quarter=60 pickup:1/8, [A]")
  expect tab.texts(css(".cue")) == ["A 0:00.3"]
  expect play(tab, 7s).join(" ") == "| (0) (1000) | (2000) (3000) | 4000 5000"
}

test "strains with pickups and cut bars repeat without a limp" {
  tab = open_piece(waltz)
  expect tab.texts(css(".bar-number")) == ["pickup to 1", "1", "2", "pickup to 3", "3", "4"]
  expect chart(tab) == [
    "B 0:06.0 pickup to 3 1 3/4 = 120 2 bars",
    "B 0:09.0 pickup to 3 2 3/4 = 120 2 bars Repeat",
    "Ends at 0:12.0, after 8 bars.",
  ]
  tab.type("Count-in", "0")
  expect play(tab, 13s)
    == List.filled_by(24, at => "{if at % 3 == 1 { "| " } else { "" }}{at * 500}")
}

test "a loop of a bar with a fermata is counted in steadily, and holds at its own speed" {
  tab = open_piece("-, hold:3+2, [B]")
  loop_over(tab, 1, 1, "50")
  expect play(tab, 11s)[..10].join(" ")
    == "| (0) (1000) (2000) (3000) | 4000 5000 6000 (8000) 9000 | (10000)"
}

test "a rit. ends with its cut bar, and a fermata there leaves its beats alone" {
  (written, time, rest) = each((slowing, "0:05.9", "| 5919"), (pausing, "0:06.8", "(5919) | 6776"))
  tab = open_piece(written)
  expect tab.texts(css(".cue")) == ["B {time}"]
  tab.type("Count-in", "0")
  expect play(tab, 8s)[4..].join(" ").starts_with("| 2000 2500 3045 3645 | 4312 5062 {rest} ")
}

test "all three are kept through a reload, and in a file" {
  tab = open_piece(each(waltz, slowing, pausing))
  before = chart(tab)
  enter(tab, "Title", "Kept")
  tab.reload()
  expect tab.value("Title") == "Kept" and chart(tab) == before
  pick(tab, "Save as a file")
  file = tab.downloads()[0]
  other = open_tab("/", browser: "drummer")
  other.add_file(file.name, "application/json", file.body)
  other.type(css("input[type=file]"), "Kept.json")
  expect chart(other) == before
}

test "each bar's playhead starts with its bar, and goes through a fermata at an even pace" {
  tab = open_piece("pickup:1/4, hold:4+4, -")
  tab.type("Count-in", "0")
  tab.click("Play")
  for (pause, name, bar, fraction) in [
    (550ms, "Pickup to 1", 1, 0.5),
    (1250ms, "Bar 1", 2, 0.25),
    (2s, "Bar 1", 2, 0.75),
    (1200ms, "Bar 2", 3, 0.1),
  ] {
    wait(pause)
    for (head, within) in [
      (css("#sheet .playhead"), css("#bar-{bar} .beats")),
      (css("#playhead"), css("#lane [aria-label='{name}, pass 1']")),
    ] {
      box = tab.bounding_box(within)
      expect ((tab.bounding_box(head).x - box.x) / box.width - fraction).abs() < 0.05
    }
  }
}
