import test_tabs { BrowserTab, css }
import ./gestures { enter, open_piece, select }

with test_tabs

const goal = "Rit. or accel. goal"

fn write_glide(tab: BrowserTab, first: Int, last: Int, typed: Str) {
  select(tab, first)
  for _ in first..last { tab.press("shift+right") }
  enter(tab, goal, typed)
}

test "a rit. at a Fine is the same both times, whatever is written next" {
  tab = open_piece("quarter=120, fine, [Trio] quarter=160, DC al-fine")
  write_glide(tab, 2, 2, "60")
  expect tab.is_visible("rit. to 60")
  expect tab.texts(css(".cue")) == ["Trio 0:04.5"] and tab.is_visible("6 bars, 0:12.1")
}

test "a rit. in a first ending leaves the second one steady" {
  tab = open_piece("quarter=120, 1. :|, 2., [B]")
  write_glide(tab, 2, 2, "60")
  expect tab.texts(css(".cue")) == ["B 0:08.5"]
}

test "a glide covers the selected bars, and is changed or removed from any of them" {
  tab = open_piece("quarter=120, -, -, [B]")
  write_glide(tab, 2, 3, "60")
  tab.reload()
  expect tab.texts(css(".cue")) == ["B 0:07.3"] and tab.is_visible("4 bars, 0:09.3")
  select(tab, each(2, 3))
  expect tab.value(goal) == "60"
  enter(tab, goal, "40")
  expect tab.texts(css("#bar-2")) == ["rit. to 40 2"] and tab.texts(css(".cue")) == ["B 0:08.1"]
  if each(true, false) { tab.click("Remove the rit. or accel.") } else { enter(tab, goal, "") }
  expect tab.texts(css(".cue")) == ["B 0:06.0"] and tab.value(goal) == ""
}

test "a glide is called an accel. if its goal is faster" {
  tab = open_piece("2/4 quarter=60, quarter=180")
  enter(tab, goal, "180")
  expect tab.is_visible("accel. to 180") and tab.is_visible("2 bars, 0:02.2")
}

test "a glide that would overlap another isn't written" {
  tab = open_piece("-, to=60, ~, [B]")
  (first, last) = each((1, 2), (3, 4), (2, 4), (1, 4))
  write_glide(tab, first, last, "80")
  expect tab.has_text(css(".toast"), "That would overlap the rit. or accel. in bars 2–3.")
  expect tab.texts(css(".cue")) == ["B 0:07.3"]
    and tab.value(goal) == ""
    and tab.is_disabled("Undo")
}
