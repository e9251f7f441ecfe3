import test_tabs { BrowserTab, css }
import ./gestures { enter, open_piece, select }

with test_tabs

const goal = "Rit. or accel. goal"

fn select_bars(tab: BrowserTab, first: Int, last: Int) {
  select(tab, first)
  for _ in first..last { tab.press("shift+right") }
}

fn write_glide(tab: BrowserTab, first: Int, last: Int, typed: Str) {
  select_bars(tab, first, last)
  enter(tab, goal, typed)
}

test "a rit. at a Fine is the same both times, whatever is written next" {
  tab = open_piece("quarter=120, fine, [Trio] quarter=160, DC al-fine")
  write_glide(tab, 2, 2, "60")
  expect tab.is_visible("rit. to 60")
  expect tab.texts(css(".cue")) == ["Trio 0:04.5"] and tab.is_visible("6 bars, 0:12.1")
}

test "a rit. in a first ending leaves the second one steady" {
  tab = open_piece("quarter=120, 1. :|, 2., [B]")
  write_glide(tab, 2, 2, "60")
  expect tab.texts(css(".cue")) == ["B 0:08.5"]
}

test "a glide covers the selected bars, and is changed or removed from any of them" {
  tab = open_piece("quarter=120, -, -, [B]")
  write_glide(tab, 2, 3, "60")
  tab.reload()
  expect tab.texts(css(".cue")) == ["B 0:07.3"] and tab.is_visible("4 bars, 0:09.3")
  select(tab, each(2, 3))
  expect tab.value(goal) == "60"
  enter(tab, goal, "40")
  expect tab.texts(css("#bar-2")) == ["rit. to 40 2"] and tab.texts(css(".cue")) == ["B 0:08.1"]
  if each(true, false) { tab.click("Remove the rit. or accel.") } else { enter(tab, goal, "") }
  expect tab.texts(css(".cue")) == ["B 0:06.0"] and tab.value(goal) == ""
  tab.click("Undo")
  expect tab.value(goal) == "40"
}

test "a glide is called an accel. if its goal is faster" {
  tab = open_piece("2/4 quarter=60, quarter=180")
  enter(tab, goal, "180")
  expect tab.is_visible("accel. to 180") and tab.is_visible("2 bars, 0:02.2")
}

test "a glide that would overlap another isn't written" {
  tab = open_piece("-, to=60, ~, [B]")
  (first, last) = each((1, 2), (3, 4), (2, 4), (1, 4))
  write_glide(tab, first, last, "80")
  expect tab.has_text(css(".toast"), "That would overlap the rit. or accel. in bars 2–3.")
  expect tab.texts(css(".cue")) == ["B 0:07.3"]
    and tab.value(goal) == ""
    and tab.is_disabled("Undo")
}

test "deleting or adding one of a glide's bars spreads it afresh" {
  tab = open_piece("quarter=120, to=60, ~, [B]")
  select(tab, 2)
  tab.click("Delete bars")
  expect tab.texts(css(".cue")) == ["B 0:04.5"]
  tab.click("Undo")
  tab.click("Add bars")
  tab.click("1 bar after")
  expect tab.texts(css(".cue")) == ["B 0:10.1"]
}

test "a copy of a whole glide has its own" {
  tab = open_piece("quarter=120, to=60, ~, [B]")
  select_bars(tab, 2, 3)
  tab.click("Duplicate bars")
  expect tab.texts(css(".cue")) == ["B 0:12.6"]
  enter(tab, goal, "90")
  expect tab.texts(css("#bar-2, #bar-4")) == ["rit. to 60 2", "rit. to 90 4"]
}

test "part of a glide isn't duplicated" {
  tab = open_piece("quarter=120, to=60, ~, [B]")
  (first, last) = each((1, 2), (3, 3), (3, 4))
  select_bars(tab, first, last)
  tab.click("Duplicate bars")
  expect tab.has_text(css(".toast"), "That's only part of the rit. or accel. in bars 2–3.")
  expect tab.is_visible("4 bars, 0:09.3") and tab.is_disabled("Undo")
  expect tab.texts(css("[aria-selected=true] .bar-number"))[0] == "{first}"
}

test "a tempo may be on a glide's first bar, and on no other" {
  tab = open_piece("quarter=120, to=60, ~, [B]")
  select(tab, 3)
  if each(true, false) { enter(tab, "Tempo", "100") } else { tab.type("Note counted", "half") }
  expect tab.has_text(css(".toast"), "over bars 2–3 can't have a tempo in bar 3.")
  expect tab.value("Tempo") == "" and tab.value("Note counted") == "quarter"
  expect tab.is_visible("4 bars, 0:09.3") and tab.is_disabled("Undo")
  select(tab, 2)
  enter(tab, "Tempo", "40")
  expect tab.is_visible("accel. to 60")
}

test "a glide isn't written across a tempo" {
  tab = open_piece("-, -, quarter=90")
  write_glide(tab, 1, 3, "60")
  expect tab.has_text(css(".toast"), "over bars 1–3 can't have a tempo in bar 3.")
  expect tab.value(goal) == "" and tab.is_disabled("Undo")
}

test "the written track shows how far a glide reaches, which is changed by its last bar" {
  tab = open_piece("quarter=120, to=60, -, [B] to=200")
  select(tab, 2)
  expect [1, 2, 3].map(bar => tab.count(css("#bar-{bar} .reach"))) == [0, 1, 0]
  enter(tab, "Through bar", "3")
  expect [2, 3, 4].map(bar => tab.name_of(css("#bar-{bar} .reach")))
    == ["rit. goes on", "rit. ends", "accel. ends"]
  enter(tab, "Through bar", "4")
  expect tab.has_text(css(".toast"), "That would overlap the rit. or accel. in bar 4.")
  expect tab.value("Through bar") == "3" and tab.texts(css(".cue")) == ["B 0:07.3"]
  enter(tab, "Through bar", "2")
  expect tab.texts(css(".cue")) == ["B 0:06.5"]
}

test "a glide's last bar is given by its number in the parts, or by a pickup's name" {
  tab = open_piece("pickup:1/4, to=60, cut:3/4, pickup:1/4, -")
  select(tab, 2)
  expect tab.value("Through bar") == "1"
  for (typed, shown, ends_in) in [("2", "2", 3), ("3", "3", 5), ("Pickup to 3", "pickup to 3", 4)] {
    enter(tab, "Through bar", typed)
    expect tab.value("Through bar") == shown and tab.count(css("#bar-{ends_in} .reach.ends")) == 1
  }

  enter(tab, "Through bar", each("4", "pickup to 1", "pickup to 2"))
  expect tab.has_text(css(".toast"), "from 1 to 3, or a name such as “pickup to 3”.")
  expect tab.value("Through bar") == "pickup to 3"
  select(tab, 4)
  enter(tab, "Tempo", "90")
  expect tab.has_text(
    css("body"),
    "over bar 1 through the pickup to 3 can't have a tempo in the pickup to 3.",
  )
}

test "a pickup's name isn't cut off there" {
  tab = open_piece("to=60, ~ pickup:1/4, -")
  expect not tab.overflows_horizontally("Through bar")
}

test "a glide's last bar is given by its typed number, and not by one that's skipped" {
  tab = open_piece("#57 [A], -, -, -, #101 [B], -, -, -")
  write_glide(tab, 4, 4, "60")
  expect tab.value("Through bar") == "60"
  enter(tab, "Through bar", "101")
  expect tab.count(css(".reach")) == 2 and tab.count(css("#bar-4 .reach, #bar-5 .reach.ends")) == 2
  enter(tab, "Through bar", each("80", "59", "5", "105"))
  expect tab.has_text(css(".toast"), "Through bar takes the number of a bar (60, 101–104).")
  expect tab.value("Through bar") == "101" and tab.count(css(".reach")) == 2
}

test "that number may be lower than its first bar's, or over 999" {
  tab = open_piece("#50 to=60, #7, #999, -, #10, #20, #30, #40, pickup:1/4, -")
  for (typed, ends_in) in [("7", 2), ("1000", 4), ("pickup to 41", 9)] {
    enter(tab, "Through bar", typed)
    expect tab.value("Through bar") == typed and tab.count(css("#bar-{ends_in} .reach.ends")) == 1
  }

  enter(tab, "Through bar", "8")
  expect tab.has_text(
    css(".toast"),
    "(50, 7, 999–1000, 10, 20, 30, and so on), or a name such as “pickup to 41”.",
  )
}
