import test_tabs { BrowserTab, becomes_true, css, open_tab, role }
import ../rules/shorthand { plain_bars }
import ../state/listener { FakeSpeaker }
import ../state/speaker { Speaker }
import ./gestures { is_in_sight, looped, looper, open_piece, order, pick, played, select }
import ./hands { Hand }

with test_tabs, Speaker = FakeSpeaker {}

test "Space plays and pauses once for each press, and doesn't press the last button again" {
  tab = open_piece(plain_bars(2))
  tab.click("Ends here")
  tab.key_down("space")
  tab.key_repeat("space")
  tab.key_up("space")
  expect tab.is_visible("Pause") and order(tab) == "1 1 2"
  tab.press_in("Pause", "space")
  expect tab.is_visible("Play")
}

test "fields, checkboxes and menus keep their own keys" {
  tab = open_piece(plain_bars(2))
  tab.type("Rehearsal mark", "old 0")
  tab.press_in("Before every lap", "space")
  expect not tab.is_checked("Before every lap")
  tab.click("Pieces")
  tab.press("d")
  expect tab.is_visible("Play") and order(tab) == "1 2" and looped(tab) == ""
}

test "the keys that the help lists edit and loop the selected bars" {
  tab = open_piece("-, |: :|")
  tab.click("Help")
  expect tab.has_text(css("dialog"), "Loop the selected bars")
  expect tab.has_text(css("dialog"), "Delete and D change bars only while you're in “As written”")
  tab.click("Close")
  select(tab, 2)
  for (key, expected) in [
    ("d", "1 2 2 3 3"), ("delete", "1 2 2"), ("ctrl+z", "1 2 2 3 3"), ("ctrl+shift+z", "1 2 2"),
  ] {
    tab.press(key)
    expect order(tab) == expected
  }

  tab.press("l")
  expect looped(tab) == "Loop bar 2 (pass 1) to bar 2 (pass 2)"
}

test "Delete and D change no bar after a loop is dragged, or a mark or Play is pressed" {
  tab = open_piece("[A], {plain_bars(15)}")
  Hand.mouse.drag(tab, looper, played(11, 1), played(14, 1)).lift()
  if each(none, some("Loop A, pass 1"), some("Play")) is some(control) { tab.click(control) }
  for key in ["delete", "d"] {
    tab.press(key)
    expect tab.count(css(".bar")) == 16 and tab.texts(css("#bar-1 .mark")) == ["A"]
    expect tab.is_disabled("Undo")
  }

  select(tab, 5)
  tab.press("delete")
  expect tab.count(css(".bar")) == 15
  tab.press("d")
  expect tab.count(css(".bar")) == 16
}

const places_for_bars = ["#bar-3", "#written-title", "#inspector-title", ".visit"]

const other_places = [
  "#lane li:nth-child(3)", "#played-title", ".ruler", ".cue", ".play", ".lamps", ".invitation",
  ".count-in label", ".toolbar img",
]

test "Delete and D change bars just when the last press was in As written or the bars' panel" {
  set_time_limit(120s)
  hand = each(Hand.mouse, Hand.finger)
  tab = open_piece("[A], -, -, -")
  tab.set_frame_rate(2)
  tab.press("delete")
  expect tab.is_disabled("Undo")

  // She comes to each place from the other kind.
  for place in other_places[..] + places_for_bars[..] {
    is_for_bars = places_for_bars.has(place)
    tab.click(css(if is_for_bars { "#played-title" } else { "#bar-3" }))
    hand.press(tab, css(place))
    tab.press("d")
    expect (place, tab.count(css(".bar"))) == (place, if is_for_bars { 5 } else { 4 })
    tab.press("delete")
    expect (place, tab.count(css(".bar"))) == (place, 4)
    if looped(tab) != "" { tab.click("Clear the loop") }
  }
}

test "a finger's drag in As played leaves As written, as far as the keys go" {
  tab = open_piece("[A], -, -, -")
  select(tab, 1)
  Hand.finger.drag(tab, looper, played(2, 1), played(3, 1)).lift()
  tab.press("delete")
  expect looped(tab) == "Loop bar 2 (pass 1) to bar 3 (pass 1)" and tab.is_disabled("Undo")
}

test "the help explains a rit., and a repeat under a last ending" {
  tab = open_tab("/")
  tab.click("Help")
  expect tab.has_text(css("dialog"), "select its bars and type its goal")
  expect tab.has_text(css("dialog"), "A repeat may start on any bar of a last ending")
}

test "the help says which repeats are played after a jump" {
  tab = open_tab("/")
  tab.click("Help")
  for words in ["only up to its own bar", "new after a jump still takes its repeats"] {
    expect tab.has_text(css("dialog"), words)
  }
}

test "the help explains pickups, cut bars and fermatas, and an example has them" {
  tab = open_tab("/")
  pick(tab, "Minuet and Trio")
  expect tab.is_visible("pickup to 9")
    and tab.texts(css("#bar-27")) == ["cut to 2/4 +2 24 D.C. al Fine"]
  tab.click("Help")
  for words in ["a cut bar only the start", "“pickup to 9”", "For a fermata, give its beat"] {
    expect tab.has_text(css("dialog"), words)
  }
}

test "the help explains bar numbers" {
  tab = open_tab("/")
  tab.click("Help")
  for words in ["type its number, from 1 to 999", "Two bars can't share a number"] {
    expect tab.has_text(css("dialog"), words)
  }
}

fn shows_top_of_help(tab: BrowserTab) -> Bool {
  is_in_sight(tab, css("h2", text: "How the signs are read"))
    and is_in_sight(tab, css("dialog li", showing: "A repeat with no start"))
}

test "the help opens at its top, in a window or on a phone" {
  (width, height, hand) =
    each((1366, 768, Hand.mouse), (390, 844, Hand.finger), (844, 390, Hand.finger))
  tab = open_tab("/")
  tab.resize(width, height)
  hand.press(tab, "Help")
  expect shows_top_of_help(tab)
}

test "the help is back at its top after it's been read to its end" {
  tab = open_tab("/")
  tab.resize(390, 844)
  tab.tap("Help")
  tab.scroll_by(css("dialog"), 0.0, 5000.0)
  expect is_in_sight(tab, "Close") and not shows_top_of_help(tab)
  tab.tap("Close")
  tab.tap("Help")
  expect shows_top_of_help(tab)
}

test "the keys alone open, scroll and close the help, and change no bar meanwhile" {
  tab = open_piece(plain_bars(16))
  tab.resize(1366, 768)
  select(tab, 3)
  tab.press("shift+tab")
  expect tab.is_focused(role(:button, "Help"))
  tab.press("enter")
  expect shows_top_of_help(tab) and not is_in_sight(tab, "Close")
  tab.press("delete")
  tab.press("end")
  expect becomes_true(5s, () => is_in_sight(tab, "Close"))
  tab.press("tab")
  expect tab.is_focused("Close")
  tab.press("delete")
  tab.press(each("escape", "enter"))
  expect tab.count(css("dialog")) == 0 and tab.is_focused(role(:button, "Help"))
  expect tab.count(css(".bar")) == 16 and tab.is_disabled("Undo")
}
