import test_tabs { BrowserTab, becomes_true, css, open_tab, role }
import ../rules/shorthand { plain_bars }
import ./gestures { is_in_sight, open_piece, pick, select }
import ./hands { Hand }

with test_tabs

test "the help explains a rit., and a repeat under a last ending" {
  tab = open_tab("/")
  tab.click("Help")
  expect tab.has_text(css("dialog"), "select its bars and type its goal")
  expect tab.has_text(css("dialog"), "A repeat may start on any bar of a last ending")
}

test "the help says which repeats are played after a jump" {
  tab = open_tab("/")
  tab.click("Help")
  for words in ["only up to its own bar", "new after a jump still takes its repeats"] {
    expect tab.has_text(css("dialog"), words)
  }
}

test "the help explains pickups, cut bars and fermatas, and an example has them" {
  tab = open_tab("/")
  pick(tab, "Minuet and Trio")
  expect tab.is_visible("pickup to 9")
    and tab.texts(css("#bar-27")) == ["cut to 2/4 +2 24 D.C. al Fine"]
  tab.click("Help")
  for words in ["a cut bar only the start", "“pickup to 9”", "For a fermata, give its beat"] {
    expect tab.has_text(css("dialog"), words)
  }
}

test "the help explains bar numbers" {
  tab = open_tab("/")
  tab.click("Help")
  for words in ["type its number, from 1 to 999", "Two bars can't share a number"] {
    expect tab.has_text(css("dialog"), words)
  }
}

fn shows_top_of_help(tab: BrowserTab) -> Bool {
  is_in_sight(tab, css("h2", text: "How the signs are read"))
    and is_in_sight(tab, css("dialog li", showing: "A repeat with no start"))
}

test "the help opens at its top, in a window or on a phone" {
  (width, height, hand) =
    each((1366, 768, Hand.mouse), (390, 844, Hand.finger), (844, 390, Hand.finger))
  tab = open_tab("/")
  tab.resize(width, height)
  hand.press(tab, "Help")
  expect shows_top_of_help(tab)
}

test "the help is back at its top after it's been read to its end" {
  tab = open_tab("/")
  tab.resize(390, 844)
  tab.tap("Help")
  tab.scroll_by(css("dialog"), 0.0, 5000.0)
  expect is_in_sight(tab, "Close") and not shows_top_of_help(tab)
  tab.tap("Close")
  tab.tap("Help")
  expect shows_top_of_help(tab)
}

test "the keys alone open, scroll and close the help, and change no bar meanwhile" {
  tab = open_piece(plain_bars(16))
  tab.resize(1366, 768)
  select(tab, 3)
  tab.press("shift+tab")
  expect tab.is_focused(role(:button, "Help"))
  tab.press("enter")
  expect shows_top_of_help(tab) and not is_in_sight(tab, "Close")
  tab.press("delete")
  tab.press("end")
  expect becomes_true(5s, () => is_in_sight(tab, "Close"))
  tab.press("tab")
  expect tab.is_focused("Close")
  tab.press("delete")
  tab.press(each("escape", "enter"))
  expect tab.count(css("dialog")) == 0 and tab.is_focused(role(:button, "Help"))
  expect tab.count(css(".bar")) == 16 and tab.is_disabled("Undo")
}
