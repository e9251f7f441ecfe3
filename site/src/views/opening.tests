// Whatever is opened to be read starts at its top.
import test_tabs { BrowserTab, css, role }
import ../rules/score { Score }
import ../rules/shorthand { bars_of }
import ./gestures { open_pieces, pick }
import ./hands { Hand }

with test_tabs

// This has the widest title and marks that can be typed.
fn wide_piece() -> Score {
  marks = List.filled_by(20, at => "[WWWWWWWWWW{at.zero_pad(2)}]").join(", ")
  Score { title: "WWWWWWWWW ".repeat(6), bars: bars_of(marks) }
}

// `box` is the part that scrolls, and `top` is the first thing to read in it.
table Opening | button: Str       | item: Str           | box: Str      | top: Str {
  help        | "Help"            | ""                  | "dialog"      | "section:first-child > h2:first-child"
  chart       | "Chart"           | ""                  | "dialog"      | "h2"
  big_beat    | "Show a big beat" | ""                  | "dialog"      | ".place"
  question    | "Pieces"          | "Delete this piece" | "dialog"      | "h2"
  pieces      | "Pieces"          | ""                  | "[role=menu]" | "button:first-child"
  add_bars    | "Add bars"        | ""                  | "[role=menu]" | "button:first-child"
}

// Its first line isn't above its box, and there's nothing to scroll back to.
fn Opening.is_at_top(self, tab: BrowserTab) -> Bool {
  depth = @depth_of_top(tab)
  tab.scroll_by(css(@box), 0.0, -5000.0)
  depth >= 0.0 and @depth_of_top(tab) == depth
}

fn Opening.depth_of_top(self, tab: BrowserTab) -> F64 {
  tab.bounding_box(css("{@box} {@top}")).y - tab.bounding_box(css(@box)).y
}

test "every dialog and menu opens at its top each time, in any window and by any hand" {
  set_time_limit(120s)

  // The last two are small windows, or large ones whose text is much enlarged.
  (width, height) = each((1366, 768), (390, 844), (844, 390), (320, 256), (340, 170))
  tab = open_pieces(List.filled(30, wide_piece()))
  tab.resize(width, height)
  var astray = List<(Opening, Hand)>()
  for opening in Opening.all {
    for hand in Hand.all {
      hand.press(tab, role(:button, opening.button))
      if opening.item != "" { hand.press(tab, opening.item) }
      if not opening.is_at_top(tab) { astray.push((opening, hand)) }
      tab.scroll_by(css(opening.box), 0.0, 5000.0)
      tab.press("escape")
    }
  }

  expect astray == []
}

test "every part of a piece opens at its start, however far the last piece was scrolled" {
  set_time_limit(120s)

  // Each Fine is warned of. The other piece is endless, and names each bar that it circles.
  (written, boxes) = each(
    ("fine" + ", fine".repeat(95), "#sheet #reel .fields .doubts"),
    (List.filled_by(96, at => "#{10 * at + 1}").join(", ") + " DC al-fine", "#sheet .circuit"),
  )
  bars = bars_of(written)
  tab = open_pieces([Score { title: "One", bars }, Score { title: "Two", bars }])
  tab.resize(1366, 600)
  var astray = List<Text>()
  for at, box in boxes.words().list() {
    contents = css("{box} > :first-child")
    start = tab.bounding_box(contents)
    tab.scroll_by(css(box), 500.0, 500.0)
    expect tab.bounding_box(contents) != start
    pick(tab, if at % 2 == 0 { "One" } else { "Two" })
    if tab.bounding_box(contents) != start { astray.push(box) }
  }

  expect astray == []
}
