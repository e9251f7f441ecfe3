// Whatever is opened to be read starts at its top.
import json
import test_tabs { BrowserTab, css, open_blank_tab, role }
import ../rules/score { Score }
import ../rules/shorthand { bars_of }

with test_tabs

// These have the widest title and marks that can be typed.
fn open_long_pieces() -> BrowserTab {
  marks = List.filled_by(20, at => "[WWWWWWWWWW{at.zero_pad(2)}]").join(", ")
  piece = Score { title: "WWWWWWWWW ".repeat(6), bars: bars_of(marks) }
  pieces = json.encode(List.filled(30, piece))
  tab = open_blank_tab()
  tab.store(:local, "pieces", `{"open": 29, "pieces": ` + pieces + "}")
  tab.visit("/")
  tab
}

// `box` is the part that scrolls, and `top` is the first thing to read in it.
table Opening | button: Str       | item: Str           | box: Str      | top: Str {
  help        | "Help"            | ""                  | "dialog"      | "section:first-child > h2:first-child"
  chart       | "Chart"           | ""                  | "dialog"      | "h2"
  big_beat    | "Show a big beat" | ""                  | "dialog"      | ".place"
  question    | "Pieces"          | "Delete this piece" | "dialog"      | "h2"
  pieces      | "Pieces"          | ""                  | "[role=menu]" | "button:first-child"
  add_bars    | "Add bars"        | ""                  | "[role=menu]" | "button:first-child"
}

type Hand = mouse | finger | keys

fn Hand.press(self, tab: BrowserTab, target: Str) {
  match self {
    :mouse => tab.click(target)
    :finger => tab.tap(target)
    :keys => tab.press_in(target, "enter")
  }
}

// Its first line isn't above its box, and there's nothing to scroll back to.
fn Opening.is_at_top(self, tab: BrowserTab) -> Bool {
  depth = @depth_of_top(tab)
  tab.scroll_by(css(@box), 0.0, -5000.0)
  depth >= 0.0 and @depth_of_top(tab) == depth
}

fn Opening.depth_of_top(self, tab: BrowserTab) -> F64 {
  tab.bounding_box(css("{@box} {@top}")).y - tab.bounding_box(css(@box)).y
}

test "every dialog and menu opens at its top each time, in any window and by any hand" {
  set_time_limit(120s)

  // The last two are small windows, or large ones whose text is much enlarged.
  (width, height) = each((1366, 768), (390, 844), (844, 390), (320, 256), (340, 170))
  tab = open_long_pieces()
  tab.resize(width, height)
  var astray = List<(Opening, Hand)>()
  for opening in Opening.all {
    for hand in Hand.all {
      hand.press(tab, role(:button, opening.button))
      if opening.item != "" { hand.press(tab, opening.item) }
      if not opening.is_at_top(tab) { astray.push((opening, hand)) }
      tab.scroll_by(css(opening.box), 0.0, 5000.0)
      tab.press("escape")
    }
  }

  expect astray == []
}
