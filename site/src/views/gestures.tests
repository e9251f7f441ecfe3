// Steps and questions that the page tests share.
import json
import test_tabs { BrowserTab, css, open_blank_tab }
import ../rules/score { Score }
import ../rules/shorthand { score_of }

pub const looper = css(".looper")

pub fn played(bar: Int, pass: Int) -> Text { css("#lane [aria-label='Bar {bar}, pass {pass}']") }

pub fn looped(tab: BrowserTab) -> Text { tab.texts(css(".summary p")).join("") }

// Saves a shelf, given the JSON of each piece, and opens the page. The last of the pieces is open.
pub fn open_saved(pieces: [Text]) -> BrowserTab {
  tab = open_blank_tab()
  tab.store(:local, "pieces", "\{\"open\": {pieces.size - 1}, \"pieces\": [{pieces.join(",")}]}")
  tab.visit("/")
  tab
}

pub fn open_pieces(pieces: [Score]) -> BrowserTab { open_saved(pieces.map(it => json.encode(it))) }

// Opens the page with a piece that's given in shorthand.
pub fn open_piece(written: Str) -> BrowserTab { open_pieces([score_of(written)]) }

pub fn select(tab: BrowserTab, bar: Int) { tab.click(css("#bar-{bar}")) }

pub fn enter(tab: BrowserTab, field: Str, text: Str) {
  tab.type(field, text)
  tab.press("enter")
}

pub fn order(tab: BrowserTab) -> Text { tab.texts(css("#lane b")).join(" ") }

pub fn pick(tab: BrowserTab, item: Str) {
  tab.click("Pieces")
  tab.click(item)
}

pub fn chart(tab: BrowserTab) -> List<Text> {
  tab.click("Chart")
  rows = tab.texts(css("dialog tbody tr", showing: ":")) + tab.texts(css(".total"))
  tab.click("Close")
  rows
}

// Whether all of the target's height shows in the open dialog.
pub fn is_in_sight(tab: BrowserTab, target: Str) -> Bool {
  (frame, box) = (tab.bounding_box(css("dialog")), tab.bounding_box(target))
  frame.y <= box.y and box.y + box.height <= frame.y + frame.height
}
