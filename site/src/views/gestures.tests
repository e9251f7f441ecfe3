// Steps and questions that the page tests share.
import test_tabs { BrowserTab, css }

pub fn played(bar: Int, pass: Int) -> Text { css("#lane [aria-label='Bar {bar}, pass {pass}']") }

// Leaves the pointer down, at the end of the drag.
pub fn begin_drag(tab: BrowserTab, from: Str, to: Str) {
  lane = tab.bounding_box(css(".looper"))
  for step, target in [from, to] {
    box = tab.bounding_box(target)
    tab.point_at(css(".looper"), box.x + box.width / 2.0 - lane.x, 20.0)
    if step == 0 { tab.pointer_down() }
  }
}

pub fn looped(tab: BrowserTab) -> Text { tab.texts(css(".summary p")).join("") }
