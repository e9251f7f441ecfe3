import test_tabs { css, open_tab, wait }
import ../state/listener { FakeSpeaker }
import ../state/speaker { Speaker }

with test_tabs, Speaker = FakeSpeaker {}

test "on a phone, both tracks follow the playhead while the page stays put" {
  tab = open_tab("/")
  tab.resize(390, 800)
  tab.tap(css("#bar-23"))
  tab.tap("Pass 1")
  tab.tap(css("#bar-1"))
  tab.tap("100% speed")
  top = tab.bounding_box(css(".written")).y
  tab.tap("Play")
  wait(100ms)
  expect tab.bounding_box(css("#sheet .playhead")).overlaps(tab.bounding_box(css("#sheet")))
  expect tab.bounding_box(css("#playhead")).overlaps(tab.bounding_box(css("#reel")))
  expect tab.bounding_box(css(".written")).y == top
  expect not tab.overflows_horizontally(css("html"))
}
