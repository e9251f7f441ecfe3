// Follows the example in README.md, step by step.
import test_tabs { BrowserTab, css, open_tab, wait }
import ../state/listener { FakeSpeaker, heard }
import ../state/speaker { Speaker }
import ./gestures { chart, looped, looper, played }
import ./hands { Hand }

with test_tabs, Speaker = FakeSpeaker {}

fn readout(tab: BrowserTab) -> Text { tab.texts(css(".readout, .speed")).join(" ") }

test "a newcomer loops a passage, hears it counted in and speed up, and finds its time" {
  set_time_limit(180s)
  tab = open_tab("/")
  tab.set_frame_rate(1)
  expect tab.value("Title") == "Night Ferry"
  expect tab.is_visible("24 bars") and tab.is_visible("42 bars, 1:22.8")

  Hand.mouse.drag(tab, looper, played(15, 1), played(18, 1)).lift()
  expect looped(tab) == "Loop bar 15 (pass 1) to bar 18 (pass 1)" and tab.is_visible("at 70%")

  tab.click("Play")
  wait(2s)
  expect readout(tab) == "Count-in 6/8 = 42 at 70%" and tab.count(css(".lamp")) == 2
  wait(2s)
  expect readout(tab) == "Bar 15, pass 1 6/8 = 42 at 70%"
  expect heard(3) == "| (1428) (1428) | 1428"

  wait(12s)
  expect readout(tab) == "Count-in 6/8 = 45 at 75%"

  // A lap has ten clicks, and a hidden tab draws no frames.
  tab.hide()
  wait(72s)
  tab.show()
  expect [5, 6, 7].map(lap => heard(1, after: 10 * lap)) == ["| (1052)", "| (1000)", "| (1000)"]
  tab.click("Pause")

  expect chart(tab).has("C 0:41.5 15 1 6/8 = 60 4 bars")
}
