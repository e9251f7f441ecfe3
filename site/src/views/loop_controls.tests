import test_tabs { BrowserTab, css, open_tab, role, wait }
import ../state/listener { FakeSpeaker, heard }
import ../state/speaker { Speaker }
import ./gestures { looped }

with test_tabs, Speaker = FakeSpeaker {}

// C is four bars of 6/8, with a beat a second at full speed.
fn practicing_c() -> BrowserTab {
  tab = open_tab("/")
  tab.set_frame_rate(4)
  tab.click("Loop C, pass 1")
  tab.type("Start %", "50")
  tab.type("Step %", "30")
  tab.press("enter")
  tab
}

fn speed(tab: BrowserTab) -> List<Text> {
  tab.texts(css(".readout .marking, .ladder [aria-pressed=true]"))
}

test "a loop is counted in with its own meter and tempo, and gets faster until the goal" {
  tab = practicing_c()
  expect tab.texts(css(".ladder button")) == ["50", "80", "100"]
  expect speed(tab) == ["= 30", "50"]
  tab.click("Play")
  wait(25s)
  expect speed(tab) == ["= 48", "80"]
  expect tab.is_visible("at 80%")
  wait(30s)
  expect speed(tab) == ["= 60", "100"]
  for lap, ms in [2000, 1250, 1000, 1000] {
    expect heard(10, after: 10 * lap) == "| ({ms}) ({ms})" + " | {ms} {ms}".repeat(4)
  }
}

test "Pause keeps the speed that was reached, and Back to the start doesn't" {
  tab = practicing_c()
  tab.click("Play")
  wait(27s)
  tab.click("Pause")
  clicks = Speaker.click.calls.size
  expect tab.texts(css(".readout")) == ["Bar 15, pass 1 6/8 = 48"]
  tab.click("Play")
  wait(5s)
  expect heard(3, after: clicks) == "| (1250) (1250) | 1250"
  tab.click("Back to the start")
  expect speed(tab) == ["= 30", "50"]
}

test "a rung of the ladder goes to its speed, and a new loop starts slowly again" {
  tab = practicing_c()
  tab.click("Play")
  tab.click("100% speed")
  wait(3s)
  expect tab.texts(css(".readout")) == ["Bar 15, pass 1 6/8 = 60"]
  (hushes, clicks) = (Speaker.hush.calls.size, Speaker.click.calls.size)
  tab.click("Loop B, pass 2")
  wait(5s)
  expect Speaker.hush.calls.size > hushes
  expect heard(4, after: clicks) == "| (1000) (1000) (1500) | 1000"
}

test "the count-in can be longer, and only before the first lap" {
  tab = practicing_c()
  tab.type(role(:field, "Count-in"), "Count in 2 bars")
  tab.click("Before every lap")
  tab.click("Play")
  wait(27s)
  expect heard(13) == "| (2000) (2000) ".repeat(2) + "| 2000 2000 ".repeat(4) + "| 1250"
}

test "without its loop, the piece is played as written" {
  tab = practicing_c()
  tab.click("Clear the loop")
  expect looped(tab) == "" and tab.texts(css(".readout")) == ["Bar 15, pass 1 6/8 = 60"]
}

test "settings are kept, and a speed that's out of range isn't taken" {
  tab = practicing_c()
  tab.type("Goal %", "900")
  tab.type("Volume", "30")
  tab.reload()
  tab.click("Loop C, pass 1")
  expect tab.texts(css(".ladder button")) == ["50", "80", "100"]
  expect Speaker.set_volume.calls.last()?.args.percent == 30
}

test "a new goal starts the climb again, so that the speed never leaps" {
  tab = practicing_c()
  tab.click("100% speed")
  tab.type("Goal %", "120")
  tab.press("enter")
  expect tab.texts(css(".ladder button")) == ["50", "80", "110", "120"]
  expect speed(tab) == ["= 30", "50"]
}
