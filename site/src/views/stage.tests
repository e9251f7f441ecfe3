import test_tabs { css, open_tab, wait }
import ../state/listener { FakeSpeaker }
import ../state/speaker { Speaker }
import ./gestures { open_piece }

with test_tabs, Speaker = FakeSpeaker {}

test "the big beat shows the mark, the bar and the speed, and plays on when it's closed" {
  tab = open_tab("/")
  tab.click("Loop C, pass 1")
  tab.click("80% speed")
  tab.click("Show a big beat")
  tab.press("space")
  wait(7s)
  expect tab.texts(css(".stage :is(.place, .lit, .readout)"))
    == ["C 2 of 4 80%", "2", "Bar 16, pass 1 6/8 = 48"]
  tab.press("escape")
  expect tab.count(css(".stage")) == 0 and tab.is_visible("Pause")
}

test "Space plays and pauses once for each press, wherever the focus is in the big beat" {
  tab = open_tab("/")
  tab.click("Show a big beat")
  tab.click(css(".stage .readout"))
  if each(true, false) { tab.focus(css(each(".stage .leave", ".stage .play"))) }
  for label in ["Pause", "Play"] {
    tab.key_down("space")
    tab.key_repeat("space")
    tab.key_up("space")
    expect tab.name_of(css(".stage .play")) == label
  }
}

test "the big beat doesn't count a pickup among its mark's bars" {
  tab = open_piece("[A] pickup:1/4, -, cut:3/4, pickup:1/4, -")
  tab.type("Count-in", "0")
  tab.click("Show a big beat")
  tab.press("space")
  var places = List<Text>()
  for pause in [500ms, 1s, 2s, 1s, 1s] {
    wait(pause)
    places.push(tab.texts(css(".place span")).join(""))
  }

  expect places == ["pickup", "1 of 3", "2 of 3", "pickup", "3 of 3"]
}
