import test_tabs { becomes_true, css, open_blank_tab, open_tab, wait }

with test_tabs

test "saved pieces that can't be read are reported, and left alone" {
  tab = open_blank_tab()
  damaged = `{"open": 3, "pieces": []}`
  tab.store(:local, "pieces", damaged)
  tab.visit("/")
  expect tab.has_text(css(".toast"), "couldn't be read") and tab.value("Title") == "Night Ferry"
  expect tab.stored(:local, "pieces") == damaged
}

test "the real speaker can be started and stopped" {
  tab = open_tab("/")

  // Measuring something moves the test to Chromium, which has Web Audio.
  expect not tab.overflows_horizontally(css("html"))
  for _ in 0..2 {
    tab.click("Play")
    expect becomes_true(3s, () => tab.count(css(".lit")) == 1)
    tab.type("Volume", "40")
    tab.click("Pause")
  }
}

test "nothing that's pressed or typed at random breaks the page" {
  set_time_limit(180s)
  tab = open_tab("/")
  tab.set_frame_rate(4)
  tab.run_random_steps(80)
}
