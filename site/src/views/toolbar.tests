import test_tabs { css, open_tab }
import ./gestures { enter }

with test_tabs

test "edits can be undone and redone, and are still there after a reload" {
  tab = open_tab("/")
  enter(tab, "Title", "Day Ferry")
  enter(tab, "Tempo", "90")
  tab.click("Undo")
  tab.click("Undo")
  expect tab.value("Title") == "Night Ferry" and tab.is_disabled("Undo")
  tab.click("Redo")
  tab.reload()
  expect (tab.value("Title"), tab.value("Tempo")) == ("Day Ferry", "120")
}

test "two tabs keep each other's work, and can't undo it" {
  (one, other) = (open_tab("/"), open_tab("/"))
  one.type("Title", "Day Ferry")
  other.type("Tempo", "90")
  one.press("enter")
  other.press("enter")
  for tab in [one, other] {
    expect (tab.value("Title"), tab.value("Tempo")) == ("Day Ferry", "90")
  }

  expect one.is_disabled("Undo")
}
