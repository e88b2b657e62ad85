import test_tabs { css, open_tab }
import ./helpers { findings, scorecard, strip }

with test_tabs

test "excluding a faulty reading takes away its miss, and leaves its minutes unscored" {
  tab = open_tab("/")
  tab.click("Wind dot at 04:20")
  expect scorecard(tab) == "2 1 0 1 1 1" and not findings(tab).has("Miss Wind")
  expect strip(tab, "wind")[1] == "04:20–04:50 Not scored"
  expect tab.texts(css(".score strong")) == ["100%", "81%", "88%"]
  tab.reload()
  expect scorecard(tab) == "2 1 0 1 1 1"
  tab.click("Wind dot at 04:20")
  expect scorecard(tab) == "2 1 0 2 1 1"
}

test "a change can be undone and redone, by button or by key" {
  tab = open_tab("/")
  expect tab.is_disabled("Undo") and tab.is_disabled("Redo")
  tab.click("Wind dot at 04:20")
  tab.click("Undo")
  expect scorecard(tab) == "2 1 0 2 1 1" and tab.is_disabled("Undo")
  tab.click("Redo")
  expect scorecard(tab) == "2 1 0 1 1 1"
  tab.press("ctrl+z")
  expect scorecard(tab) == "2 1 0 2 1 1"
  tab.press("ctrl+shift+z")
  expect scorecard(tab) == "2 1 0 1 1 1"
}

test "two tabs keep each other's changes, and neither can undo the other's" {
  (first, second) = (open_tab("/"), open_tab("/"))
  first.click("Wind dot at 04:20")
  second.click("Cloud base dot at 13:20")
  expect strip(second, "wind")[1] == "04:20–04:50 Not scored"
  expect strip(first, "cloud").has("13:20–13:50 Not scored")
  expect first.is_disabled("Undo") and not second.is_disabled("Undo")
}

test "the page says so if what was saved can't be read" {
  tab = open_tab("/")
  expect tab.count(css("main .alert")) == 0
  tab.store(:local, "archive", "\{")
  tab.reload()
  expect tab.has_text(css("main .alert"), "can't be read")
}
