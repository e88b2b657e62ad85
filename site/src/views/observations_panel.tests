import test_tabs { css, open_tab }
import ../helpers { fill, problem, scorecard, strip, table_rows }

with test_tabs

test "the table lists the readings, and marks those that are bad" {
  tab = open_tab("/")
  expect table_rows(tab, "observations")[..2]
    == ["02:50 4 kt 6,000 m 1,400 ft", "03:20 4 kt 5,000 m 1,100 ft"]
  expect tab.texts(css(".reading.bad"))[..5] == ["68 kt", "300 ft", "200 ft", "700 m", "100 ft"]
}

test "an exclusion survives an edit of another reading, and ends when the reading is corrected" {
  tab = open_tab("/")
  tab.click("Exclude wind 68 kt at 04:20")
  tab.click("Edit observation at 04:20")
  tab.type("Visibility (m)", "3600")
  tab.click("Save")
  expect strip(tab, "wind")[1] == "04:20–04:50 Not scored"
  tab.click("Edit observation at 04:20")
  tab.type("Wind (kt)", "6")
  tab.click("Save")
  expect strip(tab, "wind")[0] == "03:00–11:00 Right, good"
}

test "several observations can be added without leaving the form" {
  tab = open_tab("/")
  tab.click("Add observation")
  fill(tab, [("Time (UTC)", "0505"), ("Visibility (m)", "900")])
  tab.click("Save and add another")
  expect tab.value("Time (UTC)") == "" and tab.is_focused("Time (UTC)")
  tab.type("Time (UTC)", "05:25")
  tab.press("enter")
  expect tab.count(css("dialog")) == 0 and tab.is_visible("Observed 05:05–09:20")
}

test "a time that's taken or outside the shift is refused" {
  tab = open_tab("/")
  tab.click("Edit observation at 03:20")
  tab.type("Time (UTC)", "03:50")
  tab.click("Save")
  expect problem(tab) == "There's already an observation at 03:50."
  tab.type("Time (UTC)", "15:01")
  tab.click("Save")
  expect problem(tab) == "15:01 is outside the shift, which is 03:00–15:00."
  tab.type("Time (UTC)", "03:25")
  tab.click("Save")
  expect table_rows(tab, "observations")[..3].map(row => copy row[..5])
    == ["02:50", "03:25", "03:50"]
}

test "once an observation is deleted, the one before it stands for longer" {
  tab = open_tab("/")
  tab.click("Delete observation at 04:20")
  expect scorecard(tab) == "2 1 0 1 1 1" and strip(tab, "wind")[0] == "03:00–11:00 Right, good"
}
