import test_tabs { open_tab }
import ../helpers {
  add_tafs, cut_kinds, fill, findings, open_empty_shift, problem, scorecard, table_rows,
}

with test_tabs

test "the table lists the forecast, with the share that each spell took up" {
  tab = open_tab("/")
  expect table_rows(tab, "forecast") == [
    "Opening conditions 5 kt 4,000 m 1,200 ft",
    "Gradual change 04:00–05:00 600 m 200 ft",
    "Gradual change 07:00–08:00 7,000 m 2,000 ft",
    "Gradual change 09:00–11:00 15 kt",
    "Temporary spell 11:00–14:00 34 kt Seen 67%, flagged",
    "Temporary spell 13:00–15:00 1,200 m Seen 0%",
  ]
}

test "the table's words are whole in a window 1,280 pixels wide" {
  tab = open_tab("/")
  tab.resize(1280, 800)
  expect cut_kinds(tab) == []
}

test "a new temporary spell turns a miss into a hit" {
  tab = open_tab("/")
  tab.click("Add change")
  fill(tab, [
    ("Kind", "Temporary spell (TEMPO)"),
    ("From", "1300"),
    ("Until", "15:00"),
    ("Cloud base (ft)", "300"),
  ])
  tab.click("Save")
  expect findings(tab).last() == "On time Cloud base" and scorecard(tab) == "3 1 0 1 1 1"
  expect table_rows(tab, "forecast").last() == "Temporary spell 13:00–15:00 300 ft Seen 50%"
}

test "editing a change replaces it, and lengthening a spell lifts its flag" {
  tab = open_tab("/")
  tab.click("Edit temporary spell 11:00–14:00")
  expect tab.value("Wind (kt)") == "34" and tab.value("From") == "11:00"
  tab.type("Until", "15:00")
  tab.click("Save")
  expect scorecard(tab) == "2 1 0 2 1 0" and table_rows(tab, "forecast").size == 6
}

test "a change on the next day stays there when its time is corrected" {
  tab = open_tab("/")
  tab.click("Paste TAF")
  tab.type("TAF", "TAF XMPL 070200Z 0703/0809 14005KT CAVOK BECMG 0804/0806 0300")
  tab.click("Replace the forecast")
  tab.click("Edit gradual change 8 Jan 04:00–8 Jan 06:00")
  tab.type("Until", "07:00")
  tab.click("Save")
  expect table_rows(tab, "forecast")[1] == "Gradual change 8 Jan 04:00–8 Jan 07:00 300 m"
}

test "a change can be typed across the end of a 24-hour shift" {
  tab = open_empty_shift(to: "06:00")
  add_tafs(tab, ["TAF EGXX 0806/0912 GOOD"])
  tab.click("Add change")
  fill(tab, [("From", "14:00"), ("Until", "12:00"), ("Visibility (m)", "300")])
  tab.click("Save")
  expect problem(tab) == "It has to end after it begins."
  fill(tab, [("From", "05:00"), ("Until", "07:00")])
  tab.click("Save")
  expect problem(tab) == ""
  expect table_rows(tab, "forecast")[1] == "Gradual change 05:00–9 Jan 07:00 300 m"
}

test "a change that clashes is refused, and what was typed stays until it's canceled" {
  tab = open_tab("/")
  tab.click("Add change")
  fill(tab, [("From", "04:30"), ("Until", "06:00")])
  tab.click("Save")
  expect problem(tab) == "Enter a wind, a visibility or a cloud base."
  tab.type("Visibility (m)", "100")
  tab.click("Save")
  expect problem(tab)
    == "That overlaps the gradual change at 04:00, which changes the same element."
  expect tab.value("From") == "04:30"
  tab.click("Cancel")
  tab.click("Add change")
  expect tab.value("From") == "" and tab.is_disabled("Undo")
}

test "the opening conditions need all three elements, and editing them keeps the changes" {
  tab = open_tab("/")
  tab.click("Edit opening conditions")
  tab.type("Cloud base (ft)", "")
  tab.click("Save")
  expect problem(tab) == "A forecast has to open with all three elements."
  tab.click("No ceiling")
  tab.click("Save")
  expect table_rows(tab, "forecast")[0] == "Opening conditions 5 kt 4,000 m No ceiling"
  expect table_rows(tab, "forecast").size == 6
}

test "a double click deletes one change" {
  tab = open_tab("/")
  tab.double_click("Delete temporary spell 11:00–14:00")
  expect table_rows(tab, "forecast").size == 5 and scorecard(tab) == "1 1 0 3 1 0"
}
