import test_tabs { css, open_tab }
import ../helpers { fill, findings, heading, problem, scorecard, start_shift, strip, table_rows }

with test_tabs

test "a night shift can be entered by hand and reviewed" {
  tab = open_tab("/")
  start_shift(tab, "egnx", "2026-12-31", "22:00", "04:00")
  expect heading(tab) == "EGNX · 31 Dec 2026" and scorecard(tab) == "0 0 0 0 0 0"
  tab.click("Enter forecast")
  fill(tab, [("Wind (kt)", "10"), ("Visibility (m)", "9999"), ("Cloud base (ft)", "3000")])
  tab.click("Save")
  tab.click("Add change")
  fill(tab, [("Kind", "Sudden change (FM)"), ("From", "01:00"), ("Wind (kt)", "30")])
  tab.click("Save")
  for at in ["23:30", "00:30"] {
    tab.click("Add observation")
    fill(tab, [("Time (UTC)", at), ("Wind (kt)", "25")])
    tab.click("Save")
  }

  tab.reload()
  expect findings(tab) == ["Late Wind"]
  expect tab.is_visible(
    "The forecast was 1 h 30 min late for the start, and can't be timed for the end."
  )
  expect strip(tab, "wind") == [
    "22:00–23:30 Not scored",
    "23:30–01:00 Early or late",
    "01:00–01:30 Right, bad",
    "01:30–04:00 Not scored",
  ]
  expect strip(tab, "cloud") == ["22:00–04:00 Not scored"]
}

test "a shift needs an airfield's code, and its hours can't move away from its entries" {
  tab = open_tab("/")
  tab.click("Edit shift")
  tab.type("Airfield", "Heathrow")
  tab.click("Save")
  expect problem(tab) == "Give the airfield's four-letter code, such as EGLL."
  fill(tab, [("Airfield", "EGLL"), ("From (UTC)", "15:00"), ("Until (UTC)", "20:00")])
  tab.click("Save")
  expect problem(tab).starts_with("Those hours would leave out")
  tab.type("From (UTC)", "10:00")
  tab.click("Save")
  expect heading(tab) == "EGLL · 7 Jan 2027" and scorecard(tab) == "1 0 0 1 1 1"
}

test "a shift's start can cross midnight, and its entries keep their dates" {
  tab = open_tab("/")
  start_shift(tab, "EGNX", "2027-01-08", "00:00", "00:00")
  tab.click("Paste METARs")
  tab.type("METARs", "EGNX 080600Z 24030KT\nEGNX 082310Z 24010KT")
  tab.click("Add them")
  tab.click("Edit shift")
  fill(tab, [("Date", "2027-01-07"), ("From (UTC)", "23:00"), ("Until (UTC)", "23:00")])
  tab.click("Save")
  expect table_rows(tab, "observations") == ["06:00 30 kt", "8 Jan 23:10 10 kt"]
}

test "the part of a night shift that's after midnight can be reviewed by itself" {
  tab = open_tab("/")
  tab.type("Open shift", "XMPL, 5 Jan 2027, 18:00–06:00")
  tab.click("Edit shift")
  fill(tab, [("Date", "2027-01-06"), ("From (UTC)", "00:00")])
  tab.click("Save")
  expect heading(tab) == "XMPL · 6 Jan 2027"
  expect strip(tab, "wind")
    == ["00:00–02:50 Right, bad", "02:50–04:00 Early or late", "04:00–06:00 Right, good"]
}

test "a wrong date can be corrected, and the entries go with it" {
  tab = open_tab("/")
  tab.click("Edit shift")
  tab.type("Date", "2027-01-08")
  tab.click("Save")
  expect heading(tab) == "XMPL · 8 Jan 2027" and scorecard(tab) == "2 1 0 2 1 1"
}

test "undo goes back to the shift that was changed" {
  tab = open_tab("/")
  tab.click("Wind dot at 04:20")
  tab.type("Open shift", "XMPL, 5 Jan 2027, 18:00–06:00")
  expect heading(tab) == "XMPL · 5 Jan 2027"
  tab.click("Undo")
  expect heading(tab) == "XMPL · 7 Jan 2027" and scorecard(tab) == "2 1 0 2 1 1"
}

test "deleting every shift leaves a way to start, and can be undone" {
  tab = open_tab("/")
  for _ in 0..3 {
    tab.click("Delete shift")
    tab.click(css("dialog button", text: "Delete"))
  }

  expect heading(tab) == "No shifts yet" and tab.is_visible("Start a shift")
  tab.click("Undo")
  expect heading(tab) == "XMPL · 4 Jan 2027"
}

test "a shift from another tab doesn't take the place of the open one" {
  (first, second) = (open_tab("/"), open_tab("/"))
  start_shift(second, "EGNX", "2027-02-01", "06:00", "18:00")
  expect first.count(css(".top-bar option")) == 4 and heading(first) == "XMPL · 7 Jan 2027"
}
