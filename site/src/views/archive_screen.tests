import test_tabs { css, open_tab, wait }
import ../helpers { heading, scorecard, start_shift, table_rows }

with test_tabs

test "a shift's minutes are counted by class, and add up to its length" {
  tab = open_tab("/")
  expect tab.texts(css(".of-visibility dl > div")) == [
    "Right, good 250",
    "Right, bad 70",
    "Either allowed 240",
    "Early or late 130",
    "Not scored 30",
    "All minutes 720",
  ]
  whole = tab.bounding_box(css(".of-visibility .shares")).width
  bars = tab.bounding_boxes(css(".of-visibility .shares span"))
  expect bars.map(bar => (bar.width / whole * 720.0).to_fixed(0))
    == ["250", "70", "240", "130", "30"]
  expect tab.texts(css(".of-visibility .hint")) == ["1 start timed: 50 min early."]
}

test "all the shifts are listed and added up" {
  tab = open_tab("/")
  tab.click("All shifts")

  // Of their scored minutes, 1,890 of 2,130 were right, 2,020 of 2,160 and 1,800 of 1,800.
  expect table_rows(tab, "archive") == [
    "7 Jan 2027 03:00–15:00 XMPL 2 1 0 2 1 1 88%",
    "5 Jan 2027 18:00–06:00 XMPL 2 1 0 0 0 0 93%",
    "4 Jan 2027 06:00–18:00 XMPL 1 0 0 0 0 0 100%",
  ]
  expect scorecard(tab) == "5 2 0 2 1 1"
  expect tab.texts(css(".of-wind .hint")) == ["2 starts timed: 35 min late on average."]

  // The stratus of 4 January was there before its shift began, so its start isn't timed.
  expect tab.texts(css(".of-cloud .hint")) == ["2 starts timed: on time on average."]
  expect tab.texts(css(".total dd")) == ["2,160", "2,160", "2,160"]
  tab.click("Open XMPL, 5 Jan 2027, 18:00–06:00")
  expect heading(tab) == "XMPL · 5 Jan 2027"
}

test "the totals follow the search, and a new shift opens from the list" {
  tab = open_tab("/")
  tab.click("All shifts")
  start_shift(tab, "EGNX", "2027-01-08", "06:00", "18:00")
  expect heading(tab) == "EGNX · 8 Jan 2027"
  tab.click("All shifts")
  tab.type(css("input[type=search]"), "EGNX")
  wait(1s)
  expect tab.is_visible("Totals for 1 of 4 shifts") and scorecard(tab) == "0 0 0 0 0 0"
}

test "a new threshold rescores the past shifts too" {
  tab = open_tab("/")
  tab.click("All shifts")
  tab.click("Thresholds")
  tab.type("A forecast is on time within", "80")
  tab.type("A temporary spell may take up", "20")
  tab.click("Save")

  // The fog of 7 January was 80 minutes out, and the gale of 5 January 70. The spells of 5 January
  // took up 31% for both visibility and cloud, and that of 4 January took up 25%.
  expect table_rows(tab, "archive") == [
    "7 Jan 2027 03:00–15:00 XMPL 3 0 0 2 1 1 88%",
    "5 Jan 2027 18:00–06:00 XMPL 3 0 0 0 0 2 93%",
    "4 Jan 2027 06:00–18:00 XMPL 1 0 0 0 0 1 100%",
  ]
  expect scorecard(tab) == "7 0 0 2 1 4"
}

test "the totals are those of the shifts that match the search" {
  tab = open_tab("/")
  tab.click("All shifts")
  tab.type(css("input[type=search]"), "18:00–06:00")
  wait(1s)
  expect tab.is_visible("Totals for 1 of 3 shifts") and scorecard(tab) == "2 1 0 0 0 0"
  expect tab.texts(css(".total dd")) == ["720", "720", "720"]
}
