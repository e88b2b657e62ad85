import test_tabs { css, open_tab }

with test_tabs

test "the slider says what was forecast and observed in a minute" {
  tab = open_tab("/")
  tab.type("Minute to inspect", "450")
  expect tab.texts(css(".lane-visibility .readout > *")) == [
    "07:30",
    "TAF of 02:00",
    "Forecast 600 m becoming 7,000 m",
    "Observed 250 m",
    "Either allowed",
  ]
  tab.type("Minute to inspect", "665")
  expect tab.texts(css(".lane-wind .readout > *")) == [
    "11:05",
    "TAF of 02:00",
    "Forecast 15 kt, at times 34 kt",
    "Observed 18 kt",
    "Either allowed",
  ]
  expect tab.texts(css(".lane-visibility .readout > *"))
    == ["11:05", "TAF of 02:00", "Forecast 7,000 m", "Not scored"]
}

test "the cursor follows the pointer across a chart, and goes when it leaves" {
  tab = open_tab("/")
  chart = css(".lane-wind .chart")
  tab.point_at(chart, tab.bounding_box(chart).width * 360.5 / 720.0, 10.0)
  expect tab.texts(css(".readout strong")) == ["09:00", "09:00", "09:00"]
  tab.hover(css("h1"))
  expect tab.count(css(".cursor")) == 0
}
