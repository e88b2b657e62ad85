// Whole shifts, entered as a forecaster would, that reach beyond the period of their TAF.
import test_tabs { BrowserTab, css, open_tab }
import ../helpers {
  add_tafs, add_weather, coverage, edit_shift, fill, open_empty_shift, outcome, placed,
  report_lines, restored, strip, table_rows,
}

with test_tabs

// The TAF is for good weather until 15:00, and the shift runs on to 18:00.
fn lengthened(fog: (Int, Int)) -> BrowserTab {
  tab = open_empty_shift(to: "15:00")
  add_tafs(tab, ["TAF EGXX 0806/0815 GOOD"])
  edit_shift(tab, [("Until (UTC)", "18:00")])
  add_weather(tab, [fog])
  tab
}

test "fog after a TAF has run out is no miss, even after a reload or from a backup" {
  expected = "0 0 0 0 0 0: Right, good 540; Not scored 180"
  tab = lengthened((1600, 1800))
  expect outcome(tab) == expected
  tab.reload()
  expect outcome(tab) == expected
  tab.click("All shifts")
  expect table_rows(tab, "archive")[0] == "8 Jan 2027 06:00–18:00 EGXX 0 0 0 0 0 0 100%"
  tab.click("Download a backup")
  expect outcome(restored(tab.downloads()[0].text())) == expected
}

test "a miss ends where its TAF does" {
  tab = lengthened((1400, 1800))
  expect outcome(tab)
    == "0 0 0 1 0 0: Miss Visibility; Observed 14:00–15:00; Right, good 480; Missed 60; Not scored 180"
  expect tab.texts(css(".finding p")) == ["Bad weather went unforecast for 1 h."]
}

test "neither end of a shift is scored outside the period, whatever else is edited" {
  expected = "1 0 0 0 0 0: On time Visibility; Forecast 09:00–15:00; Observed 09:00–15:00; Right, bad 360; Not scored 360"
  tab = open_empty_shift(from: "09:00", to: "15:00")
  add_tafs(tab, ["TAF EGXX 0809/0815 FOG"])
  edit_shift(tab, [("From (UTC)", "06:00"), ("Until (UTC)", "18:00")])
  add_weather(tab, [(900, 1500)])
  expect outcome(tab) == expected
  expect strip(tab, "visibility")
    == ["06:00–09:00 Not scored", "09:00–15:00 Right, bad", "15:00–18:00 Not scored"]

  tab.click("Edit opening conditions")
  tab.type("Wind (kt)", "10")
  tab.click("Save")
  expect outcome(tab) == expected

  tab.click("Add change")
  fill(tab, [("From", "16:00"), ("Until", "17:00"), ("Wind (kt)", "40")])
  tab.click("Save")
  expect outcome(tab) == expected
  tab.click("Delete gradual change 16:00–17:00")
  expect outcome(tab) == expected

  edit_shift(tab, [("Date", "2027-01-09")])
  expect tab.is_visible("EGXX · 9 Jan 2027") and outcome(tab) == expected
}

test "the page and the report give a TAF's period, and say why other hours aren't scored" {
  period = "Its period is 8 Jan 06:00–15:00. It was in force 06:00–15:00."
  reason = "The minutes of 15:00–18:00 are outside the TAF's period, so they aren't scored."
  tab = lengthened((1600, 1800))
  expect coverage(tab, "forecast") == [period] and coverage(tab, "findings") == [reason]
  expect tab.texts(css(".findings .nothing"))
    == ["In the hours that were reviewed, no bad weather was forecast, and none was observed."]
  expect report_lines(tab)[1..6] == ["", "TAF with no issue time. {period}", "", reason, ""]
  tab.type("Minute to inspect", "899")
  expect tab.texts(css(".lane-visibility .readout > *"))
    == ["14:59", "TAF with no issue time", "Forecast 10 km+", "Observed 10 km+", "Right, good"]
  tab.type("Minute to inspect", "900")
  expect tab.texts(css(".lane-visibility .readout > *"))
    == ["15:00", "Outside the TAF's period", "Observed 10 km+", "Not scored"]

  edit_shift(tab, [("Date", "2027-01-09"), ("From (UTC)", "05:00")])
  expect coverage(tab, "forecast")
    == ["Its period is 9 Jan 06:00–15:00. It was in force 06:00–15:00."]
  expect coverage(tab, "findings") == [
    "The minutes of 05:00–06:00 and 15:00–18:00 are outside the TAF's period, so they aren't scored.",
  ]
}

test "the chart draws no forecast outside its period" {
  tab = open_empty_shift(from: "09:00", to: "15:00")
  add_tafs(tab, ["TAF EGXX 0809/0815 24010KT CAVOK TEMPO 0814/0817 24030KT"])
  edit_shift(tab, [("From (UTC)", "06:00"), ("Until (UTC)", "18:00")])
  expect tab.attribute(css(".lane-wind .forecast-line"), "d") == "M180 75.0H540"
  expect placed(tab, "wind", ".lane-wind .band") == ["480 60"]
}

const missed = "0 0 0 1 0 0: Miss Visibility; Observed 16:00–18:00; Right, good 600; Missed 120"

test "another TAF with no issue time replaces the first, and brings its own period" {
  tab = lengthened((1600, 1800))
  tab.click("Paste TAF")
  tab.type("TAF", "TAF EGXX 0806/0906 24008KT 9999 BKN020")
  tab.click("Replace the forecast")
  expect outcome(tab) == missed and coverage(tab, "findings") == []
  expect coverage(tab, "forecast")
    == ["Its period is 8 Jan 06:00–9 Jan 06:00. It was in force 06:00–18:00."]
}

test "a typed forecast covers any hours" {
  tab = open_empty_shift(to: "15:00")
  tab.click("Enter forecast")
  fill(tab, [("Wind (kt)", "8"), ("Visibility (m)", "9999"), ("Cloud base (ft)", "2000")])
  tab.click("Save")
  edit_shift(tab, [("Until (UTC)", "18:00")])
  add_weather(tab, [(1600, 1800)])
  expect outcome(tab) == missed and coverage(tab, "findings") == []
  expect coverage(tab, "forecast") == ["It covers any hours. It was in force 06:00–18:00."]
  expect not report_lines(tab).any(line => line.contains("TAF"))
}

// A TAF for 06:00–15:00 in a shift that was then lengthened, as it was saved before periods were.
const saved_without_period = `{"standards":{"limits":{"wind":25,"visibility":1500,"cloud":500},"spell_share":50,"hold":60,"lull":30,"tolerance":30,"reach":180},"shifts":{"old":{"airfield":"EGXX","date":"2027-01-08","hours":{"from":360,"to":1080},"forecast":{"opening":{"wind":8,"visibility":10000,"cloud":2000},"changes":[]},"logbook":{"entries":[]},"decisions":[],"note":""}}}`

test "a forecast that was saved without a period still opens, and covers any hours" {
  tab = open_tab("/")
  tab.store(:local, "archive", saved_without_period)
  tab.reload()
  add_weather(tab, [(1600, 1800)])
  expect outcome(tab) == missed

  other = restored(saved_without_period)
  add_weather(other, [(1600, 1800)])
  expect outcome(other) == missed
}
