import ./helpers { forecast_of, series_of, span, taf }

// The visibility that's forecast for each of these minutes, or 0 if no TAF is in force.
fn forecast_at(series: Series, times: [Int]) -> List<Int> {
  times.map(at => series.in_force(at)?.opening.visibility else 0)
}

test "a TAF takes over at its issue time or the start of its period, whichever is later" {
  series = series_of([taf(20, span(0, 900), 1), taf(240, span(300, 900), 2)])
  expect forecast_at(series, [19, 20, 299, 300, 899, 900]) == [0, 1, 1, 2, 2, 0]
}

test "an amendment outranks a TAF that was issued before it, even one that begins later" {
  (routine, amendment) = (taf(240, span(300, 900), 2), taf(260, span(0, 600), 3))
  series = series_of([amendment, routine])
  expect forecast_at(series, [259, 260, 300]) == [0, 3, 3]
  expect series.turn_of(routine, span(0, 720)) is none
  expect series.turn_of(amendment, span(0, 720)) == span(260, 720)
}

test "an earlier TAF never comes back once a later one has run out or canceled it" {
  first = taf(0, span(0, 900), 1)
  expect forecast_at(series_of([first, taf(100, span(0, 200), 2)]), [199, 200]) == [2, 0]
  canceled = series_of([first, Bulletin { issued: 100, content: :cancellation(span(0, 200)) }])
  expect forecast_at(canceled, [99, 100, 200]) == [1, 0, 0]
}

test "a forecast with no issue time comes first, and another replaces it" {
  var series = Series.of(forecast_of(1, []))
  series.put(taf(-2880, span(300, 900), 2))
  expect forecast_at(series, [-2880, 299, 300]) == [1, 1, 2]
  series.put(taf(none, span(100, 900), 3))
  expect forecast_at(series, [99, 100, 300]) == [0, 3, 2] and series.bulletins.size == 2
  series.remove(none)
  expect forecast_at(series, [100, 300]) == [0, 2]
}
