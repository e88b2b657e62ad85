import time
import ./rules/forecast { Forecast }
import ./rules/helpers { change, forecast_of, logbook_of, span }
import ./rules/pairing { Decision, Link }
import ./rules/series { Series }
import ./rules/shift { Shift }

const with_one_forecast = `{"standards":{},"shifts":{"old":{"airfield":"XMPL","date":"2027-01-01","hours":{"from":0,"to":60},"forecast":{"opening":{"wind":5,"visibility":400,"cloud":100000},"changes":[{"kind":"temporary","span":{"from":10,"to":20},"amounts":{"visibility":9999}}],"period":{"from":0,"to":90}},"logbook":{"entries":[{"at":5,"readings":{"visibility":{"amount":300,"is_excluded":false}}}]},"decisions":[{"element":"wind","link":{"predicted":{"from":0,"to":1},"observed":{"from":2,"to":3}},"is_paired":true}],"note":"Slow."}}}`

test "a shift that was saved when it could only hold one forecast keeps all of its entries" {
  forecast = Forecast {
    ..forecast_of(400, [change(:temporary, 10, 20, 9999)]),
    period: span(0, 90),
  }

  link = Link { predicted: span(0, 1), observed: span(2, 3) }
  archive = read_backup(with_one_forecast)
  expect archive.shifts["old"] == Shift {
    airfield: "XMPL",
    date: time.Date { year: 2027, month: 1, day: 1 },
    hours: span(0, 60),
    series: Series.of(forecast),
    logbook: logbook_of([(5, 300)]),
    decisions: [Decision { element: :wind, link, is_paired: true }],
    note: "Slow.",
  }

  expect read_backup(json.encode(archive)) == archive
}
