import ./helpers { change, forecast_of, logbook_of, series_of, span }
import ./pairing { Link }
import ./series { Bulletin }

type Start = Int where 0 <= it < minutes_a_day
type Length = Int where 1 <= it <= minutes_a_day
type Move = Int where -minutes_a_day <= it <= minutes_a_day

const date = time.Date { year: 2027, month: 1, day: 1 }

// Every time in a shift, in minutes from the midnight that begins `date`.
fn moments(shift: Shift) -> List<Int> {
  midnight = (shift.date.day_number() - date.day_number()) * minutes_a_day
  bulletins = shift.series.bulletins
  spans = bulletins.flat_map(it => (it.forecast()?.changes else []).map(change => change.span))
    + bulletins.filter_map(it => it.period()).map(it => span(it.from, it.to))
    + shift.decisions.flat_map(it => [it.link.predicted, it.link.observed])
  times = shift.logbook.entries.map(it => it.at)
    + bulletins.filter_map(it => it.issued)
    + spans.flat_map(it => [it.from, it.to])
  times.map(at => midnight + at)
}

test "a shift can take any hours that share a minute with its own, and no entry moves in time" (
  start: Start,
  length: Length,
  moved: Move,
  new_length: Length,
) {
  hours = span(start, start + length)
  forecast = Forecast {
    ..forecast_of(9999, [change(:temporary, start - 600, hours.to + 600, 400)]),
    period: span(start - 360, hours.to + 360),
  }

  shift = Shift {
    airfield: "XMPL",
    date,
    hours,
    series: series_of([
      Bulletin { issued: none, content: :forecast(forecast) },
      Bulletin { issued: start - 420, content: :forecast(forecast) },
      Bulletin { issued: hours.to - 1, content: :cancellation(hours) },
    ]),
    logbook: logbook_of([(start - lead_in, 400), (hours.to, 9999)]),
    decisions: [
      Decision {
        element: :wind,
        link: Link { predicted: hours, observed: hours },
        is_paired: true,
      },
    ],
  }

  from = start + moved
  if not hours.overlaps(span(from, from + new_length)) { return }
  clock = from.floor_mod(minutes_a_day)
  details = Shift {
    airfield: "EGNX",
    date: date.plus_days(from.floor_div(minutes_a_day)) else panic("it's only a day away"),
    hours: span(clock, clock + new_length),
  }

  edited = shift.with_details(details)
  expect edited.map(it => moments(it)) == moments(shift)
  expect edited.map(it => Shift { airfield: it.airfield, date: it.date, hours: it.hours })
    == details
}
