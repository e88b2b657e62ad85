// The rules treat every element alike, so most of their tests use only visibility.
import ./clock { Span, Time }
import ./forecast { Change, Forecast, Kind }
import ./observations { Logbook, Observation, Reading }
import ./series { Bulletin, Series }
import ./weather { Amount, PerElement, Threshold, no_ceiling }

pub const fog_limit = Threshold { element: :visibility, limit: 1500 }

pub fn change(kind: Kind, from: Time, to: Time, visibility: Amount) -> Change {
  Change {
    kind,
    span: Span { from, to },
    amounts: PerElement { wind: none, visibility, cloud: none },
  }
}

pub fn forecast_of(visibility: Amount, take changes: List<Change>) -> Forecast {
  Forecast { opening: PerElement { wind: 5, visibility, cloud: no_ceiling }, changes }
}

pub fn logbook_of(visibilities: [(Time, Amount)]) -> Logbook {
  var logbook = Logbook()
  for (at, amount) in visibilities {
    logbook.put(Observation {
      at,
      readings: PerElement { wind: none, visibility: Reading { amount }, cloud: none },
    })
  }

  logbook
}

pub fn span(from: Time, to: Time) -> Span { Span { from, to } }

// A TAF that forecasts one visibility throughout.
pub fn taf(issued: Time?, period: Span, visibility: Amount) -> Bulletin {
  Bulletin { issued, content: :forecast(Forecast { ..forecast_of(visibility, []), period }) }
}

pub fn series_of(bulletins: [Bulletin]) -> Series {
  var series = Series()
  for bulletin in bulletins { series.put(bulletin) }
  series
}
