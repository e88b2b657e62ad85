// Keeps an amendment that chased the weather from turning the minutes before it into a timing
// error.
import ./clock { Time }
import ./findings { Finding, extent, is_judged }
import ./minutes { Minute }
import ./mistimed { explains, find_mistimed }
import ./series { Series }
import ./weather { Threshold }

// The times of the minutes that are classed as early or late.
pub fn find_excused(
  findings: [Finding],
  minutes: [Minute],
  series: Series,
  threshold: Threshold,
  reach: Size,
) -> List<Time> {
  proved require every i, minute in minutes { minute.at == minutes[0].at + i }
  claim every minute in minutes {
    result.has(minute.at)
      == (findings.any(it => explains(it, minute, minutes, reach))
        and not stays_missed(minute, findings, series, threshold, reach))
  }

  near = Set.of(find_mistimed(findings, minutes, reach))
  minutes
    .filter(it => near.has(it.at) and not stays_missed(it, findings, series, threshold, reach))
    .map(it => it.at)
}

// Whether this minute was missed before the forecast of a pair that's after the event, and the TAF
// then in force, read as if never replaced, allowed no bad weather in the next `reach` minutes.
pub fn stays_missed(
  minute: Minute,
  findings: [Finding],
  series: Series,
  threshold: Threshold,
  reach: Size,
) -> Bool {
  claim result
    == (minute.is_missed()
      and findings.any(
        it => it.verdict == :after_event
          and it.group.has(:observed, minute.at)
          and it.group.predicted.all(span => minute.at < span.from)
          and not it.group.predicted.is_empty()
      )
      and if series.in_force(minute.at) is some(forecast) {
        every at in minute.at..=minute.at + reach {
          not forecast.outlook(threshold, at).accepts(:bad)
        }
      })

  minute.is_missed()
    and findings.any(it => is_chased(it, minute.at))
    and not (series.in_force(minute.at)?.allows_bad(threshold, minute.at, minute.at + reach)
      else false)
}

fn is_chased(finding: Finding, at: Int) -> Bool {
  finding.verdict == :after_event
    and finding.group.has(:observed, at)
    and extent(finding.group.predicted) is some(predicted)
    and at < predicted.from
}

// A pair is after the event just if the TAF in force at its first predicted minute was issued later
// than its first observed minute, and it says how much later.
pub spec fn is_dated(finding: Finding, series: Series) -> Bool {
  match (extent(finding.group.predicted), extent(finding.group.observed)) {
    (some(predicted), some(observed)) => match series.latest(predicted.from)?.issued {
      some(issued) if issued > observed.from =>
        finding.verdict == :after_event and finding.issued_after == issued - observed.from
      else => finding.verdict != :after_event
    }
    else => finding.verdict != :after_event
  }
}

// Whether a TAF that was out by the time that a pair's weather began allowed bad weather in its
// first predicted minute.
pub spec fn was_foretold(finding: Finding, series: Series, threshold: Threshold) -> Bool {
  extent(finding.group.predicted) is some(predicted)
    and series.bulletins.any(
      it => it.content is :forecast(forecast)
        and forecast.outlook(threshold, predicted.from).accepts(:bad)
        and finding.group.observed.all(weather => (it.issued else weather.from) <= weather.from)
    )
}

pub proof fn hindsight_earns_nothing(
  finding: Finding,
  minutes: [Minute],
  series: Series,
  threshold: Threshold,
  tolerance: Size,
  runs_on: Bool,
) {
  require is_judged(finding, minutes, tolerance, runs_on)
  require minutes.all(it => it.issued == series.latest(it.at)?.issued)
  require minutes.all(it => it.outlook == series.outlook(threshold, it.at))
  require every span in finding.group.predicted {
    minutes.any(it => it.at == span.from and it.outlook.accepts(:bad))
  }

  claim is_dated(finding, series)
  claim if finding.verdict is :on_time | :early | :late { was_foretold(finding, series, threshold) }
}
