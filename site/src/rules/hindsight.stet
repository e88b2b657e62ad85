// Keeps an amendment that chased the weather from turning the minutes before it into a timing
// error.
import ./clock { Time }
import ./findings { Finding, extent, is_judged }
import ./minutes { Minute, compare }
import ./mistimed { explains, find_mistimed }
import ./onset { Record, begins_once }
import ./series { Series }
import ./standards { Standards }
import ./weather { Threshold }

// The times of the minutes that are classed as early or late.
pub fn find_excused(
  findings: [Finding],
  minutes: [Minute],
  series: Series,
  threshold: Threshold,
  reach: Size,
) -> List<Time> {
  proved require every i, minute in minutes { minute.at == minutes[0].at + i }
  claim every minute in minutes {
    result.has(minute.at)
      == (findings.any(it => explains(it, minute, minutes, reach))
        and not stays_missed(minute, findings, series, threshold, reach))
  }

  near = Set.of(find_mistimed(findings, minutes, reach))
  minutes
    .filter(it => near.has(it.at) and not stays_missed(it, findings, series, threshold, reach))
    .map(it => it.at)
}

// Whether this minute was missed before the forecast of a pair that's after the event, and the TAF
// then in force, read as if never replaced, allowed no bad weather in the next `reach` minutes.
pub fn stays_missed(
  minute: Minute,
  findings: [Finding],
  series: Series,
  threshold: Threshold,
  reach: Size,
) -> Bool {
  claim result
    == (minute.is_missed()
      and findings.any(
        it => it.verdict == :after_event
          and it.group.has(:observed, minute.at)
          and it.group.predicted.all(span => minute.at < span.from)
          and not it.group.predicted.is_empty()
      )
      and if series.in_force(minute.at) is some(forecast) {
        every at in minute.at..=minute.at + reach {
          not forecast.outlook(threshold, at).accepts(:bad)
        }
      })

  minute.is_missed()
    and findings.any(it => is_chased(it, minute.at))
    and not (series.in_force(minute.at)?.allows_bad(threshold, minute.at, minute.at + reach)
      else false)
}

fn is_chased(finding: Finding, at: Int) -> Bool {
  finding.verdict == :after_event
    and finding.group.has(:observed, at)
    and extent(finding.group.predicted) is some(predicted)
    and at < predicted.from
}

// A pair is after the event just if the TAF in force at its first predicted minute was issued after
// its weather began, and it says how much later. If a TAF allowed that weather as it began, the
// pair's first observed minute counts instead.
pub spec fn is_dated(finding: Finding, series: Series, record: Record, lull: Int) -> Bool {
  match (extent(finding.group.predicted), extent(finding.group.observed)) {
    (some(predicted), some(observed)) => any began: Time {
      spec from = if series.outlook(record.threshold, began).accepts(:bad) {
        observed.from
      } else {
        began
      }

      record.began_at(began, observed.from, lull) and match series.latest(predicted.from)?.issued {
        some(issued) if issued > from =>
          finding.verdict == :after_event and finding.issued_after == issued - from
        else => finding.verdict != :after_event
      }
    }
    else => finding.verdict != :after_event
  }
}

// Whether a pair's weather began in the shift, unforecast, before its forecast was issued.
pub spec fn was_chased(finding: Finding, series: Series, record: Record, lull: Int) -> Bool {
  extent(finding.group.predicted) is some(predicted)
    and extent(finding.group.observed) is some(observed)
    and series.latest(predicted.from)?.issued is some(issued)
    and any began: Time {
      record.began_at(began, observed.from, lull)
        and not series.outlook(record.threshold, began).accepts(:bad)
        and began < issued
    }
}

// Whether a TAF that was out by a pair's first observed minute allowed bad weather in its first
// predicted minute.
pub spec fn was_foretold(finding: Finding, series: Series, threshold: Threshold) -> Bool {
  extent(finding.group.predicted) is some(predicted)
    and series.bulletins.any(
      it => it.content is :forecast(forecast)
        and forecast.outlook(threshold, predicted.from).accepts(:bad)
        and finding.group.observed.all(weather => (it.issued else weather.from) <= weather.from)
    )
}

pub proof fn hindsight_earns_nothing(
  finding: Finding,
  minutes: [Minute],
  series: Series,
  record: Record,
  standards: Standards,
  runs_on: Bool,
) {
  spec threshold = record.threshold
  spec lull = standards.lull

  require is_judged(finding, minutes, standards.tolerance, runs_on)
  require minutes == compare(record.hours, series, record.logbook, threshold, record.hold, lull)
  require every span in finding.group.predicted {
    minutes.any(it => it.at == span.from and it.outlook.accepts(:bad))
  }

  require every span in finding.group.observed {
    minutes.any(it => it.at == span.from and it.observed == :bad)
  }

  claim is_dated(finding, series, record, lull)
  claim if finding.verdict is :on_time | :early | :late {
    was_foretold(finding, series, threshold) and not was_chased(finding, series, record, lull)
  }

  if extent(finding.group.observed) is some(observed)
      and minutes.first_where(it => it.at == observed.from) is some(first)
      and first.began is some(began) {
    prove first.observed == :bad and record.began_at(began, observed.from, lull)
    prove minutes[began - record.hours.from].at == began
    prove minutes.any(it => it.at == began and it.outlook.accepts(:bad))
      == series.outlook(threshold, began).accepts(:bad)
    prove every other: Time {
      if record.began_at(other, observed.from, lull) { other == began }
    } by {
      begins_once(record, other, began, observed.from, lull)
    }
  }
}
