// The rule of "After the event": a TAF earns nothing for weather that had begun before its issue.
//
// It decides two things. `issue_delay` says whether a pair is after the event, and by how much, and
// `stays_missed` says which of such a pair's minutes can't be put down to timing. What the first
// has to mean is said below them, in terms of the readings and the TAFs alone.
import ./clock { Span, Time }
import ./findings { Finding, extent, is_judged }
import ./minutes { Minute, compare }
import ./observations { Logbook }
import ./series { Series }
import ./standards { Standards }
import ./weather { Threshold }

// How long after a pair's weather began the TAF of its first predicted minute was issued, or 0 if
// it was issued by then. Weather that was allowed as it began is only dated from its own episode.
pub fn issue_delay(predicted: Span, observed: Span, minutes: [Minute], lull: Size) -> Int {
  issued = minutes.first_where(it => it.at == predicted.from)?.issued else return 0
  began = trace_back(observed.from, minutes, lull)
  was_allowed = minutes.any(it => it.at == began and it.outlook.accepts(:bad))
  max(0, issued - if was_allowed { observed.from } else { began })
}

// When the bad weather that was there at `seen` began, whether or not a TAF was in force. It breaks
// just as an episode does.
fn trace_back(seen: Time, minutes: [Minute], lull: Size) -> Time {
  spec is_in_order = every i, minute in minutes { minute.at == minutes[0].at + i }
  claim is_unbroken(result, seen, minutes, lull)
  claim if is_in_order { not minutes.any(it => leads_into(it, result, lull)) }

  var began = seen
  for minute in reverse minutes {
    if leads_into(minute, began, lull) { began = minute.at }
  }

  began
}

// Whether the weather was bad in this minute, with no more than a lull between it and `at`.
fn leads_into(minute: Minute, at: Time, lull: Size) -> Bool {
  minute.reported == :bad and 0 <= at - minute.at - 1 <= lull
}

// Whether this minute was missed before the forecast of a pair that's after the event, and the TAF
// then in force, read as if never replaced, allowed no bad weather in the next `reach` minutes.
pub fn stays_missed(
  minute: Minute,
  findings: [Finding],
  series: Series,
  threshold: Threshold,
  reach: Size,
) -> Bool {
  claim result
    == (minute.is_missed()
      and findings.any(
        it => it.verdict == :after_event
          and it.group.has(:observed, minute.at)
          and it.group.predicted.all(span => minute.at < span.from)
          and not it.group.predicted.is_empty()
      )
      and if series.in_force(minute.at) is some(forecast) {
        every at in minute.at..=minute.at + reach {
          not forecast.outlook(threshold, at).accepts(:bad)
        }
      })

  minute.is_missed()
    and findings.any(it => precedes_forecast_after_event(it, minute.at))
    and not (series.in_force(minute.at)?.allows_bad(threshold, minute.at, minute.at + reach)
      else false)
}

fn precedes_forecast_after_event(finding: Finding, at: Int) -> Bool {
  finding.verdict == :after_event
    and finding.group.has(:observed, at)
    and extent(finding.group.predicted) is some(predicted)
    and at < predicted.from
}

// All that decides when an element was bad in a shift. No TAF has a part in it.
pub spec data Record { hours: Span, logbook: Logbook, threshold: Threshold, hold: Size }

pub spec fn Record.is_bad(self, at: Time) -> Bool {
  @hours.has(at)
    and @logbook.amount_at(@threshold.element, at, @hold) is some(amount)
    and @threshold.state_of(amount) == :bad
}

// Whether the bad weather that was there at `seen` began at `began`. It has had no break of more
// than `lull` minutes since, and had one just before, unless the shift had only just begun.
pub spec fn Record.began_at(self, began: Time, seen: Time, lull: Int) -> Bool {
  began <= seen
    and @is_bad(began)
    and (every at: Time {
      if began - lull - 1 <= at < began { not @is_bad(at) }
    })
    and every at: Time {
      if began <= at <= seen {
        any before: Time { at - lull <= before <= at and @is_bad(before) }
      }
    }
}

// A pair is after the event just if the TAF in force at its first predicted minute was issued after
// its weather began, and it says how much later. If a TAF allowed that weather as it began, the
// pair's first observed minute counts instead.
pub spec fn is_dated(finding: Finding, series: Series, record: Record, lull: Int) -> Bool {
  match (extent(finding.group.predicted), extent(finding.group.observed)) {
    (some(predicted), some(observed)) => any began: Time {
      spec from = if series.outlook(record.threshold, began).accepts(:bad) {
        observed.from
      } else {
        began
      }

      record.began_at(began, observed.from, lull) and match series.latest(predicted.from)?.issued {
        some(issued) if issued > from =>
          finding.verdict == :after_event and finding.issued_after == issued - from
        else => finding.verdict != :after_event
      }
    }
    else => finding.verdict != :after_event
  }
}

// Whether a pair's weather began in the shift, unforecast, before its forecast was issued.
pub spec fn was_chased(finding: Finding, series: Series, record: Record, lull: Int) -> Bool {
  extent(finding.group.predicted) is some(predicted)
    and extent(finding.group.observed) is some(observed)
    and series.latest(predicted.from)?.issued is some(issued)
    and any began: Time {
      record.began_at(began, observed.from, lull)
        and not series.outlook(record.threshold, began).accepts(:bad)
        and began < issued
    }
}

// Whether a TAF that was out by a pair's first observed minute allowed bad weather in its first
// predicted minute.
pub spec fn was_foretold(finding: Finding, series: Series, threshold: Threshold) -> Bool {
  extent(finding.group.predicted) is some(predicted)
    and series.bulletins.any(
      it => it.content is :forecast(forecast)
        and forecast.outlook(threshold, predicted.from).accepts(:bad)
        and finding.group.observed.all(weather => (it.issued else weather.from) <= weather.from)
    )
}

pub proof fn hindsight_earns_nothing(
  finding: Finding,
  minutes: [Minute],
  series: Series,
  record: Record,
  standards: Standards,
  runs_on: Bool,
) {
  spec threshold = record.threshold
  spec lull = standards.lull

  require is_judged(finding, minutes, standards, runs_on)
  require minutes == compare(record.hours, series, record.logbook, threshold, record.hold)
  require every span in finding.group.predicted {
    minutes.any(it => it.at == span.from and it.outlook.accepts(:bad))
  }

  require every span in finding.group.observed {
    minutes.any(it => it.at == span.from and it.observed == :bad)
  }

  claim is_dated(finding, series, record, lull)
  claim if finding.verdict is :on_time | :early | :late {
    was_foretold(finding, series, threshold) and not was_chased(finding, series, record, lull)
  }

  if extent(finding.group.observed) is some(observed) {
    spec began = trace_back(observed.from, minutes, lull)
    traces_to_beginning(observed.from, minutes, series, record, lull)
    prove minutes[began - record.hours.from].at == began
    prove minutes.any(it => it.at == began and it.outlook.accepts(:bad))
      == series.outlook(threshold, began).accepts(:bad)
    prove every other: Time {
      if record.began_at(other, observed.from, lull) { other == began }
    } by {
      begins_once(record, other, began, observed.from, lull)
    }
  }
}

// Whether bad weather was reported at `from`, and no more than a lull before each minute until
// `to`.
spec fn is_unbroken(from: Time, to: Time, minutes: [Minute], lull: Int) -> Bool {
  from <= to
    and (from == to or minutes.any(it => it.reported == :bad and it.at == from))
    and every at in from..to {
      minutes.any(it => it.reported == :bad and it.at <= at <= it.at + lull)
    }
}

proof fn traces_to_beginning(
  seen: Time,
  minutes: [Minute],
  series: Series,
  record: Record,
  lull: Size,
) {
  require minutes == compare(record.hours, series, record.logbook, record.threshold, record.hold)
  require record.is_bad(seen)
  claim record.began_at(trace_back(seen, minutes, lull), seen, lull)

  prove every minute in minutes { (minute.reported == :bad) == record.is_bad(minute.at) }
  prove every at: Time {
    if record.is_bad(at) { minutes.any(it => it.at == at and it.reported == :bad) }
  } by {
    if record.is_bad(at) { prove minutes[at - record.hours.from].at == at }
  }
}

// There's only one time at which any weather began.
proof fn begins_once(record: Record, one: Time, other: Time, seen: Time, lull: Size) {
  require record.began_at(one, seen, lull) and record.began_at(other, seen, lull)
  claim one == other
}
