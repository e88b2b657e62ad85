// Sets the forecast beside the observations, one minute at a time.
import ./clock { Span, Time }
import ./forecast { Outlook }
import ./observations { Logbook }
import ./series { Series }
import ./weather { State, Threshold }

// `reported` is what the minute's valid reading says, if it has one. `observed` is the same, but is
// none if there's no forecast to set it beside. `issued` is the issue time of the latest TAF to
// have taken over.
pub data Minute {
  at: Time,
  outlook: Outlook,
  observed: State?,
  reported: State? = none,
  issued: Time? = none,
} where outlook != :silent or observed is none

pub fn Minute.is_scored(self) -> Bool { @observed is not none }

pub fn Minute.is_missed(self) -> Bool { @observed == :bad and not @outlook.accepts(:bad) }

pub fn Minute.is_false_alarm(self) -> Bool { @observed == :good and not @outlook.accepts(:good) }

pub fn compare(
  hours: Span,
  series: Series,
  logbook: Logbook,
  threshold: Threshold,
  hold: Size,
) -> List<Minute> {
  claim never panics
  claim result.size == hours.length()
  claim every i, minute in result {
    minute.at == hours.from + i
      and minute.outlook == series.outlook(threshold, minute.at)
      and minute.issued == series.latest(minute.at)?.issued
      and minute.reported
        == logbook.amount_at(threshold.element, minute.at, hold).map(it => threshold.state_of(it))
      and minute.observed == if series.in_force(minute.at) is none { none } else { minute.reported }
  }

  var minutes = List<Minute>()
  for at in hours.from..hours.to {
    reported = logbook.amount_at(threshold.element, at, hold).map(it => threshold.state_of(it))
    latest = series.latest(at)
    outlook: Outlook = latest?.forecast()?.outlook(threshold, at) else :silent
    observed = if outlook == :silent { none } else { reported }
    minutes.push(Minute { at, outlook, observed, reported, issued: latest?.issued })
  }

  minutes
}

pub fn count_scored(minutes: [Minute], span: Span) -> Int {
  minutes.count(minute => span.has(minute.at) and minute.is_scored())
}
