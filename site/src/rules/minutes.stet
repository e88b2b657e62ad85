// Sets the forecast beside the observations, one minute at a time.
import ./clock { Span, Time }
import ./forecast { Outlook }
import ./observations { Logbook }
import ./onset { Record, prolong }
import ./series { Series }
import ./weather { State, Threshold }

// `observed` is none if the minute has no valid observation, or no forecast to set one beside.
// `issued` is the issue time of the latest TAF to have taken over. If the weather was bad, `began`
// is when it came, which may be while no TAF was in force.
pub data Minute {
  at: Time,
  outlook: Outlook,
  observed: State?,
  issued: Time? = none,
  began: Time? = none,
} where outlook != :silent or observed is none

pub fn Minute.is_scored(self) -> Bool { @observed is not none }

pub fn Minute.is_missed(self) -> Bool { @observed == :bad and not @outlook.accepts(:bad) }

pub fn Minute.is_false_alarm(self) -> Bool { @observed == :good and not @outlook.accepts(:good) }

pub fn compare(
  hours: Span,
  series: Series,
  logbook: Logbook,
  threshold: Threshold,
  hold: Size,
  lull: Size,
) -> List<Minute> {
  spec record = Record { hours, logbook, threshold, hold }
  claim never panics
  claim result.size == hours.length()
  claim every i, minute in result {
    minute.at == hours.from + i
      and minute.outlook == series.outlook(threshold, minute.at)
      and minute.issued == series.latest(minute.at)?.issued
      and minute.observed
        == if series.in_force(minute.at) is not none {
          logbook.amount_at(threshold.element, minute.at, hold).map(it => threshold.state_of(it))
        } else {
          none
        }
  }

  claim every minute in result {
    if minute.observed == :bad {
      minute.began is some(began) and record.began_at(began, minute.at, lull)
    }
  }

  var minutes = List<Minute>(), weather: Span? = none
  for at in hours.from..hours.to {
    invariant record.is_latest(weather, at, lull)

    state = logbook.amount_at(threshold.element, at, hold).map(it => threshold.state_of(it))
    if state == :bad { weather = prolong(weather, at, lull) }
    latest = series.latest(at)
    outlook: Outlook = latest?.forecast()?.outlook(threshold, at) else :silent
    minutes.push(Minute {
      at,
      outlook,
      observed: if outlook == :silent { none } else { state },
      issued: latest?.issued,
      began: if state == :bad { weather?.from } else { none },
    })
  }

  minutes
}

pub fn count_scored(minutes: [Minute], span: Span) -> Int {
  minutes.count(minute => span.has(minute.at) and minute.is_scored())
}
