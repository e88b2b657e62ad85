// Sets the forecast beside the observations, one minute at a time.
import ./clock { Span, Time }
import ./forecast { Outlook }
import ./observations { Logbook }
import ./series { Series }
import ./weather { State, Threshold }

// `observed` is none if the minute has no valid observation, or no forecast to set one beside.
// `issued` is the issue time of the latest TAF to have taken over.
pub data Minute { at: Time, outlook: Outlook, observed: State?, issued: Time? = none }
  where outlook != :silent or observed is none

pub fn Minute.is_scored(self) -> Bool { @observed is not none }

pub fn Minute.is_missed(self) -> Bool { @observed == :bad and not @outlook.accepts(:bad) }

pub fn Minute.is_false_alarm(self) -> Bool { @observed == :good and not @outlook.accepts(:good) }

pub fn compare(
  hours: Span,
  series: Series,
  logbook: Logbook,
  threshold: Threshold,
  hold: Int,
) -> List<Minute> {
  claim result.size == hours.length()
  claim every i, minute in result {
    minute.at == hours.from + i
      and minute.outlook == series.outlook(threshold, minute.at)
      and minute.issued == series.latest(minute.at)?.issued
      and minute.observed
        == if series.in_force(minute.at) is not none {
          logbook.amount_at(threshold.element, minute.at, hold).map(it => threshold.state_of(it))
        } else {
          none
        }
  }

  List.filled_by(hours.length(), i => {
    at = hours.from + i
    latest = series.latest(at)
    outlook: Outlook = latest?.forecast()?.outlook(threshold, at) else :silent
    amount = if outlook == :silent { none } else { logbook.amount_at(threshold.element, at, hold) }
    observed = amount.map(it => threshold.state_of(it))
    Minute { at, outlook, observed, issued: latest?.issued }
  })
}

pub fn count_scored(minutes: [Minute], span: Span) -> Int {
  minutes.count(minute => span.has(minute.at) and minute.is_scored())
}
