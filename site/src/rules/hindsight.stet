// Keeps an amendment that chased the weather from turning the minutes before it into a timing
// error.
import ./findings { Finding, extent }
import ./minutes { Minute }
import ./series { Series }
import ./weather { Threshold }

// Whether this minute was missed before the forecast of a pair that's after the event, and the TAF
// then in force, read as if never replaced, allowed no bad weather in the next `reach` minutes.
pub fn stays_missed(
  minute: Minute,
  findings: [Finding],
  series: Series,
  threshold: Threshold,
  reach: Size,
) -> Bool {
  claim result
    == (minute.is_missed()
      and findings.any(
        it => it.verdict == :after_event
          and it.group.has(:observed, minute.at)
          and it.group.predicted.all(span => minute.at < span.from)
          and not it.group.predicted.is_empty()
      )
      and if series.in_force(minute.at) is some(forecast) {
        every at in minute.at..=minute.at + reach {
          not forecast.outlook(threshold, at).accepts(:bad)
        }
      })

  minute.is_missed()
    and findings.any(it => is_chased(it, minute.at))
    and not (series.in_force(minute.at)?.allows_bad(threshold, minute.at, minute.at + reach)
      else false)
}

fn is_chased(finding: Finding, at: Int) -> Bool {
  finding.verdict == :after_event
    and finding.group.has(:observed, at)
    and extent(finding.group.predicted) is some(predicted)
    and at < predicted.from
}
