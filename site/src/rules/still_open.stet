// Lemmas for the two harms that the verdict "Still open" mustn't do: to excuse a forecast that's
// over, or to change a minute's class or a pair.
import ./after_event { stays_missed }
import ./classes { classify }
import ./clock { Span, Time }
import ./findings { Finding, extent, has_long_error, is_judged, judge, judge_all, judge_predicted }
import ./minutes { Minute }
import ./mistimed { explains, find_mistimed }
import ./pairing { Group, Link }
import ./proposal { proposal }
import ./review { review }
import ./series { Series }
import ./shift { Shift }
import ./standards { Standards }
import ./weather { Element, Threshold }

// Whether a finding's forecast lasts until `end`, and one TAF allows bad weather on both sides of
// that, within its period.
pub spec fn outlasts(finding: Finding, series: Series, threshold: Threshold, end: Time) -> Bool {
  finding.group.predicted.any(it => it.to == end)
    and series.in_force(end - 1) is some(forecast)
    and forecast.outlook(threshold, end - 1).accepts(:bad)
    and forecast.outlook(threshold, end).accepts(:bad)
    and if forecast.period is some(period) { end < period.to }
}

pub proof fn is_open_just_if(
  finding: Finding,
  minutes: [Minute],
  hours: Span,
  standards: Standards,
  runs_on: Bool,
) {
  require is_judged(finding, minutes, standards, runs_on)
  require minutes.size == hours.length()
  require every i, minute in minutes { minute.at == hours.from + i }
  require every span in finding.group.predicted {
    minutes.any(it => it.at + 1 == span.to and it.outlook.accepts(:bad))
  }

  claim (finding.verdict == :still_open)
    == (finding.group.observed.is_empty()
      and extent(finding.group.predicted) is some(episode)
      and judge_predicted(episode, minutes) == :false_alarm
      and episode.to == hours.to
      and runs_on
      and not has_long_error(episode, minutes, standards.tolerance))
}

pub proof fn what_has_ended_is_never_open(
  finding: Finding,
  minutes: [Minute],
  series: Series,
  threshold: Threshold,
  hours: Span,
  standards: Standards,
) {
  require is_judged(finding, minutes, standards, series.runs_on(threshold, hours))
  require minutes.size == hours.length()
  require every i, minute in minutes { minute.at == hours.from + i }
  require minutes.all(it => it.outlook == series.outlook(threshold, it.at))
  require every span in finding.group.predicted {
    minutes.any(it => it.at + 1 == span.to and it.outlook.accepts(:bad))
  }

  claim if finding.verdict == :still_open { outlasts(finding, series, threshold, hours.to) }
}

// The pairs are proposed from the shift's own minutes. Were no forecast to run on, they'd make the
// same findings, but for false alarms in place of those still open, and the same classes.
pub proof fn being_open_changes_nothing_else(shift: Shift, element: Element, standards: Standards) {
  spec found = review(shift, element, standards)
  spec closed = judge_all(found.episodes, found.links, found.minutes, standards, false)
  spec mistimed = find_mistimed(
    closed,
    found.minutes,
    shift.series,
    standards.threshold(element),
    standards.reach,
  )

  claim found.proposed == proposal(found.episodes, found.minutes, standards.reach)
  claim closed == found.findings.map(it => close(it))
  claim every i, minute in found.minutes { found.classes[i] == classify(minute, Set.of(mistimed)) }

  prove found.findings
    == judge_all(found.episodes, found.links, found.minutes, standards, found.runs_on)
  only_verdicts_differ(found.episodes, found.links, found.minutes, standards, found.runs_on)
  closing_excuses_the_same(
    found.findings,
    found.minutes,
    shift.series,
    standards.threshold(element),
    standards.reach,
  )

  spec actual = find_mistimed(
    found.findings,
    found.minutes,
    shift.series,
    standards.threshold(element),
    standards.reach,
  )
  prove every minute in found.minutes { mistimed.has(minute.at) == actual.has(minute.at) }
  prove every i, minute in found.minutes { found.classes[i] == classify(minute, Set.of(actual)) }
  prove every minute in found.minutes {
    classify(minute, Set.of(mistimed)) == classify(minute, Set.of(actual))
  }
}

spec fn close(finding: Finding) -> Finding {
  if finding.verdict == :still_open {
    Finding { ..finding, verdict: :false_alarm }
  } else {
    finding
  }
}

proof fn only_verdicts_differ(
  episodes: Group,
  links: [Link],
  minutes: [Minute],
  standards: Standards,
  runs_on: Bool,
) {
  require every i, minute in minutes { minute.at == minutes[0].at + i }
  claim judge_all(episodes, links, minutes, standards, false)
    == judge_all(episodes, links, minutes, standards, runs_on).map(it => close(it))

  prove every it in judge_all(episodes, links, minutes, standards, runs_on) {
    judge(it.group, minutes, standards, false) == close(it)
  }
}

proof fn closing_excuses_the_same(
  findings: [Finding],
  minutes: [Minute],
  series: Series,
  threshold: Threshold,
  reach: Size,
) {
  spec closed = findings.map(it => close(it))
  claim every minute in minutes {
    closed.any(it => explains(it, minute, minutes, reach))
      == findings.any(it => explains(it, minute, minutes, reach))
  }

  claim every minute in minutes {
    stays_missed(minute, closed, series, threshold, reach)
      == stays_missed(minute, findings, series, threshold, reach)
  }
}
