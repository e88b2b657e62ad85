// Decides which of a pair's wrong minutes are put down to timing.
import ./after_event { stays_missed }
import ./clock { Time }
import ./episodes { Side, is_rising, is_wrong }
import ./findings { Finding, extent }
import ./minutes { Minute }
import ./series { Series }
import ./weather { Threshold }

// The times of the minutes that are classed as early or late: those that timing explains, except
// where that would reward a forecast that came after the event.
pub fn find_mistimed(
  findings: [Finding],
  minutes: [Minute],
  series: Series,
  threshold: Threshold,
  reach: Size,
) -> List<Time> {
  proved require every i, minute in minutes { minute.at == minutes[0].at + i }
  claim every minute in minutes {
    result.has(minute.at)
      == (findings.any(it => explains(it, minute, minutes, reach))
        and not stays_missed(minute, findings, series, threshold, reach))
  }

  explained = Set.of(find_explained(findings, minutes, reach))
  minutes
    .filter(it => explained.has(it.at) and not stays_missed(it, findings, series, threshold, reach))
    .map(it => it.at)
}

spec fn wrong_between(finding: Finding, side: Side, minutes: [Minute], from: Int, to: Int) -> Int {
  minutes.count(it => from <= it.at < to and is_wrong(it, side) and finding.group.has(side, it.at))
}

// At each end of a pair, timing explains the `reach` wrong minutes that are nearest to the partner.
// A mistake in the midst of both isn't a matter of timing.
pub spec fn explains(finding: Finding, minute: Minute, minutes: [Minute], reach: Int) -> Bool {
  side: Side = if minute.observed == :bad { :observed } else { :predicted }
  partner = extent(finding.group.spans(side.opposite())) else return false
  if not is_wrong(minute, side) or not finding.group.has(side, minute.at) { return false }
  if minute.at < partner.from {
    wrong_between(finding, side, minutes, minute.at, partner.from) <= reach
  } else {
    minute.at >= partner.to
      and wrong_between(finding, side, minutes, partner.to, minute.at + 1) <= reach
  }
}

fn find_explained(findings: [Finding], minutes: [Minute], reach: Size) -> List<Time> {
  proved require every i, minute in minutes { minute.at == minutes[0].at + i }
  claim every minute in minutes {
    result.has(minute.at) == findings.any(it => explains(it, minute, minutes, reach))
  }

  var times = List<Time>()
  for finding in findings {
    times.extend(mistimed_in(finding, :predicted, minutes, reach))
    times.extend(mistimed_in(finding, :observed, minutes, reach))
  }

  times
}

fn mistimed_in(finding: Finding, side: Side, minutes: [Minute], reach: Size) -> List<Time> {
  proved require every i, minute in minutes { minute.at == minutes[0].at + i }
  claim every minute in minutes {
    result.has(minute.at) == (is_wrong(minute, side) and explains(finding, minute, minutes, reach))
  }

  partner = extent(finding.group.spans(side.opposite())) else return []
  wrong =
    minutes.filter(it => is_wrong(it, side) and finding.group.has(side, it.at)).map(it => it.at)
  before = wrong.filter(at => at < partner.from)
  after = wrong.filter(at => at >= partner.to)
  prove is_rising(wrong)
  prove every minute in minutes {
    wrong.has(minute.at) == (is_wrong(minute, side) and finding.group.has(side, minute.at))
  }

  prove every minute in minutes {
    before.count(it => it >= minute.at)
      == wrong_between(finding, side, minutes, minute.at, partner.from)
  }

  prove every minute in minutes {
    after.count(it => it <= minute.at)
      == wrong_between(finding, side, minutes, partner.to, minute.at + 1)
  }

  latest(before, reach) + earliest(after, reach)
}

fn earliest(times: [Time], most: Size) -> List<Time> {
  proved require is_rising(times)
  claim every at: Time {
    result.has(at) == (times.has(at) and times.count(it => it <= at) <= most)
  }

  times[..min(most, times.size)].list()
}

fn latest(times: [Time], most: Size) -> List<Time> {
  proved require is_rising(times)
  claim every at: Time {
    result.has(at) == (times.has(at) and times.count(it => it >= at) <= most)
  }

  times[max(0, times.size - most)..].list()
}
