// Gives a verdict on each group of paired episodes, and on each episode that has no partner.
import ./after_event { issue_delay }
import ./clock { Span }
import ./episodes { Side, is_wrong }
import ./minutes { Minute }
import ./pairing { Group, Link, gather }
import ./standards { Standards }
import ./timing { Edge, Timing, is_borne_out, is_timed, measure }

pub table Verdict | label: Str {
  on_time         | "On time"
  early           | "Early"
  late            | "Late"
  after_event     | "After the event"
  miss            | "Miss"
  false_alarm     | "False alarm"
  still_open      | "Still open"
  acceptable      | "Acceptable"
  unverified      | "Not verified"
}

// The verdict on bad weather that only this side had.
pub fn wrong_verdict(side: Side) -> Verdict {
  if side == :observed { :miss } else { :false_alarm }
}

// Only a finding that has episodes on both sides has a timing. `issued_after` is how many minutes
// after its weather began a pair's TAF was issued, and is 0 unless it's after the event.
pub data Finding { group: Group, verdict: Verdict, timing: Timing? = none, issued_after: Int = 0 }

// The span from the start of the first to the end of the last.
pub fn extent(spans: [Span]) -> Span? {
  claim (result is none) == spans.is_empty()
  claim if result is some(whole) {
    spans.all(it => whole.from <= it.from and it.to <= whole.to)
      and spans.any(it => it.from == whole.from)
      and spans.any(it => it.to == whole.to)
  }

  Span { from: try spans.map(it => it.from).min(), to: try spans.map(it => it.to).max() }
}

pub fn Finding.span(self) -> Span {
  extent(@group.predicted + @group.observed) else panic("a group has an episode")
}

// Whether this is a pair, and one of its episodes on this side has the minute.
pub fn Finding.is_pair_over(self, side: Side, at: Int) -> Bool {
  claim result == (@timing is not none and @group.spans(side).any(it => it.from <= at < it.to))

  @timing is not none and @group.has(side, at)
}

// The start matters most to pilots, so the end only decides if the start wasn't seen to be off.
// Unobserved minutes can't make a pair early or late, and can't make it on time either.
fn judge_timing(timing: Timing, tolerance: Size) -> Verdict {
  spec start = timing.start
  spec end = timing.end
  claim result is :on_time | :early | :late | :unverified
  claim (result is :early | :late)
    == (start.late_by.abs() > tolerance or end.late_by.abs() > tolerance)
  claim (result == :late)
    == (start.late_by > tolerance or (start.late_by.abs() <= tolerance and end.late_by > tolerance))
  claim if result is not :early | :late {
    (result == :on_time)
      == (start.late_by.abs() + start.unobserved <= tolerance
        and end.late_by.abs() + end.unobserved <= tolerance)
  }

  offsets = [timing.start, timing.end]
  for offset in offsets {
    if offset.late_by > tolerance { return :late }
    if offset.late_by < -tolerance { return :early }
  }

  is_sure = offsets.all(it => it.unobserved <= tolerance - it.late_by.abs())
  if is_sure { :on_time } else { :unverified }
}

// The verdict on an observed episode that has no partner.
pub fn judge_observed(span: Span, minutes: [Minute]) -> Verdict {
  claim result is :miss | :acceptable
  claim (result == :miss)
    == minutes.any(it => span.has(it.at) and it.observed == :bad and it.outlook == :steady(:good))

  if minutes.any(it => span.has(it.at) and it.is_missed()) { :miss } else { :acceptable }
}

// What its own minutes say of a predicted episode that has no partner. Pairing goes by this, so
// being still open changes no pair.
pub fn judge_predicted(span: Span, minutes: [Minute]) -> Verdict {
  // A false alarm takes evidence: good weather that was observed outside any gradual change.
  claim if result == :false_alarm {
    minutes.any(it => span.has(it.at) and it.observed == :good and it.outlook != :changing)
  }

  claim if minutes.any(it => span.has(it.at) and it.is_false_alarm()) { result == :false_alarm }

  // With no wrong minute, it's a false alarm just if it was watched for in a spell and never came.
  spec came = minutes.any(it => span.has(it.at) and it.observed == :bad)
  claim if not minutes.any(it => span.has(it.at) and it.is_false_alarm()) {
    (result == :false_alarm)
      == (not came
        and minutes.any(
          it => span.has(it.at) and it.observed == :good and it.outlook is :at_times(_)
        ))
  }

  // It's only acceptable if something was observed, and only unverified if nothing was while bad
  // weather was due.
  claim result is :false_alarm | :acceptable | :unverified
  claim if result == :acceptable {
    minutes.any(it => span.has(it.at) and it.observed is not none)
  }

  claim if result == :unverified {
    every it in minutes {
      if span.has(it.at) and it.observed is some(state) {
        state == :good and it.outlook is :changing | :steady(:good)
      }
    }
  }

  within = minutes.filter(it => span.has(it.at))
  due = within.filter(it => it.outlook is :steady(:bad) | :at_times(_))
  if within.any(it => it.is_false_alarm()) { return :false_alarm }
  if within.any(it => it.observed == :bad) { return :acceptable }
  if due.any(it => it.is_scored()) { return :false_alarm }
  if due.is_empty() and within.any(it => it.is_scored()) { :acceptable } else { :unverified }
}

// Whether an episode has an unbroken run of more false alarm minutes than the tolerance.
pub fn has_long_error(span: Span, minutes: [Minute], tolerance: Size) -> Bool {
  claim result == any from in 0..minutes.size - tolerance {
    every i in from..=from + tolerance { span.has(minutes[i].at) and minutes[i].is_false_alarm() }
  }

  for from in 0..minutes.size - tolerance {
    run = minutes[from..from + tolerance + 1]
    if run.all(it => span.has(it.at) and it.is_false_alarm()) { return true }
  }

  false
}

// A false alarm is still open if it lasts to the end of the shift and its forecast runs on, unless
// that would hide a long error.
fn judge_unpaired(span: Span, minutes: [Minute], tolerance: Size, runs_on: Bool) -> Verdict {
  verdict = judge_predicted(span, minutes)
  is_running = runs_on and minutes.last() is some(last) and span.has(last.at)
  if verdict == :false_alarm and is_running and not has_long_error(span, minutes, tolerance) {
    return :still_open
  }

  verdict
}

// A pair is timed from its first start to its last end, and is judged by its two errors unless it's
// after the event. An episode with no partner is judged by its own minutes, and by whether the
// forecast runs on after them.
pub spec fn is_judged(
  finding: Finding,
  minutes: [Minute],
  standards: Standards,
  runs_on: Bool,
) -> Bool {
  match (extent(finding.group.predicted), extent(finding.group.observed), finding.timing) {
    (some(predicted), some(observed), some(timing)) => is_timed(
      timing, :start, predicted, observed, minutes,
    )
      and is_timed(timing, :end, predicted, observed, minutes)
      and finding.issued_after == issue_delay(predicted, observed, minutes, standards.lull)
      and finding.verdict
        == if finding.issued_after > 0 {
          :after_event
        } else {
          judge_timing(timing, standards.tolerance)
        }
    (some(predicted), none, none) =>
      finding.verdict == judge_unpaired(predicted, minutes, standards.tolerance, runs_on)
    (none, some(observed), none) => finding.verdict == judge_observed(observed, minutes)
    else => false
  }
}

// A gap between a forecast and its weather never earns credit. However a pair came to be judged on
// time, the observations bear that out at both of its ends.
pub proof fn on_time_takes_evidence(
  finding: Finding,
  minutes: [Minute],
  standards: Standards,
  runs_on: Bool,
  edge: Edge,
) {
  require is_judged(finding, minutes, standards, runs_on) and finding.verdict == :on_time
  claim extent(finding.group.predicted) is some(predicted)
    and extent(finding.group.observed) is some(observed)
    and is_borne_out(edge, predicted, observed, minutes, standards.tolerance)
}

pub fn judge(group: Group, minutes: [Minute], standards: Standards, runs_on: Bool) -> Finding {
  proved require every i, minute in minutes { minute.at == minutes[0].at + i }
  proved require group.size() > 0
  claim never panics
  claim result.group == group
  claim is_judged(result, minutes, standards, runs_on)

  // A pair is never a miss or a false alarm itself, and a lone episode with a wrong minute always
  // is, unless it's a forecast that's still open.
  claim if result.timing is not none {
    result.verdict is not :miss | :false_alarm | :still_open | :acceptable
  }

  claim every side: Side {
    if result.timing is none and minutes.any(it => group.has(side, it.at) and is_wrong(it, side)) {
      result.verdict == wrong_verdict(side)
        or (side == :predicted and result.verdict == :still_open)
    }
  }

  claim if result.verdict is :false_alarm | :still_open {
    extent(group.predicted) is some(span) and judge_predicted(span, minutes) == :false_alarm
  }

  match (extent(group.predicted), extent(group.observed)) {
    (some(predicted), some(observed)) => {
      timing = measure(predicted, observed, minutes)
      issued_after = issue_delay(predicted, observed, minutes, standards.lull)
      verdict: Verdict = if issued_after > 0 {
        :after_event
      } else {
        judge_timing(timing, standards.tolerance)
      }

      Finding { group, verdict, timing, issued_after }
    }
    (some(predicted), none) => Finding {
      group,
      verdict: judge_unpaired(predicted, minutes, standards.tolerance, runs_on),
    }
    (none, some(observed)) => Finding { group, verdict: judge_observed(observed, minutes) }
    (none, none) => panic("a group has an episode")
  }
}

pub spec fn listings(findings: [Finding], side: Side, span: Span) -> Int {
  findings.sum(finding => finding.group.spans(side).count(it => it == span))
}

// Each episode is in one finding, with those that pairings join it to and no others.
pub spec fn are_findings_of(
  findings: [Finding],
  episodes: Group,
  links: [Link],
  minutes: [Minute],
  standards: Standards,
  runs_on: Bool,
) -> Bool {
  (every side: Side, span: Span {
    listings(findings, side, span) == episodes.spans(side).count(it => it == span)
  })
    and (every link in links {
      if episodes.holds(link) { findings.any(it => it.group.holds(link)) }
    })
    and (every it in findings { it.group.is_chained(links) })
    and (every it in findings { is_judged(it, minutes, standards, runs_on) })
}

pub fn judge_all(
  episodes: Group,
  links: [Link],
  minutes: [Minute],
  standards: Standards,
  runs_on: Bool,
) -> List<Finding> {
  proved require every i, minute in minutes { minute.at == minutes[0].at + i }
  claim never panics
  claim are_findings_of(result, episodes, links, minutes, standards, runs_on)
  claim every it in result { it == judge(it.group, minutes, standards, runs_on) }
  claim result.map(it => it.group) == gather(episodes, links)

  gather(episodes, links).map(group => judge(group, minutes, standards, runs_on))
}
