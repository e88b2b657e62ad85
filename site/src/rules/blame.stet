// Lemmas for the two harms that a review mustn't do: to pass over a long error, or to count one
// twice.
import ./classes { wrong_class }
import ./clock { Span }
import ./episodes { Side, is_bad, is_wrong }
import ./findings { Finding, extent, has_long_error, is_judged, listings, wrong_verdict }
import ./lapses { Lapse, find_lapses, wrong_in_pairs }
import ./minutes { Minute }
import ./mistimed { explains }
import ./review { Review }
import ./standards { Standards }

// How many of a review's misses cover a minute, or on the predicted side how many false alarms.
pub spec fn blame(review: Review, side: Side, at: Int) -> Int {
  review.findings.count(it => it.verdict == wrong_verdict(side) and it.group.has(side, at))
    + review.lapses.count(it => it.side == side and it.span.has(at))
}

// Each bad minute on a side is in a finding.
pub spec fn cover(findings: [Finding], side: Side, minutes: [Minute]) -> Bool {
  every minute in minutes {
    if is_bad(minute, side) { findings.any(it => it.group.has(side, minute.at)) }
  }
}

// No two findings have minutes on a side that are within a lull of each other.
pub spec fn are_apart(findings: [Finding], side: Side, lull: Int) -> Bool {
  every i, one in findings {
    every j, other in findings {
      every a in one.group.spans(side) {
        every b in other.group.spans(side) {
          i == j or a.to + lull < b.from or b.to + lull < a.from
        }
      }
    }
  }
}

pub proof fn findings_partition(
  minutes: [Minute],
  episodes: [Span],
  findings: [Finding],
  side: Side,
  lull: Size,
) {
  require every minute in minutes {
    if is_bad(minute, side) { episodes.any(span => span.has(minute.at)) }
  }

  require every later in 0..episodes.size {
    every earlier in 0..later { episodes[earlier].to + lull < episodes[later].from }
  }

  require every span: Span {
    listings(findings, side, span) == episodes.count(it => it == span)
  }

  claim cover(findings, side, minutes)
  claim are_apart(findings, side, lull)

  prove every finding in findings {
    every span in finding.group.spans(side) { episodes.has(span) }
  }
}

pub proof fn sides_stay_apart(false_alarms: [Lapse], misses: [Lapse]) {
  require false_alarms.all(it => it.side == :predicted) and misses.all(it => it.side == :observed)
  claim (false_alarms + misses).filter(it => it.side == :predicted) == false_alarms
  claim (false_alarms + misses).filter(it => it.side == :observed) == misses
}

// What `review` has established by the time that it returns.
pub spec fn is_assembled(review: Review, side: Side, standards: Standards) -> Bool {
  (minutes, classes, findings) = (review.minutes, review.classes, review.findings)
  (every i, minute in minutes { minute.at == minutes[0].at + i })
    and classes.size == minutes.size
    and (every i, minute in minutes {
      if classes[i] == wrong_class(side) { is_wrong(minute, side) }
    })
    and cover(findings, side, minutes)
    and are_apart(findings, side, standards.lull)
    and (every it in findings { it.timing is none or it.verdict != wrong_verdict(side) })
    and (every it in findings {
      every minute in minutes {
        if it.timing is none and it.group.has(side, minute.at) and is_wrong(minute, side) {
          it.verdict == wrong_verdict(side)
            or (side == :predicted
              and extent(it.group.predicted) is some(span)
              and not has_long_error(span, minutes, standards.tolerance))
        }
      }
    })
    and find_lapses(side, wrong_in_pairs(side, findings, minutes, classes), standards) returns _
    and review.lapses.filter(it => it.side == side)
      == find_lapses(side, wrong_in_pairs(side, findings, minutes, classes), standards)
}

pub proof fn is_blamed_once(review: Review, side: Side, standards: Standards, at: Int) {
  require is_assembled(review, side, standards)
  claim blame(review, side, at) <= 1

  spec times = wrong_in_pairs(side, review.findings, review.minutes, review.classes)
  spec lapses = find_lapses(side, times, standards)
  prove review.lapses.count(it => it.side == side and it.span.has(at))
    == lapses.count(it => it.span.has(at))
  prove lapses.count(it => it.span.has(at)) <= 1
  prove review.findings.count(it => it.verdict == wrong_verdict(side) and it.group.has(side, at))
    <= 1

  // A lapse's minutes are all within a lull of a pair's, where no lone episode can be.
  if lapses.first_where(it => it.span.has(at)) is some(lapse) {
    prove times.any(it => it <= at <= it + standards.lull)
    if times.first_where(it => it <= at <= it + standards.lull) is some(near) {
      prove review.findings.any(it => it.is_pair_over(side, near))
      prove every it in review.findings {
        not (it.verdict == wrong_verdict(side) and it.group.has(side, at))
      }
    }
  }
}

pub proof fn long_run_is_blamed(review: Review, side: Side, standards: Standards, from: Int) {
  require is_assembled(review, side, standards)
  require 0 <= from and from + standards.tolerance < review.classes.size
  require every i in from..=from + standards.tolerance { review.classes[i] == wrong_class(side) }
  claim any i in from..=from + standards.tolerance { blame(review, side, review.minutes[i].at) > 0 }

  spec times = wrong_in_pairs(side, review.findings, review.minutes, review.classes)
  spec lapses = find_lapses(side, times, standards)
  spec first = review.minutes[from].at

  // A run that's all in pairs makes a lapse. Otherwise it has a minute in a lone episode.
  if every i in from..=from + standards.tolerance { times.has(review.minutes[i].at) } {
    prove every at in first..first + standards.tolerance + 1 { times.any(it => it == at) } by {
      prove times.has(review.minutes[from + at - first].at)
    }

    prove lapses.any(it => it.span.has(first))
  } else {
    // A run never leaves its episode, so one that's still open can't hold any of it.
    prove every finding in review.findings {
      if finding.timing is none
          and side == :predicted
          and extent(finding.group.predicted) is some(span)
          and any i in from..=from + standards.tolerance { span.has(review.minutes[i].at) } {
        has_long_error(span, review.minutes, standards.tolerance)
      }
    } by {
      if extent(finding.group.predicted) is some(span) and side == :predicted {
        prove every minute in review.minutes {
          if is_bad(minute, side) { minute.at != span.from - 1 and minute.at != span.to }
        }

        if any i in from..=from + standards.tolerance { span.has(review.minutes[i].at) } {
          prove span.from <= first by {
            if first < span.from {
              prove is_bad(review.minutes[from + span.from - 1 - first], side)
            }
          }

          prove first + standards.tolerance < span.to by {
            if span.to <= first + standards.tolerance {
              prove is_bad(review.minutes[from + span.to - first], side)
            }
          }
        }
      }
    }
  }
}

pub proof fn lone_error_lasts(review: Review, side: Side, standards: Standards, finding: Finding) {
  require are_apart(review.findings, side, standards.lull)
  require review.findings.has(finding) and finding.verdict == wrong_verdict(side)
  require is_judged(finding, review.minutes, standards, review.runs_on)
  require every i, minute in review.minutes {
    if not review.findings.any(it => explains(it, minute, review.minutes, standards.reach)) {
      review.classes[i].is_wrong() == (minute.is_missed() or minute.is_false_alarm())
    } else {
      minute.is_missed() or minute.is_false_alarm()
    }
  }

  claim review.wrong_minutes(finding)
    == review.minutes.count(it => finding.group.has(side, it.at) and is_wrong(it, side))

  // No other finding has its minutes, so no pair puts one of them down to timing.
  prove every minute in review.minutes {
    if finding.group.has(side, minute.at) and is_wrong(minute, side) {
      every other in review.findings {
        not explains(other, minute, review.minutes, standards.reach)
      }
    }
  }
}
