// What every review guarantees of its minutes and their classes.
import ../after_event { stays_missed }
import ../classes { classify }
import ../minutes { compare }
import ../mistimed { explains, find_mistimed }
import ../review { review }
import ../series { Bulletin, the_past_stands }
import ../shift { Shift }
import ../standards { Standards }
import ../weather { Element }

pub proof fn each_minute_is_scored_by_its_taf(
  shift: Shift,
  element: Element,
  standards: Standards,
) {
  spec found = review(shift, element, standards)
  spec threshold = standards.threshold(element)
  spec series = shift.series

  // The minutes set this element's forecast beside its readings, which stand as long as the office
  // says.
  claim found.element == element
  claim found.minutes == compare(shift.hours, series, shift.logbook, threshold, standards.hold)

  // Every minute of the shift has one class. It's scored just if it has a valid observation and a
  // TAF is in force, and right just if that one TAF accepts what was observed.
  claim found.classes.size == shift.hours.length()
  claim every i, class in found.classes {
    spec at = shift.hours.from + i
    match (shift.logbook.amount_at(element, at, standards.hold), series.in_force(at)) {
      (some(amount), some(forecast)) => class != :unscored
        and class.is_right() == forecast.outlook(threshold, at).accepts(threshold.state_of(amount))
      else => class == :unscored
    }
  }

  // Whatever the shift's hours are, no minute outside the latest TAF's period is scored.
  claim every i, class in found.classes {
    spec at = shift.hours.from + i
    if series.latest(at)?.period() is some(period) { period.has(at) or class == :unscored }
  }
}

pub proof fn timing_excuses_only_the_ends_of_pairs(
  shift: Shift,
  element: Element,
  standards: Standards,
) {
  spec found = review(shift, element, standards)
  spec threshold = standards.threshold(element)
  spec series = shift.series

  // A minute is early or late just if it's within the office's limit at an end of a pair, and
  // doesn't owe that to hindsight.
  claim every i, minute in found.minutes {
    (found.classes[i] == :mistimed)
      == (found.findings.any(it => explains(it, minute, found.minutes, standards.reach))
        and not stays_missed(minute, found.findings, series, threshold, standards.reach))
  }

  // That's all that the findings have to do with a minute's class.
  claim every i, minute in found.minutes {
    spec mistimed = find_mistimed(found.findings, found.minutes, series, threshold, standards.reach)
    found.classes[i] == classify(minute, Set.of(mistimed))
  }
}

// No TAF changes whether a minute before its issue was right, or whether it was scored.
pub proof fn no_taf_rewrites_the_past(
  shift: Shift,
  added: Bulletin,
  element: Element,
  standards: Standards,
  i: Size,
) {
  require i < shift.hours.length()
    and added.issued is some(issued)
    and shift.hours.from + i < issued

  spec before = review(shift, element, standards).classes[i]
  spec after =
    review(Shift { ..shift, series: shift.series.adding(added) }, element, standards).classes[i]
  claim before.is_right() == after.is_right() and (before == :unscored) == (after == :unscored)

  the_past_stands(shift.series, added, shift.hours.from + i)
}
