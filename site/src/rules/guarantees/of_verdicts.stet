// What every review guarantees of its verdicts.
import ../after_event { Record, hindsight_earns_nothing, is_dated, was_chased, was_foretold }
import ../fairness { has_bad_ends, review_is_gathered, right_is_never_faulted }
import ../findings { extent, has_long_error, judge_predicted }
import ../review { review }
import ../shift { Shift }
import ../standards { Standards }
import ../still_open { is_open_just_if, outlasts, what_has_ended_is_never_open }
import ../weather { Element }

pub proof fn hindsight_is_after_the_event(shift: Shift, element: Element, standards: Standards) {
  spec found = review(shift, element, standards)
  spec threshold = standards.threshold(element)
  spec series = shift.series
  spec record = Record {
    hours: shift.hours,
    logbook: shift.logbook,
    threshold,
    hold: standards.hold,
  }

  // A pair is after the event just if its TAF was issued after its weather began. And hindsight
  // earns nothing: however a pair came to be on time, early or late, it was forecast beforehand,
  // and its weather hadn't begun unforecast before that, whether or not a TAF was in force then.
  claim every finding in found.findings {
    is_dated(finding, series, record, standards.lull)
      and if finding.verdict is :on_time | :early | :late {
        was_foretold(finding, series, threshold)
          and not was_chased(finding, series, record, standards.lull)
      }
  } by {
    has_bad_ends(shift, element, standards, finding)
    hindsight_earns_nothing(finding, found.minutes, series, record, standards, found.runs_on)
  }
}

pub proof fn only_what_runs_on_is_still_open(shift: Shift, element: Element, standards: Standards) {
  spec found = review(shift, element, standards)
  spec threshold = standards.threshold(element)
  spec series = shift.series

  // A forecast is still open just if it has no partner, would be a false alarm, lasts to the end of
  // the shift and runs on, and has no long error.
  claim found.runs_on == series.runs_on(threshold, shift.hours)
  claim every finding in found.findings {
    (finding.verdict == :still_open)
      == (finding.group.observed.is_empty()
        and extent(finding.group.predicted) is some(episode)
        and judge_predicted(episode, found.minutes) == :false_alarm
        and episode.to == shift.hours.to
        and found.runs_on
        and not has_long_error(episode, found.minutes, standards.tolerance))
  } by {
    has_bad_ends(shift, element, standards, finding)
    is_open_just_if(finding, found.minutes, shift.hours, standards, found.runs_on)
  }

  // A forecast of bad weather that had ended by the end of the shift is never still open.
  claim every finding in found.findings {
    if finding.verdict == :still_open { outlasts(finding, series, threshold, shift.hours.to) }
  } by {
    has_bad_ends(shift, element, standards, finding)
    what_has_ended_is_never_open(finding, found.minutes, series, threshold, shift.hours, standards)
  }
}

pub proof fn a_right_forecast_is_never_faulted(
  shift: Shift,
  element: Element,
  standards: Standards,
) {
  spec found = review(shift, element, standards)

  // A forecast that was right in every scored minute has no miss, and isn't early or late, unless
  // the forecaster pairs something herself.
  claim every finding in found.findings {
    if found.classes.all(it => it.is_right() or it == :unscored)
        and shift.decisions.all(it => not it.is_paired) {
      finding.verdict is not :miss | :early | :late
    }
  } by {
    review_is_gathered(shift, element, standards)
    if found.classes.all(it => it.is_right() or it == :unscored)
        and shift.decisions.all(it => not it.is_paired) {
      // The lemma's premises are spelled out, since the prover is slow to find them.
      prove found.links.all(it => found.proposed.has(it))
      prove every i, minute in found.minutes {
        found.classes[i].is_right() or found.classes[i] == :unscored
      }

      prove found.minutes.all(it => not it.is_missed() and not it.is_false_alarm())
      right_is_never_faulted(found, standards, finding)
    }
  }
}
