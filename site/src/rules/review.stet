// Reviews one element of a shift, by putting the other rules together.
import ./after_event {
  Record, hindsight_earns_nothing, is_dated, stays_missed, was_chased, was_foretold,
}
import ./blame {
  blame, findings_partition, is_assembled, is_blamed_once, lone_error_lasts, long_run_is_blamed,
  sides_stay_apart,
}
import ./classes { Class, classify, wrong_class }
import ./clock { Span }
import ./episodes { Side, find_episodes, is_wrong }
import ./fairness {
  episodes_differ, holds_only_episodes, is_gathered, is_timed_if_paired, right_is_never_faulted,
}
import ./findings {
  Finding, Verdict, are_findings_of, extent, has_long_error, judge_all, judge_predicted,
  wrong_verdict,
}
import ./lapses { Lapse, find_lapses, wrong_in_pairs }
import ./minutes { Minute, compare }
import ./mistimed { explains, find_mistimed }
import ./pairing { Group, Link, all_links, decide }
import ./proposal { is_proposal, proposal }
import ./series { Bulletin, the_past_stands }
import ./shift { Shift }
import ./spells { Spell, check_all_spells, is_judged_in_force }
import ./standards { Standards }
import ./still_open { outlasts, what_has_ended_is_never_open }
import ./weather { Element }

pub data Review {
  element: Element,
  minutes: List<Minute>,
  classes: List<Class>,
  runs_on: Bool,  // Whether the forecast goes on allowing bad weather as the shift ends.
  episodes: Group,
  proposed: List<Link>,  // What would be paired if the forecaster had decided nothing.
  links: List<Link>,
  findings: List<Finding>,
  lapses: List<Lapse>,
  spells: List<Spell>,
} where classes.size == minutes.size

pub fn review(shift: Shift, element: Element, standards: Standards) -> Review {
  spec threshold = standards.threshold(element)
  spec series = shift.series
  spec record = Record {
    hours: shift.hours,
    logbook: shift.logbook,
    threshold,
    hold: standards.hold,
  }

  // Every shift can be reviewed, so the other claims leave out no input.
  claim never panics

  // Every minute of the shift has one class. It's scored just if it has a valid observation and a
  // TAF is in force, and right just if that one TAF accepts what was observed.
  claim result.classes.size == shift.hours.length()
  claim every i, class in result.classes {
    spec at = shift.hours.from + i
    match (shift.logbook.amount_at(element, at, standards.hold), series.in_force(at)) {
      (some(amount), some(forecast)) => class != :unscored
        and class.is_right() == forecast.outlook(threshold, at).accepts(threshold.state_of(amount))
      else => class == :unscored
    }
  }

  // Whatever the shift's hours are, no minute outside the latest TAF's period is scored.
  claim every i, class in result.classes {
    spec at = shift.hours.from + i
    if series.latest(at)?.period() is some(period) { period.has(at) or class == :unscored }
  }

  // No episode begins or ends in a minute when no TAF is in force.
  claim every side: Side {
    every episode in result.episodes.spans(side) {
      series.in_force(episode.from) is not none and series.in_force(episode.to - 1) is not none
    }
  }

  // A minute is early or late just if it's within the office's limit at an end of a pair, and
  // doesn't owe that to hindsight.
  claim every i, minute in result.minutes {
    (result.classes[i] == :mistimed)
      == (result.findings.any(it => explains(it, minute, result.minutes, standards.reach))
        and not stays_missed(minute, result.findings, series, threshold, standards.reach))
  }

  // That's all that the findings have to do with a minute's class.
  claim every i, minute in result.minutes {
    spec mistimed =
      find_mistimed(result.findings, result.minutes, series, threshold, standards.reach)
    result.classes[i] == classify(minute, Set.of(mistimed))
  }

  // Nothing is early or late unless there's a pair.
  claim if result.classes.has(Class.mistimed) {
    result.findings.any(
      it => not it.group.predicted.is_empty() and not it.group.observed.is_empty()
    )
  }

  // Paired or not, a run of missed minutes that's longer than the tolerance shows as a miss, and
  // one of false alarm minutes as a false alarm. No minute is in two misses, or in two false
  // alarms.
  claim every side: Side {
    every from in 0..result.classes.size - standards.tolerance {
      if every i in from..=from + standards.tolerance { result.classes[i] == wrong_class(side) } {
        any i in from..=from + standards.tolerance { blame(result, side, result.minutes[i].at) > 0 }
      }
    }
  } by {
    long_run_is_blamed(result, side, standards, from)
  }

  claim every side: Side, at: Int { blame(result, side, at) <= 1 } by {
    is_blamed_once(result, side, standards, at)
  }

  // Spells are checked against these same minutes, by the office's own share.
  claim result.minutes == compare(shift.hours, series, shift.logbook, threshold, standards.hold)
  claim result.spells
    == check_all_spells(series, shift.hours, threshold, result.minutes, standards.spell_share)

  // A spell is only judged while its own TAF is in force.
  claim every spell in result.spells {
    is_judged_in_force(spell, series, shift.hours, result.minutes, standards.spell_share)
  }

  // So are the episodes found in them, and the long errors within pairs, by the office's own break.
  claim result.element == element
  claim every side: Side {
    result.episodes.spans(side) == find_episodes(result.minutes, side, standards.lull)
  }

  claim every side: Side {
    result.lapses.filter(it => it.side == side) == find_lapses(
      side,
      wrong_in_pairs(side, result.findings, result.minutes, result.classes),
      standards,
    )
  }

  // Two episodes are paired as the forecaster last decided, or else as the office's reach has it.
  claim is_proposal(result.proposed, result.episodes, result.minutes, standards.reach)
  claim every link: Link {
    spec decision = shift.decisions.last_where(it => it.is_about(element, link))
    result.links.has(link)
      == (result.episodes.holds(link) and (decision?.is_paired else result.proposed.has(link)))
  }

  // The findings are of these episodes and pairings, and are judged by the office's own tolerance.
  claim are_findings_of(
    result.findings, result.episodes, result.links, result.minutes, standards, result.runs_on,
  )

  // A pair is after the event just if its TAF was issued after its weather began. And hindsight
  // earns nothing: however a pair came to be on time, early or late, it was forecast beforehand,
  // and its weather hadn't begun unforecast before that, whether or not a TAF was in force then.
  claim every finding in result.findings {
    is_dated(finding, series, record, standards.lull)
      and if finding.verdict is :on_time | :early | :late {
        was_foretold(finding, series, threshold)
          and not was_chased(finding, series, record, standards.lull)
      }
  } by {
    holds_only_episodes(result, standards, finding)
    hindsight_earns_nothing(finding, result.minutes, series, record, standards, result.runs_on)
  }

  // A forecast is still open just if it has no partner, would be a false alarm, lasts to the end of
  // the shift and runs on, and has no long error.
  claim result.runs_on == series.runs_on(threshold, shift.hours)
  claim every finding in result.findings {
    (finding.verdict == :still_open)
      == (finding.group.observed.is_empty()
        and extent(finding.group.predicted) is some(episode)
        and judge_predicted(episode, result.minutes) == :false_alarm
        and episode.to == shift.hours.to
        and result.runs_on
        and not has_long_error(episode, result.minutes, standards.tolerance))
  } by {
    holds_only_episodes(result, standards, finding)
  }

  // A forecast of bad weather that had ended by the end of the shift is never still open.
  claim every finding in result.findings {
    if finding.verdict == :still_open { outlasts(finding, series, threshold, shift.hours.to) }
  } by {
    holds_only_episodes(result, standards, finding)
    what_has_ended_is_never_open(finding, result.minutes, series, threshold, shift.hours, standards)
  }

  // An episode that's paired is always timed. One that isn't is a finding by itself, and never is.
  claim every finding in result.findings {
    (finding.timing is not none) == result.links.any(it => finding.group.holds(it))
      and (finding.timing is not none or finding.group.size() == 1)
  } by {
    is_timed_if_paired(result, standards, finding)
  }

  // A forecast that was right in every scored minute has no miss, and isn't early or late, unless
  // the forecaster pairs something herself.
  claim every finding in result.findings {
    if result.classes.all(it => it.is_right() or it == :unscored)
        and shift.decisions.all(it => not it.is_paired) {
      finding.verdict is not :miss | :early | :late
    }
  } by {
    if result.classes.all(it => it.is_right() or it == :unscored)
        and shift.decisions.all(it => not it.is_paired) {
      // The lemma's premises are spelled out, since the prover is slow to find them.
      prove result.links.all(it => result.proposed.has(it))
      prove every i, minute in result.minutes {
        result.classes[i].is_right() or result.classes[i] == :unscored
      }

      prove result.minutes.all(it => not it.is_missed() and not it.is_false_alarm())
      right_is_never_faulted(result, standards, finding)
    }
  }

  // A lone miss lasts for the minutes of its episode in which bad weather was observed and not
  // forecast, and a lone false alarm for the opposite. So neither counts an unscored minute.
  claim every side: Side {
    every finding in result.findings {
      if finding.verdict == wrong_verdict(side) {
        result.wrong_minutes(finding)
          == result.minutes.count(it => finding.group.has(side, it.at) and is_wrong(it, side))
      }
    }
  } by {
    lone_error_lasts(result, side, standards, finding)
  }

  minutes =
    compare(shift.hours, shift.series, shift.logbook, standards.threshold(element), standards.hold)
  episodes = Group {
    predicted: find_episodes(minutes, :predicted, standards.lull),
    observed: find_episodes(minutes, :observed, standards.lull),
  }

  proof episodes_differ(episodes.predicted, standards.lull)
  proof episodes_differ(episodes.observed, standards.lull)
  proposed = proposal(episodes, minutes, standards.reach)
  links =
    decide(all_links(episodes.predicted, episodes.observed), proposed, element, shift.decisions)
  runs_on = shift.series.runs_on(standards.threshold(element), shift.hours)
  findings = judge_all(episodes, links, minutes, standards, runs_on)
  proof findings_partition(minutes, episodes.observed, findings, :observed, standards.lull)
  proof findings_partition(minutes, episodes.predicted, findings, :predicted, standards.lull)
  mistimed = Set.of(
    find_mistimed(findings, minutes, shift.series, standards.threshold(element), standards.reach)
  )
  classes = minutes.map(minute => classify(minute, mistimed))
  misses = find_lapses(:observed, wrong_in_pairs(:observed, findings, minutes, classes), standards)
  false_alarms =
    find_lapses(:predicted, wrong_in_pairs(:predicted, findings, minutes, classes), standards)
  proof sides_stay_apart(false_alarms, misses)
  lapses = false_alarms + misses

  spells = check_all_spells(
    shift.series,
    shift.hours,
    standards.threshold(element),
    minutes,
    standards.spell_share,
  )
  found = Review {
    element,
    minutes,
    classes,
    runs_on,
    episodes,
    proposed,
    links,
    findings,
    lapses,
    spells,
  }

  prove is_assembled(found, :observed, standards)
  prove is_assembled(found, :predicted, standards)
  prove is_gathered(found, standards)
  found
}

// No TAF changes whether a minute before its issue was right, or whether it was scored.
pub proof fn no_taf_rewrites_the_past(
  shift: Shift,
  added: Bulletin,
  element: Element,
  standards: Standards,
  i: Size,
) {
  require i < shift.hours.length()
    and added.issued is some(issued)
    and shift.hours.from + i < issued

  spec before = review(shift, element, standards).classes[i]
  spec after =
    review(Shift { ..shift, series: shift.series.adding(added) }, element, standards).classes[i]
  claim before.is_right() == after.is_right() and (before == :unscored) == (after == :unscored)

  the_past_stands(shift.series, added, shift.hours.from + i)
}

// A review of each element, or no reviews if the shift has no forecast yet.
pub fn review_all(shift: Shift, standards: Standards) -> List<Review> {
  claim never panics
  claim if shift.series.bulletins.is_empty() {
    result.is_empty()
  } else {
    result == [
      review(shift, :wind, standards),
      review(shift, :visibility, standards),
      review(shift, :cloud, standards),
    ]
  }

  if shift.series.is_empty() { return [] }
  Element.all.map(element => review(shift, element, standards))
}

// A missed minute is charged to the finding whose observed episode it's in, and a false alarm to
// the one whose predicted episode it's in. In a pair, it has to be in the midst of the other side's
// too.
pub spec fn is_charged(finding: Finding, minute: Minute, class: Class) -> Bool {
  (own, others) = if minute.observed == :bad {
    (finding.group.observed, finding.group.predicted)
  } else {
    (finding.group.predicted, finding.group.observed)
  }

  class is :missed | :false_alarm
    and own.any(it => it.has(minute.at))
    and (others.is_empty()
      or (others.any(it => it.from <= minute.at) and others.any(it => minute.at < it.to)))
}

// How many minutes of a finding's episodes were missed or a false alarm. Those at a pair's ends are
// left out, since its timing errors already speak for them.
pub fn Review.wrong_minutes(self, finding: Finding) -> Int {
  claim result
    == range_list(0, @minutes.size).count(i => is_charged(finding, @minutes[i], @classes[i]))

  var wrong = 0
  for i, minute in @minutes {
    side: Side = if minute.observed == :bad { :observed } else { :predicted }
    if not @classes[i].is_wrong() or not finding.group.has(side, minute.at) { continue }
    partner = extent(finding.group.spans(side.opposite()))
    is_at_end = partner is some(whole) and not whole.has(minute.at)
    if not is_at_end { wrong += 1 }
  }

  wrong
}

// One item in the list of what a review found.
pub type Item = finding(Finding) | lapse(Lapse)

pub spec fn Item.verdict(self) -> Verdict {
  match self {
    :finding(finding) => finding.verdict
    :lapse(lapse) => if lapse.side == :observed { :miss } else { :false_alarm }
  }
}

// Each of a review's findings and lapses, once.
pub spec fn Review.items(self) -> [Item] {
  @findings.map(it => Item.finding(it)) + @lapses.map(it => Item.lapse(it))
}

// The items go by their starts, and a pair comes before a lapse that starts with it.
pub fn Review.in_order(self) -> List<Item> {
  claim is_permutation(result, @items())

  items = @findings.map(it => Item.finding(it)) + @lapses.map(it => Item.lapse(it))
  items.sorted_by(item => match item {
    :finding(finding) => finding.span().from
    :lapse(lapse) => lapse.span.from
  })
}

pub fn Review.verdict_on(self, side: Side, episode: Span) -> Verdict {
  @findings.first_where(it => it.group.spans(side).has(episode))?.verdict
    else panic("every episode has a finding")
}

// Whether the forecaster has overruled the proposal for any of a finding's episodes.
pub fn Review.is_adjusted(self, finding: Finding) -> Bool {
  (@links + @proposed).any(
    link => finding.group.touches(link) and @links.has(link) != @proposed.has(link)
  )
}
