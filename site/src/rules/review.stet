// Reviews one element of a shift, by putting the other rules together. What's proved of the
// result is in guarantees/, with a file for each subject.
import ./blame { findings_partition, is_assembled, sides_stay_apart }
import ./classes { Class, classify }
import ./clock { Span }
import ./episodes { Side, find_episodes }
import ./findings { Finding, Verdict, extent, judge_all }
import ./lapses { Lapse, find_lapses, wrong_in_pairs }
import ./minutes { Minute, compare }
import ./mistimed { find_mistimed }
import ./pairing { Group, Link, all_links, decide }
import ./proposal { proposal }
import ./shift { Shift }
import ./spells { Spell, check_all_spells }
import ./standards { Standards }
import ./weather { Element }

pub data Review {
  element: Element,
  minutes: List<Minute>,
  classes: List<Class>,
  runs_on: Bool,  // Whether the forecast goes on allowing bad weather as the shift ends.
  episodes: Group,
  proposed: List<Link>,  // What would be paired if the forecaster had decided nothing.
  links: List<Link>,
  findings: List<Finding>,
  lapses: List<Lapse>,
  spells: List<Spell>,
} where classes.size == minutes.size

pub fn review(shift: Shift, element: Element, standards: Standards) -> Review {
  // Every shift can be reviewed, so the guarantees leave out no input.
  claim never panics

  // The episodes are found in the review's own minutes, and so are the long errors within pairs, by
  // the office's own break.
  claim every side: Side {
    result.episodes.spans(side) == find_episodes(result.minutes, side, standards.lull)
  }

  claim every side: Side {
    result.lapses.filter(it => it.side == side) == find_lapses(
      side,
      wrong_in_pairs(side, result.findings, result.minutes, result.classes),
      standards,
    )
  }

  // The guarantees of errors build on this.
  claim is_assembled(result, :predicted, standards) and is_assembled(result, :observed, standards)

  (series, hours, threshold) = (shift.series, shift.hours, standards.threshold(element))

  // Each minute has a forecast and an observation, and the bad ones on each side make episodes.
  minutes = compare(hours, series, shift.logbook, threshold, standards.hold)
  episodes = Group {
    predicted: find_episodes(minutes, :predicted, standards.lull),
    observed: find_episodes(minutes, :observed, standards.lull),
  }

  // The episodes are paired, and each pair or lone episode is a finding with a verdict.
  proposed = proposal(episodes, minutes, standards.reach)
  links =
    decide(all_links(episodes.predicted, episodes.observed), proposed, element, shift.decisions)
  runs_on = series.runs_on(threshold, hours)
  findings = judge_all(episodes, links, minutes, standards, runs_on)

  // The minutes are classed only now, since it takes a pair to make one early or late.
  mistimed = Set.of(find_mistimed(findings, minutes, series, threshold, standards.reach))
  classes = minutes.map(minute => classify(minute, mistimed))

  // What's still wrong within a pair is listed too, and so is each temporary spell.
  false_alarms =
    find_lapses(:predicted, wrong_in_pairs(:predicted, findings, minutes, classes), standards)
  misses = find_lapses(:observed, wrong_in_pairs(:observed, findings, minutes, classes), standards)
  proof sides_stay_apart(false_alarms, misses)
  lapses = false_alarms + misses
  spells = check_all_spells(series, hours, threshold, minutes, standards.spell_share)

  proof findings_partition(minutes, episodes.predicted, findings, :predicted, standards.lull)
  proof findings_partition(minutes, episodes.observed, findings, :observed, standards.lull)
  Review { element, minutes, classes, runs_on, episodes, proposed, links, findings, lapses, spells }
}

// A review of each element, or no reviews if the shift has no forecast yet.
pub fn review_all(shift: Shift, standards: Standards) -> List<Review> {
  claim never panics
  claim if shift.series.bulletins.is_empty() {
    result.is_empty()
  } else {
    result == [
      review(shift, :wind, standards),
      review(shift, :visibility, standards),
      review(shift, :cloud, standards),
    ]
  }

  if shift.series.is_empty() { return [] }
  Element.all.map(element => review(shift, element, standards))
}

// A missed minute is charged to the finding whose observed episode it's in, and a false alarm to
// the one whose predicted episode it's in. In a pair, it has to be in the midst of the other side's
// too.
pub spec fn is_charged(finding: Finding, minute: Minute, class: Class) -> Bool {
  (own, others) = if minute.observed == :bad {
    (finding.group.observed, finding.group.predicted)
  } else {
    (finding.group.predicted, finding.group.observed)
  }

  class is :missed | :false_alarm
    and own.any(it => it.has(minute.at))
    and (others.is_empty()
      or (others.any(it => it.from <= minute.at) and others.any(it => minute.at < it.to)))
}

// How many minutes of a finding's episodes were missed or a false alarm. Those at a pair's ends are
// left out, since its timing errors already speak for them.
pub fn Review.wrong_minutes(self, finding: Finding) -> Int {
  claim result
    == range_list(0, @minutes.size).count(i => is_charged(finding, @minutes[i], @classes[i]))

  var wrong = 0
  for i, minute in @minutes {
    side: Side = if minute.observed == :bad { :observed } else { :predicted }
    if not @classes[i].is_wrong() or not finding.group.has(side, minute.at) { continue }
    partner = extent(finding.group.spans(side.opposite()))
    is_at_end = partner is some(whole) and not whole.has(minute.at)
    if not is_at_end { wrong += 1 }
  }

  wrong
}

// One item in the list of what a review found.
pub type Item = finding(Finding) | lapse(Lapse)

pub spec fn Item.verdict(self) -> Verdict {
  match self {
    :finding(finding) => finding.verdict
    :lapse(lapse) => if lapse.side == :observed { :miss } else { :false_alarm }
  }
}

// Each of a review's findings and lapses, once.
pub spec fn Review.items(self) -> [Item] {
  @findings.map(it => Item.finding(it)) + @lapses.map(it => Item.lapse(it))
}

// The items go by their starts, and a pair comes before a lapse that starts with it.
pub fn Review.in_order(self) -> List<Item> {
  claim is_permutation(result, @items())

  items = @findings.map(it => Item.finding(it)) + @lapses.map(it => Item.lapse(it))
  items.sorted_by(item => match item {
    :finding(finding) => finding.span().from
    :lapse(lapse) => lapse.span.from
  })
}

pub fn Review.verdict_on(self, side: Side, episode: Span) -> Verdict {
  @findings.first_where(it => it.group.spans(side).has(episode))?.verdict
    else panic("every episode has a finding")
}

// Whether the forecaster has overruled the proposal for any of a finding's episodes.
pub fn Review.is_adjusted(self, finding: Finding) -> Bool {
  (@links + @proposed).any(
    link => finding.group.touches(link) and @links.has(link) != @proposed.has(link)
  )
}
