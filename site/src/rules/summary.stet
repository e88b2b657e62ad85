// Adds up reviews, whether they're of one shift or of many.
import ./classes { Class }
import ./findings { Verdict }
import ./review { Review }

pub data Summary {
  on_time: Int,
  mistimed: Int,
  after_event: Int,
  misses: Int,
  false_alarms: Int,
  flagged: Int,
}

// How many of the items that these reviews list have this verdict.
pub spec fn listed(reviews: [Review], verdict: Verdict) -> Int {
  reviews.sum(review => review.items().count(item => item.verdict() == verdict))
}

fn count_verdict(reviews: [Review], verdict: Verdict) -> Int {
  claim result == listed(reviews, verdict)

  reviews.sum(review => {
    review.findings.count(finding => finding.verdict == verdict)
      + review.lapses.count(lapse => lapse.verdict() == verdict)
  })
}

pub fn summarize(reviews: [Review]) -> Summary {
  claim result.on_time == listed(reviews, :on_time)
  claim result.mistimed == listed(reviews, :early) + listed(reviews, :late)
  claim result.after_event == listed(reviews, :after_event)
  claim result.misses == listed(reviews, :miss)
  claim result.false_alarms == listed(reviews, :false_alarm)
  claim result.flagged == reviews.flat_map(it => it.spells).count(it => it.standing == :flagged)

  // No item is counted twice, and only those that are still open, acceptable or not verified are
  // left out.
  claim result.on_time
      + result.mistimed
      + result.after_event
      + result.misses
      + result.false_alarms
      + listed(reviews, :still_open)
      + listed(reviews, :acceptable)
      + listed(reviews, :unverified)
    == reviews.sum(it => it.findings.size + it.lapses.size)

  proof listings_add_up(reviews)
  Summary {
    on_time: count_verdict(reviews, :on_time),
    mistimed: count_verdict(reviews, :early) + count_verdict(reviews, :late),
    after_event: count_verdict(reviews, :after_event),
    misses: count_verdict(reviews, :miss),
    false_alarms: count_verdict(reviews, :false_alarm),
    flagged: reviews.sum(review => review.spells.count(spell => spell.standing == :flagged)),
  }
}

proof fn listings_add_up(reviews: [Review]) {
  claim listed(reviews, :on_time)
      + listed(reviews, :early)
      + listed(reviews, :late)
      + listed(reviews, :after_event)
      + listed(reviews, :miss)
      + listed(reviews, :false_alarm)
      + listed(reviews, :still_open)
      + listed(reviews, :acceptable)
      + listed(reviews, :unverified)
    == reviews.sum(it => it.findings.size + it.lapses.size)

  if reviews.last() is some(last) { listings_add_up(reviews[..reviews.size - 1]) }
}

pub fn combine(parts: [Summary]) -> Summary {
  claim result.on_time == parts.sum(it => it.on_time)
  claim result.mistimed == parts.sum(it => it.mistimed)
  claim result.after_event == parts.sum(it => it.after_event)
  claim result.misses == parts.sum(it => it.misses)
  claim result.false_alarms == parts.sum(it => it.false_alarms)
  claim result.flagged == parts.sum(it => it.flagged)

  Summary {
    on_time: parts.sum(it => it.on_time),
    mistimed: parts.sum(it => it.mistimed),
    after_event: parts.sum(it => it.after_event),
    misses: parts.sum(it => it.misses),
    false_alarms: parts.sum(it => it.false_alarms),
    flagged: parts.sum(it => it.flagged),
  }
}

// The share of the scored minutes that were right, or none if none were scored. It's rounded down,
// so that 100% means no mistakes at all.
pub fn percent_right(classes: [Class]) -> Int? {
  spec scored = classes.count(class => class != :unscored)
  claim result
    == if scored == 0 {
      none
    } else {
      some(classes.count(class => class.is_right()) * 100 / scored)
    }

  claim (result == 100)
    == (scored > 0 and classes.all(class => class is :good | :bad | :either | :unscored))

  total = classes.count(class => class != :unscored)
  if total == 0 { return none }
  classes.count(class => class.is_right()) * 100 / total
}

test "unscored minutes are no part of the share that was right" {
  expect percent_right([:good, :either, :mistimed, :unscored]) == 66
  expect percent_right([:unscored]) is none
}
