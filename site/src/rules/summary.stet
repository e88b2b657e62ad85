// Adds up reviews, whether they're of one shift or of many.
import ./classes { Class }
import ./findings { Verdict }
import ./review { Review }

pub data Summary { on_time: Int, mistimed: Int, misses: Int, false_alarms: Int, flagged: Int }

fn count_verdict(reviews: [Review], verdict: Verdict) -> Int {
  reviews.sum(review => {
    review.findings.count(finding => finding.verdict == verdict)
      + review.lapses.count(lapse => lapse.verdict() == verdict)
  })
}

pub fn summarize(reviews: [Review]) -> Summary {
  Summary {
    on_time: count_verdict(reviews, :on_time),
    mistimed: count_verdict(reviews, :early) + count_verdict(reviews, :late),
    misses: count_verdict(reviews, :miss),
    false_alarms: count_verdict(reviews, :false_alarm),
    flagged: reviews.sum(review => review.spells.count(spell => spell.is_flagged)),
  }
}

pub fn combine(parts: [Summary]) -> Summary {
  Summary {
    on_time: parts.sum(it => it.on_time),
    mistimed: parts.sum(it => it.mistimed),
    misses: parts.sum(it => it.misses),
    false_alarms: parts.sum(it => it.false_alarms),
    flagged: parts.sum(it => it.flagged),
  }
}

// The share of the scored minutes that were right, or none if none were scored. It's rounded down,
// so that 100% means no mistakes at all.
pub fn percent_right(classes: [Class]) -> Int? {
  spec scored = classes.count(class => class != :unscored)
  claim result
    == if scored == 0 {
      none
    } else {
      some(classes.count(class => class.is_right()) * 100 / scored)
    }

  total = classes.count(class => class != :unscored)
  if total == 0 { return none }
  classes.count(class => class.is_right()) * 100 / total
}

test "unscored minutes are no part of the share that was right" {
  expect percent_right([:good, :either, :mistimed, :unscored]) == 66
  expect percent_right([:unscored]) is none
}
