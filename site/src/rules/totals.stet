// The minutes of each class, and the lean of the timing errors, over any number of reviews.
import ./classes { Class, tallies_add_up, tally }
import ./findings { extent }
import ./review { Review }
import ./weather { Element }

// What's kept of a review for adding up, which is far smaller than its minutes.
pub data Totals {
  element: Element,
  minutes: List<Int>,  // There's a count for each class, in the order of `Class.all`.
  start_errors: List<Int>,
}

pub fn Totals.of(review: Review) -> Totals {
  // Each minute is counted once, under its own class.
  claim result.element == review.element
  claim every class: Class {
    result.minutes_of(class) == review.classes.count(it => it == class)
  }

  claim result.minutes.sum() == review.minutes.size

  proof tallies_add_up(review.classes)

  // Weather that was already bad as the shift began, or as the observations resumed, has no known
  // error, and would pull the average toward zero. A forecast made after the event has none either.
  begun = review.findings.filter(finding => {
    if finding.verdict == :after_event { return false }
    weather = extent(finding.group.observed) else return false
    review.minutes.any(it => it.at + 1 == weather.from and it.is_scored())
  })

  starts = begun.filter_map(it => it.timing?.start).filter(it => it.unobserved == 0)
  Totals {
    element: review.element,
    minutes: Class.all.map(class => tally(review.classes, class)),
    start_errors: starts.map(it => it.late_by),
  }
}

pub fn add_up(parts: [Totals], element: Element) -> Totals {
  claim result.element == element and result.minutes.size == Class.all.size
  claim every class: Class {
    result.minutes_of(class)
      == parts.sum(it => if it.element == element { it.minutes_of(class) } else { 0 })
  }

  own = parts.filter(it => it.element == element)
  Totals {
    element,
    minutes: Class.all.map(class => own.sum(it => it.minutes_of(class))),
    start_errors: own.flat_map(it => it.start_errors),
  }
}

pub fn Totals.minutes_of(self, class: Class) -> Int { @minutes[Int(class)] }

// How late the forecasts of a start were on average, or none if no start could be timed.
pub fn Totals.mean_lateness(self) -> Int? {
  if @start_errors.is_empty() { return none }
  (F64(@start_errors.sum()) / F64(@start_errors.size)).round().to_int()
}
