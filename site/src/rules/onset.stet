// Traces bad weather back to when it began, whether or not a TAF was in force.
import ./clock { Span, Time }
import ./observations { Logbook }
import ./weather { Threshold }

// All that decides when an element was bad in a shift. No TAF has a part in it.
pub spec data Record { hours: Span, logbook: Logbook, threshold: Threshold, hold: Size }

pub spec fn Record.is_bad(self, at: Time) -> Bool {
  @hours.has(at)
    and @logbook.amount_at(@threshold.element, at, @hold) is some(amount)
    and @threshold.state_of(amount) == :bad
}

// Whether the bad weather that was there at `seen` began at `began`. It has had no break of more
// than `lull` minutes since, and had one just before, unless the shift had only just begun.
pub spec fn Record.began_at(self, began: Time, seen: Time, lull: Int) -> Bool {
  began <= seen
    and @is_bad(began)
    and (every at: Time {
      if began - lull - 1 <= at < began { not @is_bad(at) }
    })
    and every at: Time {
      if began <= at <= seen {
        any before: Time { at - lull <= before <= at and @is_bad(before) }
      }
    }
}

// Whether this runs from when the latest bad weather before `now` began to its last minute so far.
pub spec fn Record.is_latest(self, weather: Span?, now: Int, lull: Int) -> Bool {
  match weather {
    some(span) => span.from < span.to <= now
      and @is_bad(span.to - 1)
      and @began_at(span.from, span.to - 1, lull)
      and every at: Time {
        if span.to <= at < now { not @is_bad(at) }
      }
    none => every at: Time {
      if at < now { not @is_bad(at) }
    }
  }
}

// The latest bad weather, once it's been bad in another minute. It breaks just as an episode does.
pub fn prolong(weather: Span?, at: Time, lull: Size) -> Span {
  from = if weather is some(span) and at - span.to <= lull { span.from } else { at }
  Span { from, to: at + 1 }
}

// There's only one time at which any weather began.
pub proof fn begins_once(record: Record, one: Time, other: Time, seen: Time, lull: Size) {
  require record.began_at(one, seen, lull) and record.began_at(other, seen, lull)
  claim one == other
}
