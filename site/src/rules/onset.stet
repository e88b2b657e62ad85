// Traces bad weather back to when it began, whether or not a TAF was in force.
import ./clock { Span, Time }
import ./observations { Logbook }
import ./weather { Threshold }

// All that decides when an element was bad in a shift. No TAF has a part in it.
pub spec data Record { hours: Span, logbook: Logbook, threshold: Threshold, hold: Int }

pub spec fn Record.is_bad(self, at: Time) -> Bool {
  @hours.has(at)
    and @logbook.amount_at(@threshold.element, at, @hold) is some(amount)
    and @threshold.state_of(amount) == :bad
}

// Whether the bad weather that was there at `seen` began at `began`. It has had no break of more
// than `lull` minutes since, and had one just before, unless the shift had only just begun.
pub spec fn Record.began_at(self, began: Time, seen: Time, lull: Int) -> Bool {
  began <= seen
    and @is_bad(began)
    and (every at: Time { if began - lull - 1 <= at < began { not @is_bad(at) } })
    and every at: Time {
      if began <= at <= seen {
        any before: Time { at - lull <= before <= at and @is_bad(before) }
      }
    }
}
