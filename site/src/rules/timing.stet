// Measures how early or late a forecast was for the weather that it's paired with.
import ./clock { Span, Time }
import ./minutes { Minute, count_scored }

// How far a forecast was from one edge of the real weather. Only scored minutes count against it,
// so if some were `unobserved`, the true error may have been larger.
pub data Offset {
  late_by: Int,  // This is negative if the forecast was early.
  unobserved: Int,
}

pub data Timing { start: Offset, end: Offset }

// The forecast allowed the edge to come at any time from `earliest` to `latest`. If the episodes
// overlap, it's only off if some minute between was wrong, since a temporary spell may have allowed
// them all.
fn offset(earliest: Time, latest: Time, actual: Time, overlaps: Bool, minutes: [Minute]) -> Offset {
  claim if earliest <= actual <= latest { result.late_by == 0 }

  // An error is just the scored minutes between the forecast and the weather.
  claim if result.late_by > 0 {
    result.late_by == minutes.count(it => actual <= it.at < earliest and it.observed is not none)
  }

  claim if result.late_by < 0 {
    -result.late_by == minutes.count(it => latest <= it.at < actual and it.observed is not none)
  }

  is_late = actual < earliest
  between = if is_late {
    Span { from: actual, to: earliest }
  } else {
    Span { from: min(latest, actual), to: actual }
  }

  scored = count_scored(minutes, between)
  is_off = not overlaps
    or minutes.any(it => between.has(it.at) and (it.is_missed() or it.is_false_alarm()))
  error = if is_off { scored } else { 0 }
  Offset { late_by: if is_late { error } else { -error }, unobserved: between.length() - scored }
}

// Bad weather is on time if it starts once the forecast allows it, and by when the forecast
// requires it, and likewise as it ends. A temporary spell never requires it, so there any time will
// do.
pub fn measure(predicted: Span, observed: Span, minutes: [Minute]) -> Timing {
  required = minutes.filter(it => predicted.has(it.at) and not it.outlook.accepts(:good))
  latest_start = required.first()?.at else predicted.to
  earliest_end = required.last().map(it => it.at + 1) else predicted.from
  overlaps = predicted.overlaps(observed)
  Timing {
    start: offset(predicted.from, latest_start, observed.from, overlaps, minutes),
    end: offset(earliest_end, predicted.to, observed.to, overlaps, minutes),
  }
}
