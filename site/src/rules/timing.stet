// Measures how early or late a forecast was for the weather that it's paired with.
import ./clock { Span, Time }
import ./minutes { Minute, count_scored }

// How far a forecast was from one edge of the real weather. Only scored minutes count against it,
// so if some were `unobserved`, the true error may have been larger.
pub data Offset {
  late_by: Int,  // This is negative if the forecast was early.
  unobserved: Int,
}

pub data Timing { start: Offset, end: Offset }

pub type Edge = start | end

// Bad weather may start or end at any time in its predicted span, so long as that doesn't leave out
// a minute for which the forecast accepts nothing else.
pub spec fn allows(predicted: Span, minutes: [Minute], edge: Edge, at: Int) -> Bool {
  predicted.from <= at <= predicted.to and every minute in minutes {
    if predicted.has(minute.at) and minute.outlook == :steady(:bad) {
      if edge == :start { at <= minute.at } else { minute.at < at }
    }
  }
}

// An error is the observed minutes between a time that was allowed and the real one. There's none
// if the episodes overlap and every one of those minutes was right.
pub spec fn is_error_from(
  offset: Offset,
  allowed: Int,
  actual: Int,
  overlaps: Bool,
  minutes: [Minute],
) -> Bool {
  (from, to) = (min(allowed, actual), max(allowed, actual))
  observed = minutes.count(it => from <= it.at < to and it.observed is not none)
  is_excused = overlaps and every it in minutes {
    if from <= it.at < to and it.observed is some(state) { it.outlook.accepts(state) }
  }

  late_by = if is_excused { 0 } else if actual < allowed { observed } else { -observed }
  offset.late_by == late_by and offset.unobserved == to - from - observed
}

// An edge's error is taken from the nearest time that the forecast allowed for it.
pub spec fn is_timed(
  timing: Timing,
  edge: Edge,
  predicted: Span,
  observed: Span,
  minutes: [Minute],
) -> Bool {
  offset = if edge == :start { timing.start } else { timing.end }
  actual = if edge == :start { observed.from } else { observed.to }
  any nearest: Time {
    allows(predicted, minutes, edge, nearest)
      and (every other: Time {
        if allows(predicted, minutes, edge, other) {
          (actual - nearest).abs() <= (actual - other).abs()
        }
      })
      and is_error_from(offset, nearest, actual, predicted.overlaps(observed), minutes)
  }
}

// Whether the observations show that an edge came near to a time that was allowed. All but
// `tolerance` of the minutes between the two have to have been observed, and right.
pub spec fn is_borne_out(
  edge: Edge,
  predicted: Span,
  observed: Span,
  minutes: [Minute],
  tolerance: Int,
) -> Bool {
  actual = if edge == :start { observed.from } else { observed.to }
  any allowed: Time {
    (from, to) = (min(allowed, actual), max(allowed, actual))
    right = minutes.count(
      it => from <= it.at < to and it.observed is some(state) and it.outlook.accepts(state)
    )
    allows(predicted, minutes, edge, allowed) and to - from - right <= tolerance
  }
}

// The forecast allowed the edge to come at any time from `earliest` to `latest`. If the episodes
// overlap, it's only off if some minute between was wrong, since a temporary spell may have allowed
// them all.
fn offset(earliest: Time, latest: Time, actual: Time, overlaps: Bool, minutes: [Minute]) -> Offset {
  claim if earliest <= actual <= latest { result.late_by == 0 }
  claim if earliest <= latest {
    is_error_from(result, max(earliest, min(actual, latest)), actual, overlaps, minutes)
  }

  // An error is just the scored minutes between the forecast and the weather.
  claim if result.late_by > 0 {
    result.late_by == minutes.count(it => actual <= it.at < earliest and it.observed is not none)
  }

  claim if result.late_by < 0 {
    -result.late_by == minutes.count(it => latest <= it.at < actual and it.observed is not none)
  }

  is_late = actual < earliest
  between = if is_late {
    Span { from: actual, to: earliest }
  } else {
    Span { from: min(latest, actual), to: actual }
  }

  scored = count_scored(minutes, between)
  is_off = not overlaps
    or minutes.any(it => between.has(it.at) and (it.is_missed() or it.is_false_alarm()))
  error = if is_off { scored } else { 0 }
  Offset { late_by: if is_late { error } else { -error }, unobserved: between.length() - scored }
}

// Bad weather is on time if it starts once the forecast allows it, and by when the forecast
// requires it, and likewise as it ends. A temporary spell never requires it, so there any time will
// do.
pub fn measure(predicted: Span, observed: Span, minutes: [Minute]) -> Timing {
  proved require every i, minute in minutes { minute.at == minutes[0].at + i }
  claim is_timed(result, :start, predicted, observed, minutes)
  claim is_timed(result, :end, predicted, observed, minutes)

  // A real error is never given as none, or the wrong way round. Weather that was missed before
  // its forecast began makes that late, and weather that was missed after it ended makes it early.
  claim every it in minutes {
    if observed.has(it.at) and it.is_missed() {
      (if it.at < predicted.from { result.start.late_by > 0 })
        and (if it.at >= predicted.to { result.end.late_by < 0 })
    }
  }

  // A false alarm before the weather came makes it early, and one after it went makes it late.
  claim every it in minutes {
    if predicted.has(it.at) and it.is_false_alarm() {
      (if it.at < observed.from { result.start.late_by < 0 })
        and (if it.at >= observed.to { result.end.late_by > 0 })
    }
  }

  required = minutes.filter(it => predicted.has(it.at) and it.outlook == :steady(:bad))
  latest_start = required.first()?.at else predicted.to
  earliest_end = required.last().map(it => it.at + 1) else predicted.from
  overlaps = predicted.overlaps(observed)
  Timing {
    start: offset(predicted.from, latest_start, observed.from, overlaps, minutes),
    end: offset(earliest_end, predicted.to, observed.to, overlaps, minutes),
  }
}
