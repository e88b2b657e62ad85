// The geometry of one element's plot. Positions are percentages from its top left corner.
import ./codes/groups { clear_visibility }
import ./rules/clock { Span }
import ./rules/forecast { Change, Forecast, Kind }
import ./rules/observations { Logbook }
import ./rules/series { Bulletin, Series }
import ./rules/shift { Shift }
import ./rules/weather { Amount, Element, Threshold }

// A stretch of time in which a value stays the same.
pub data Run<T> { span: Span, value: T }

pub fn runs<T: Equal + Copy>(span: Span, value_at: fn(Int) -> T) -> List<Run<T>> {
  var found = List<Run<T>>()
  for at in span.from..span.to {
    value = value_at(at)
    if not found.is_empty() and found[found.size - 1].value == value {
      found[found.size - 1].span.to = at + 1
    } else {
      found.push(Run { span: Span { from: at, to: at + 1 }, value })
    }
  }

  found
}

pub fn across(hours: Span, at: Int) -> F64 { F64(at - hours.from) * 100.0 / F64(hours.length()) }

pub fn width(hours: Span, span: Span) -> F64 { F64(span.length()) * 100.0 / F64(hours.length()) }

// The whole hours of a shift, thinned so that there are never more than thirteen.
pub fn ticks(hours: Span) -> List<Int> {
  step = if hours.length() > 12 * 60 { 120 } else { 60 }
  var found = List<Int>()
  for at in hours.from..=hours.to {
    if at % step == 0 { found.push(at) }
  }

  found
}

// A TAF or a cancellation that takes over during a shift. Its mark goes in the first `row` that has
// room for it.
pub data Handover { at: Int, bulletin: Bulletin, row: Int }

// A mark's share of the width, on the narrowest screen.
const mark_percent = 16.0

pub fn handovers(shift: Shift) -> List<Handover> {
  var found = List<Handover>(), row_ends = List<F64>()
  for bulletin in shift.series.bulletins {
    at = shift.series.turn_of(bulletin, shift.hours)?.from else continue
    if at == shift.hours.from { continue }
    left = across(shift.hours, at)
    row = row_ends.find_where(end => end <= left) else row_ends.size
    if row == row_ends.size { row_ends.push(0.0) }
    row_ends[row] = left + mark_percent
    found.push(Handover { at, bulletin, row })
  }

  found
}

pub data Plot { hours: Span, element: Element, top: Int }

pub fn Plot.new(shift: Shift, threshold: Threshold) -> Plot {
  least_top = match threshold.element {
    :wind => max(40, strongest_wind(shift))
    :visibility => clear_visibility
    :cloud => 5000
  }

  Plot {
    hours: shift.hours,
    element: threshold.element,
    top: max(least_top, threshold.limit * 5 / 4),
  }
}

// An excluded reading doesn't count, so that one wild gust can't flatten the rest. Nor does a TAF
// that isn't drawn.
fn strongest_wind(shift: Shift) -> Int {
  readings = shift.logbook.entries.filter_map(it => it.readings.wind)
  var winds = readings.filter(it => not it.is_excluded).map(it => it.amount)
  for bulletin in shift.series.bulletins {
    forecast = bulletin.forecast() else continue
    if shift.series.time_in_force(bulletin, shift.hours) is none { continue }
    winds.push(forecast.opening.wind)
    winds.append(forecast.changes.filter_map(it => it.amounts.wind))
  }

  Int(winds.max() else 0).ceil_div(10) * 10
}

// Visibility and cloud are drawn by their square roots, which gives room to the low values.
pub fn Plot.down(self, amount: Int) -> F64 {
  share = F64(min(amount, @top)) / F64(@top)
  100.0 - 100.0 * (if @element == :wind { share } else { share.sqrt() })
}

// An SVG path of steps, whose x is in minutes from the shift's start. It breaks at each none.
fn Plot.steps(self, amount_at: fn(Int) -> Amount?) -> Text {
  var path = "", is_joined = false
  for run in runs(@hours, amount_at) {
    if run.value is some(amount) {
      y = @down(amount).to_fixed(1)
      path.add(if is_joined { "V{y}" } else { "M{run.span.from - @hours.from} {y}" })
      path.add("H{run.span.to - @hours.from}")
    }

    is_joined = run.value is not none
  }

  path
}

pub fn Plot.observed_line(self, logbook: Logbook, hold: Int) -> Text {
  @steps(at => logbook.amount_at(@element, at, hold))
}

// The line stops for each gradual change, which is drawn as a band, and while no TAF is in force.
pub fn Plot.forecast_line(self, series: Series) -> Text {
  @steps(at => {
    forecast = try series.in_force(at)
    if forecast.changes.any(it => it.kind == :gradual and it.gives(@element) and it.span.has(at)) {
      return none
    }

    forecast.prevailing(@element, at)
  })
}

// A box that reaches from the prevailing amount to the one that a change brings.
pub data Band { kind: Kind, span: Span, top: F64, height: F64, is_rising: Bool }

pub fn Plot.bands(self, series: Series) -> List<Band> {
  series.bulletins.flat_map(bulletin => {
    forecast = bulletin.forecast() else return []
    in_force = series.time_in_force(bulletin, @hours) else return []
    forecast.changes.flat_map(change => @bands_of(change, forecast, in_force))
  })
}

fn Plot.bands_of(self, change: Change, forecast: Forecast, in_force: Span) -> List<Band> {
  amount = change.amounts.of(@element) else return []
  visible = in_force.within(change.span) else return []
  runs(visible, at => forecast.prevailing(@element, at)).map(run => {
    (before, after) = (@down(run.value), @down(amount))
    Band {
      kind: change.kind,
      span: run.span,
      top: min(before, after),
      height: (before - after).abs(),
      is_rising: after < before,
    }
  })
}
