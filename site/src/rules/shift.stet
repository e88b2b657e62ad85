// Everything that a forecaster enters about one shift.
import json { Json }
import time
import ./clock { Span, Time, minutes_a_day }
import ./forecast { Forecast }
import ./observations { Logbook, Observation }
import ./pairing { Decision }
import ./series { Series, is_moved }

// A shift begins on its date, and lasts for up to a day.
pub type Hours = Span where 0 <= it.from < minutes_a_day and 0 < it.to - it.from <= minutes_a_day

pub data Shift {
  airfield: Text,
  date: time.Date,
  hours: Hours,
  series: Series = Series(),
  logbook: Logbook = Logbook(),
  decisions: List<Decision> = [],
  note: Text = "",
}

pub Shift is Json {
  version = 2

  fn upgrade(take old: ShiftV1) -> Shift {
    // The one forecast that it had stays as it was, and has no issue time.
    claim result.series.bulletins.map(it => (it.issued, it.content)) == match old.forecast {
      some(forecast) => [(none, :forecast(forecast))]
      none => []
    }

    Shift {
      airfield: old.airfield,
      date: old.date,
      hours: old.hours,
      series: old.forecast.map(it => Series.of(it)) else Series(),
      logbook: old.logbook,
      decisions: old.decisions,
      note: old.note,
    }
  }
}

// A shift as it was saved when it could only hold one forecast.
data ShiftV1 {
  airfield: Text,
  date: time.Date,
  hours: Hours,
  forecast: Forecast? = none,
  logbook: Logbook = Logbook(),
  decisions: List<Decision> = [],
  note: Text = "",
}

pub ShiftV1 is Json

// An observation from shortly before a shift may still stand as the shift begins.
pub const lead_in = 120

pub fn Shift.admits(self, at: Int) -> Bool { @hours.from - lead_in <= at <= @hours.to }

pub fn Shift.decide(edit self, decision: Decision) {
  // It's the latest, and replaces only an earlier one about the very same episodes.
  claim @decisions
    == (old @decisions).filter(it => it.element != decision.element or it.link != decision.link)
      + [decision]
  claim identical(self, Shift { ..old self, decisions: @decisions })

  @decisions.retain(it => it.element != decision.element or it.link != decision.link)
  @decisions.push(decision)
}

// This shift with another's airfield, date and hours, or none if those can't hold its entries. If
// the new hours share a minute with the old, each entry keeps its date and time. Otherwise a new
// date corrects a wrong one, and the entries go with it.
pub fn Shift.with_details(self, details: Shift) -> Shift? {
  // No edit takes away a TAF, its issue time or its period, and all those times move together.
  claim if result is some(edited) {
    edited.series.bulletins.size == @series.bulletins.size and any minutes: Int {
      every i, before in @series.bulletins { is_moved(before, edited.series.bulletins[i], minutes) }
    }
  }

  (airfield, date, hours) = (details.airfield, details.date, details.hours)
  offset = (@date.day_number() - date.day_number()) * minutes_a_day
  if @hours.moved(offset) is some(before) and before.overlaps(hours) {
    return Shift { ..self, airfield, date, hours }.with_entries_moved(offset)
  }

  if @has_entries() and not hours.overlaps(@hours) { return none }
  Shift { ..self, airfield, date, hours }
}

// It's none if that would put a time out of range.
fn Shift.with_entries_moved(self, minutes: Int) -> Shift? {
  claim if result is some(moved) { moved.series == @series.moved(minutes) }

  var moved = Shift { ..self, series: try @series.moved(minutes), logbook: Logbook() }
  for entry in @logbook.entries {
    moved.logbook.put(Observation { ..entry, at: try Time.of(entry.at + minutes) })
  }

  for edit decision in moved.decisions {
    decision.link.predicted = try decision.link.predicted.moved(minutes)
    decision.link.observed = try decision.link.observed.moved(minutes)
  }

  moved
}

pub fn Shift.has_entries(self) -> Bool { not @series.is_empty() or not @logbook.entries.is_empty() }

pub fn Shift.is_ready(self) -> Bool { not @series.is_empty() and not @logbook.entries.is_empty() }
