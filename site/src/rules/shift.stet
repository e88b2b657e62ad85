// Everything that a forecaster enters about one shift.
import time
import ./clock { Span, minutes_a_day }
import ./forecast { Forecast }
import ./observations { Logbook }
import ./pairing { Decision }

// A shift begins on its date, and lasts for up to a day.
pub type Hours = Span where 0 <= it.from < minutes_a_day and 0 < it.to - it.from <= minutes_a_day

pub data Shift {
  airfield: Text,
  date: time.Date,
  hours: Hours,
  forecast: Forecast? = none,
  logbook: Logbook = Logbook(),
  decisions: List<Decision> = [],
  note: Text = "",
}

// An observation from shortly before a shift may still stand as the shift begins.
pub const lead_in = 120

pub fn Shift.admits(self, at: Int) -> Bool { @hours.from - lead_in <= at <= @hours.to }

pub fn Shift.decide(edit self, decision: Decision) {
  // It's the latest, and replaces only an earlier one about the very same episodes.
  claim @decisions
    == (old @decisions).filter(it => it.element != decision.element or it.link != decision.link)
      + [decision]
  claim identical(self, Shift { ..old self, decisions: @decisions })

  @decisions.retain(it => it.element != decision.element or it.link != decision.link)
  @decisions.push(decision)
}

// This shift with another's airfield, date and hours, or none if those leave out all of its
// entries.
pub fn Shift.with_details(self, details: Shift) -> Shift? {
  if @has_entries() and not details.hours.overlaps(@hours) { return none }
  Shift { ..self, airfield: details.airfield, date: details.date, hours: details.hours }
}

pub fn Shift.has_entries(self) -> Bool { @forecast is not none or not @logbook.entries.is_empty() }

pub fn Shift.is_ready(self) -> Bool { @forecast is not none and not @logbook.entries.is_empty() }
