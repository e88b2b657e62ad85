// Reads what's typed into the forms, and says what's wrong with it.
import time
import ./codes/groups { clear_visibility, shape }
import ./rules/clock { Span, Time, minutes_a_day }
import ./rules/forecast { Change, Kind, can_coexist }
import ./rules/observations { Observation }
import ./rules/shift { Shift }
import ./rules/weather { Amount, Element, PerElement, no_ceiling, per_element }
import ./wording { clock_text, span_text }

pub data Problem { message: Text }

// Reads a time of day such as 0620 or 6:20, as minutes since midnight.
pub fn read_clock(typed: Str) -> Int {
  problem = Problem { message: "Write times as hours and minutes, such as 06:20." }
  if shape(typed.trim()) is not "9999" | "99:99" | "9:99" { fail problem }
  number = typed.trim().replace(":", "").to_int() else fail problem
  minutes = number / 100 * 60 + number % 100
  if number % 100 > 59 or minutes > minutes_a_day { fail problem }
  minutes % minutes_a_day
}

// The first time after `after` at which the clock shows this time of day.
pub fn next_time(after: Time, clock: Int) -> Int {
  after + 1 + (clock - after - 1).floor_mod(minutes_a_day)
}

// A time of day is taken to be in the shift, or else as near to it as it can be.
fn time_near(hours: Span, clock: Int) -> Time {
  later = next_time(hours.from - 1, clock)
  earlier = later - minutes_a_day
  if later - hours.to <= hours.from - earlier { later } else { earlier }
}

const longest_correction = 6 * 60

// The forms don't show a time's day. So one that's edited by no more than a few hours is taken to
// be beside the `original`, whichever day that's on.
fn time_beside(original: Time?, clock: Int) -> Time? {
  before = try original
  moved = (clock - before + longest_correction).floor_mod(minutes_a_day) - longest_correction
  if moved <= longest_correction { Time.of(before + moved) } else { none }
}

pub data TypedAmounts { texts: PerElement<Text>, has_no_ceiling: Bool }

pub fn TypedAmounts.of(amounts: PerElement<Amount?>) -> TypedAmounts {
  texts = per_element(element => match amounts.of(element) {
    some(amount) if amount != no_ceiling => "{amount}"
    else => ""
  })

  TypedAmounts { texts, has_no_ceiling: amounts.cloud == no_ceiling }
}

pub const no_amounts: PerElement<Amount?> = PerElement { wind: none, visibility: none, cloud: none }

// Reads a whole number, which may have a comma as those that the page shows do.
pub fn read_number(typed: Str) -> Int? {
  text = typed.trim()
  if shape(text) is "9,999" | "99,999" { text.replace(",", "").to_int() } else { text.to_int() }
}

pub fn read_amount(element: Element, typed: Str) -> Amount {
  if read_number(typed) is some(number) and 0 <= number <= element.most { return number }
  fail Problem {
    message: "{element.label} has to be a whole number from 0 to {element.most.with_commas()} {element.unit}.",
  }
}

// Any of the amounts may be left blank, but not all of them.
pub fn TypedAmounts.read(self) -> PerElement<Amount?> {
  var amounts = no_amounts
  for element in Element.all {
    if element == :cloud and @has_no_ceiling {
      amounts.cloud = no_ceiling
    } else if not @texts.of(element).is_blank() {
      amounts.of(element) = read_amount(element, @texts.of(element))
    }
  }

  // Forecasters write 9999 for 10 km or more.
  if amounts.visibility == 9999 { amounts.visibility = clear_visibility }
  if amounts == no_amounts {
    fail Problem { message: "Enter a wind, a visibility or a cloud base." }
  }

  amounts
}

pub fn TypedAmounts.read_all(self) -> PerElement<Amount> {
  PerElement { wind: some(wind), visibility: some(visibility), cloud: some(cloud) } = @read()
    else fail Problem { message: "A forecast has to open with all three elements." }
  PerElement { wind, visibility, cloud }
}

pub data TypedChange { kind: Kind, from: Text, to: Text, amounts: TypedAmounts }

pub fn TypedChange.of(change: Change?) -> TypedChange {
  given = change else return TypedChange {
    kind: :gradual,
    from: "",
    to: "",
    amounts: TypedAmounts.of(no_amounts),
  }

  to = if given.kind == :sudden { "" } else { clock_text(given.span.to) }
  TypedChange {
    kind: given.kind,
    from: clock_text(given.span.from),
    to,
    amounts: TypedAmounts.of(given.amounts),
  }
}

const longest_short_change = 6 * 60

fn TypedChange.read_span(self, hours: Span, original: Span?) -> Span {
  corrected = time_beside(original?.from, read_clock(@from))
  from = corrected else time_near(hours, read_clock(@from))

  // A TAF may have changes after the shift, and those can be edited where they are.
  was_after = corrected is not none and original is some(before) and before.from >= hours.to
  if from >= hours.to and not was_after {
    fail Problem { message: "It has to begin before the shift ends, at {clock_text(hours.to)}." }
  }

  if @kind == :sudden { return Span { from, to: from } }

  backward = Problem { message: "It has to end after it begins." }
  if corrected is not none and time_beside(original?.to, read_clock(@to)) is some(end) {
    if end <= from { fail backward }
    return Span { from, to: end }
  }

  // An end that comes earlier in the shift is a slip, and only means the next day if that makes a
  // short change.
  to = Time.of(next_time(from, read_clock(@to))) else fail backward
  is_earlier = to > hours.to and to - minutes_a_day >= min(from, hours.from)
  if is_earlier and to - from > longest_short_change { fail backward }
  Span { from, to }
}

// Reads a new change to a forecast, or one that's to replace `original`.
pub fn TypedChange.read(self, hours: Span, changes: [Change], original: Change?) -> Change {
  claim if succeeds {
    changes.all(other => other == original or can_coexist(other, result))
  }

  span = @read_span(hours, original?.span)
  change = Change { kind: @kind, span, amounts: @amounts.read() }

  others = changes.filter(it => it != original)
  for i, other in others {
    invariant others[..i].all(it => can_coexist(it, change))

    if other == change {
      fail Problem { message: "The forecast already has that change." }
    }

    if other.clashes_with(change) {
      fail Problem {
        message: "That overlaps the {other.kind.label.lower_ascii()} at {clock_text(other.span.from)}, which changes the same element.",
      }
    }
  }

  change
}

pub data TypedObservation { at: Text, amounts: TypedAmounts }

pub fn TypedObservation.of(observation: Observation?) -> TypedObservation {
  given = observation else return TypedObservation { at: "", amounts: TypedAmounts.of(no_amounts) }
  TypedObservation { at: clock_text(given.at), amounts: TypedAmounts.of(given.amounts()) }
}

// Reads a new observation, or one that's to replace `original`.
pub fn TypedObservation.read(self, shift: Shift, original: Observation?) -> Observation {
  clock = read_clock(@at)
  at = match time_beside(original?.at, clock) {
    some(near) if near == original?.at or shift.admits(near) => near
    else => time_near(shift.hours, clock)
  }

  if at != original?.at {
    if not shift.admits(at) {
      fail Problem {
        message: "{clock_text(at)} is outside the shift, which is {span_text(shift.hours)}.",
      }
    }

    if shift.logbook.find(at) is not none {
      fail Problem { message: "There's already an observation at {clock_text(at)}." }
    }
  }

  Observation.of(at, @amounts.read()).keeping_exclusions(original)
}

pub data TypedShift { airfield: Text, date: time.Date?, from: Text, to: Text }

pub fn TypedShift.of(shift: Shift) -> TypedShift {
  TypedShift {
    airfield: shift.airfield,
    date: shift.date,
    from: clock_text(shift.hours.from),
    to: clock_text(shift.hours.to),
  }
}

// Reads an empty shift, whose airfield, date and hours may be meant for `original`.
pub fn TypedShift.read(self, original: Shift?) -> Shift {
  airfield = @airfield.trim().upper_ascii()
  if airfield.size != 4 or not airfield.bytes.all(c => c is 'A'..='Z' | '0'..='9') {
    fail Problem { message: "Give the airfield's four-letter code, such as EGLL." }
  }

  date = @date else fail Problem { message: "Give the date that the shift began on." }
  from = read_clock(@from)
  hours = Span { from, to: next_time(from, read_clock(@to)) }
  details = Shift { airfield, date, hours }
  if original is some(before) and before.with_details(details) is none {
    fail Problem {
      message: "Those hours would leave out what's been entered. Start a new shift for them.",
    }
  }

  details
}
