const night = Shift {
  airfield: "XMPL",
  date: time.Date { year: 2027, month: 1, day: 7 },
  hours: Span { from: 1080, to: 1800 },
}

fn typed(wind: Str, visibility: Str = "", cloud: Str = "") -> TypedAmounts {
  TypedAmounts { texts: PerElement { wind, visibility, cloud }, has_no_ceiling: false }
}

fn span_of(from: Str, to: Str, shift: Shift = night) -> Span {
  TypedChange { kind: :temporary, from, to, amounts: typed("30") }.read(shift.hours, [], none).span
}

test "a time can be written with or without its colon" {
  expect ["0620", " 6:20", "06:20", "24:00"].map(text => read_clock(text)) == [380, 380, 380, 0]
  expect read_clock(each("", "620", "06:60", "24:01", "-620", "6.20")) fails Problem { .. }
}

test "a period is placed in the shift, even across midnight" {
  expect span_of("22:00", "02:00") == Span { from: 1320, to: 1560 }
  expect span_of("02:00", "09:00") == Span { from: 1560, to: 1980 }
  expect span_of("17:00", "19:00") == Span { from: 1020, to: 1140 }
  expect span_of("06:00", "06:00", shift: Shift { ..night, hours: Span { from: 360, to: 1800 } })
    == Span { from: 360, to: 1800 }
}

test "a period that's backward or after the shift is refused" {
  expect span_of("22:00", each("21:00", "22:00")) fails Problem {
    message: "It has to end after it begins.",
  }

  expect span_of("06:00", "08:00") fails Problem {
    message: "It has to begin before the shift ends, at 06:00.",
  }
}

test "a change may run across the end of a 24-hour shift, if it lasts up to six hours" {
  day = Shift { ..night, hours: Span { from: 360, to: 1800 } }
  expect span_of("05:00", "07:00", shift: day) == Span { from: 1740, to: 1860 }
  expect span_of("05:00", "11:00", shift: day) == Span { from: 1740, to: 2100 }
  (from, to) = each(("05:00", "11:01"), ("14:00", "12:00"))
  expect span_of(from, to, shift: day) fails Problem { message: "It has to end after it begins." }
}

test "a change on another day keeps its times if only its weather is edited" {
  original = Change {
    kind: :gradual,
    span: Span { from: 2600, to: 2700 },
    amounts: typed("30").read(),
  }

  edited =
    TypedChange { ..TypedChange.of(original), amounts: typed("40") }.read(night.hours, [], original)
  expect edited.span == original.span and edited.amounts.wind == 40
}

test "a change on the last day that a time can have isn't edited past it" {
  original = Change {
    kind: :gradual,
    span: Span { from: 5700, to: 5760 },
    amounts: typed("30").read(),
  }

  expect TypedChange { ..TypedChange.of(original), to: "01:00" }.read(
    night.hours,
    [],
    original,
  ) fails Problem { .. }
}

test "amounts are whole numbers within their element's range" {
  expect typed("0", visibility: "1,500").read()
    == PerElement { wind: 0, visibility: 1500, cloud: none }
  expect typed("", visibility: "9999").read().visibility == 10_000
  expect typed(each("", "251", "-1", "1,5", "2.5", "calm")).read() fails Problem { .. }
  expect typed("5", cloud: "100000").read() fails Problem { .. }
}

type TimeOfDay = Int where 0 <= it < minutes_a_day
type Length = Int where 1 <= it <= minutes_a_day

test "any times in any shift that are typed as they're shown read back the same" (
  start: TimeOfDay,
  length: Length,
  first: TimeOfDay,
  second: TimeOfDay,
) {
  shift = Shift { ..night, hours: Span { from: start, to: start + length } }
  expect TypedShift.of(shift).read(none) == shift

  (from, last) = (min(first % length, second % length), max(first % length, second % length))
  span = Span { from: start + from, to: start + last + 1 }
  expect span_of(clock_text(span.from), clock_text(span.to), shift: shift) == span
  observation = TypedObservation { at: clock_text(span.from), amounts: typed("30") }
  expect observation.read(shift, none).at == span.from
}

type Knots = Int where 0 <= it <= 250
type Distance = Int where 0 <= it <= 99_999

test "any amounts that are typed as they're shown read back the same" (
  wind: Knots?,
  visibility: Distance?,
  cloud: Amount?,
) {
  amounts = PerElement<Amount?> {
    wind: wind.map(it => it),
    visibility: visibility.map(it => it),
    cloud,
  }

  if amounts == no_amounts {
    expect TypedAmounts.of(amounts).read() fails Problem { .. }
  } else if visibility == 9999 {
    expect TypedAmounts.of(amounts).read() == PerElement { ..amounts, visibility: 10_000 }
  } else {
    expect TypedAmounts.of(amounts).read() == amounts
  }
}

test "an observation from before a 24-hour shift stays there when its time is corrected" {
  shift = Shift { ..night, hours: Span { from: 360, to: 1800 } }
  original = Observation.of(350, typed("30").read())
  expect TypedObservation { at: "05:45", amounts: typed("30") }.read(shift, original).at == 345
}

type Nudge = Int where -120 <= it <= 120
type Onset = Int where -minutes_a_day <= it <= 2 * minutes_a_day
type Lasting = Int where 1 <= it <= 30 * 60

test "a time that's corrected by an hour or two moves by just that much, on any day" (
  start: TimeOfDay,
  length: Length,
  from: Onset,
  lasts: Lasting,
  first: Nudge,
  second: Nudge,
) {
  shift = Shift { ..night, hours: Span { from: start, to: start + length } }
  amounts = typed("30")
  original = Change {
    kind: :temporary,
    span: Span { from, to: from + lasts },
    amounts: amounts.read(),
  }

  (new_from, new_to) = (from + first, from + lasts + second)
  edited = TypedChange {
    kind: :temporary,
    from: clock_text(new_from),
    to: clock_text(new_to),
    amounts,
  }

  if new_from >= new_to or (from < shift.hours.to and new_from >= shift.hours.to) {
    expect edited.read(shift.hours, [], original) fails Problem { .. }
  } else {
    expect edited.read(shift.hours, [], original).span == Span { from: new_from, to: new_to }
  }

  at = start - 120 + lasts % (length + 121)
  if shift.admits(at + first) {
    moved = TypedObservation { at: clock_text(at + first), amounts }
    expect moved.read(shift, Observation.of(at, amounts.read())).at == at + first
  }
}

type Brief = Int where 1 <= it <= 6 * 60

test "a change of up to six hours that begins in any shift is taken as typed, wherever it ends" (
  start: TimeOfDay,
  length: Length,
  before_end: TimeOfDay,
  lasts: Brief,
) {
  shift = Shift { ..night, hours: Span { from: start, to: start + length } }
  from = shift.hours.to - 1 - before_end % length
  expect span_of(clock_text(from), clock_text(from + lasts), shift: shift)
    == Span { from, to: from + lasts }
}

test "any change can be edited into one of up to six hours that runs across the shift's end" (
  start: TimeOfDay,
  length: Length,
  before_end: TimeOfDay,
  lasts: Brief,
  original_from: Onset,
  original_lasts: Lasting,
) {
  shift = Shift { ..night, hours: Span { from: start, to: start + length } }
  from = shift.hours.to - 1 - before_end % length
  amounts = typed("30")
  original = Change {
    kind: :temporary,
    span: Span { from: original_from, to: original_from + original_lasts },
    amounts: amounts.read(),
  }

  edited = TypedChange {
    kind: :temporary,
    from: clock_text(from),
    to: clock_text(from + lasts),
    amounts,
  }

  // It may stay beside the original, on another day.
  if from + lasts > shift.hours.to {
    expect span_text(edited.read(shift.hours, [], original).span)
      == span_text(Span { from, to: from + lasts })
  }
}
