// Times and spans of time. They're all in UTC, as they are throughout aviation.

pub const minutes_a_day = 1440

// Minutes since the midnight that begins a shift's date. A forecast may have been issued before
// that date, and may run on for days after it.
pub type Time = Int where -2 * minutes_a_day <= it <= 4 * minutes_a_day

// The minutes from `from` up to, but not including, `to`.
pub data Span { from: Time, to: Time } where from <= to

pub fn Span.length(self) -> Int { @to - @from }

pub fn Span.has(self, at: Int) -> Bool { @from <= at < @to }

pub fn Span.overlaps(self, other: Span) -> Bool { @from < other.to and other.from < @to }

// The minutes that lie between two spans, which is 0 if they touch or overlap.
pub fn Span.gap(self, other: Span) -> Int { max(0, max(other.from - @to, @from - other.to)) }

// The part of this span that's in another, or none if they share no minute.
pub fn Span.within(self, other: Span) -> Span? {
  (from, to) = (max(@from, other.from), min(@to, other.to))
  if from < to { Span { from, to } } else { none }
}

// The same span so many minutes later, or none if that's out of range.
pub fn Span.moved(self, minutes: Int) -> Span? {
  Span { from: try Time.of(@from + minutes), to: try Time.of(@to + minutes) }
}

// Most claims are written with these methods, so this says what they mean by the minutes alone.
pub proof fn spans_go_by_their_minutes(one: Span, other: Span) {
  require one.from < one.to and other.from < other.to
  claim every at: Int { one.has(at) == (at >= one.from and at <= one.to - 1) }
  claim one.has(one.from + one.length() - 1) and not one.has(one.from + one.length())
  claim one.overlaps(other) == any at in one.from..one.to { other.has(at) }
  claim one.gap(other) == other.gap(one)
  claim if one.overlaps(other) { one.gap(other) == 0 }
  claim if one.to <= other.from { one.to + one.gap(other) == other.from }
}

test "a span has its first minute and not its last" {
  span = Span { from: 60, to: 120 }
  expect span.has(60) and span.has(119) and not span.has(59) and not span.has(120)
}

test "spans that only touch don't overlap" {
  (first, second) = (Span { from: 0, to: 60 }, Span { from: 60, to: 90 })
  expect not first.overlaps(second) and first.gap(second) == 0
  expect first.overlaps(Span { from: 59, to: 90 })
  expect Span { from: 75, to: 90 }.gap(first) == 15
}
