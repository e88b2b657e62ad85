// Reads one terminal aerodrome forecast.
import time
import ../rules/clock { Span, Time, minutes_a_day }
import ../rules/forecast { Change, Forecast, Kind, Period }
import ../rules/series { Bulletin }
import ../rules/shift { Shift }
import ../rules/weather { Element, PerElement }
import ./conditions { read_conditions }
import ./groups { is_period, is_stamp, read_correction, read_day_and_clock, read_time, shape }
import ./headings { stamp_in }
import ./outline { Outline, is_chance }
import ./unreadable { Unreadable }

// `correction` is 0 for a TAF as it was first issued.
pub data Taf {
  airfield: Text?,
  correction: Int,
  bulletin: Bulletin,
  chances: List<Text>,
  unread: List<Text>,
}

// Whether a change is under way in some minute of a period, or a sudden one comes in one.
spec fn falls_in(change: Change, period: Span) -> Bool {
  if change.kind == :sudden {
    period.from <= change.span.from < period.to
  } else {
    max(change.span.from, period.from) < min(change.span.to, period.to)
  }
}

// Whether a TAF's period and issue time leave it a minute of these hours, and its changes are
// sound.
pub spec fn is_fit_for(bulletin: Bulletin, hours: Span) -> Bool {
  bulletin.period() is some(period)
    and max(max(hours.from, period.from), bulletin.issued else period.from)
      < min(hours.to, period.to)
    and if bulletin.content is :forecast(forecast) {
      forecast.is_coherent() and forecast.changes.all(it => falls_in(it, period))
    }
}

// Reads a TAF or a cancellation, and makes sure that it's for this shift's airfield. It's none if
// its period and issue time leave it no minute of the shift.
pub fn read_taf(words: [Text], shift: Shift) -> Taf? {
  claim if succeeds and result is some(taf) {
    is_fit_for(taf.bulletin, shift.hours)
      and (taf.airfield is none or taf.airfield == shift.airfield)
  }

  // It has the period that's written in its heading.
  claim if succeeds and result is some(taf) {
    taf.bulletin.period() == read_period(Outline.of(words).period, shift.date)
  }

  outline = Outline.of(words)
  airfield = outline.airfield()
  if airfield is some(other) and other != shift.airfield {
    fail Unreadable { reason: "This TAF is for {other}, and not {shift.airfield}." }
  }

  stamp = stamp_in(outline.heading)
  is_well_written =
    stamp.map(it => is_stamp(it) and read_day_and_clock(it[..6]) is not none) else true
  if is_well_written and is_far_from(outline.period, shift) { return none }
  issued: Time? = if stamp is some(word) { read_issue(word, shift.date) } else { none }
  period = read_period(outline.period, shift.date)
  during = try period.within(shift.hours)
  if issued is some(moment) and moment >= during.to { return none }

  correction = outline.heading.filter_map(word => read_correction(word)).max() else 0
  if outline.opening.first() == "CNL" {
    bulletin = Bulletin { issued, content: :cancellation(period) }
    unread = outline.opening[1..] + outline.changes.flat_map(section => section)
    return Taf { airfield, correction, bulletin, chances: [], unread }
  }

  (forecast, unread) = read_forecast(outline, period, shift.date)
  bulletin = Bulletin { issued, content: :forecast(forecast) }
  Taf { airfield, correction, bulletin, chances: outline.chances(), unread }
}

// Reads a TAF's weather, and also gives the words that weren't understood.
fn read_forecast(outline: Outline, period: Period, date: time.Date) -> (Forecast, List<Text>) {
  claim if succeeds { result.0.period == period }

  // No change is there twice, and no two lasting changes to one element overlap.
  claim if succeeds { result.0.is_coherent() }

  // No change is dated outside the TAF's period.
  claim if succeeds { result.0.changes.all(it => falls_in(it, period)) }

  opening = read_conditions(outline.opening)
  PerElement {
    wind: some(wind),
    visibility: some(visibility),
    cloud: some(cloud),
  } = opening.amounts else fail Unreadable {
    reason: "A TAF has to open with a wind, a visibility and cloud, such as 24010KT 9999 BKN020.",
  }

  var forecast = Forecast { opening: PerElement { wind, visibility, cloud }, period }
  var unread = opening.unread
  for section in outline.changes {
    if is_chance(section) { continue }
    (change, ignored) = read_change(section, period, outline.period, date)
    add_change(edit forecast, change, heading_of(section))
    unread.extend(ignored)
  }

  (forecast, unread)
}

fn kind_of(section: [Text]) -> Kind {
  match section[0] {
    "BECMG" => :gradual
    "TEMPO" => :temporary
    else => :sudden
  }
}

// The words that say when a change comes, such as FM071230 or BECMG 0706/0709.
fn heading_of(section: [Text]) -> [Text] {
  section[..min(section.size, if kind_of(section) == :sudden { 1 } else { 2 })]
}

// Reads a change in a TAF that has this period, and also gives the words that weren't understood.
fn read_change(
  section: [Text],
  period: Period,
  period_code: Str,
  date: time.Date,
) -> (Change, List<Text>) {
  claim if succeeds { falls_in(result.0, period) }

  (kind, heading) = (kind_of(section), heading_of(section))
  when = heading[heading.size - 1]
  outside = Unreadable {
    reason: "{heading.join(" ")} is outside this TAF's period, {period_code}.",
  }

  // A day that's far from the shift can't be read at all, and is misdated just as a near one is.
  span = read_span(kind, when, date) catch e {
    fail if is_on_other_days(when, period, date) { outside } else { e }
  }

  if not (period.has(span.from) or period.overlaps(span)) { fail outside }
  conditions = read_conditions(section[heading.size..])
  (Change { kind, span, amounts: conditions.amounts }, conditions.unread)
}

fn add_change(edit forecast: Forecast, change: Change, heading: [Text]) {
  claim if (old forecast).is_coherent() { forecast.is_coherent() }
  claim forecast.period == (old forecast).period
  claim forecast.changes.all(it => (old forecast).changes.has(it) or it == change)

  if forecast.changes.any(other => other.clashes_with(change)) {
    fail Unreadable {
      reason: "{heading.join(" ")} overlaps another lasting change to the same element.",
    }
  }

  // A change of nothing that's scored is dropped, and so is one that's written twice.
  is_scored = Element.all.any(element => change.gives(element))
  if is_scored and not forecast.changes.has(change) { forecast.changes.push(change) }
}

// Whether this is a change's period or time, and names none of the days of the TAF's period.
fn is_on_other_days(word: Str, period: Span, date: time.Date) -> Bool {
  days: List<Str> = match shape(word) {
    "9999/9999" => [word[..2], word[5..7]]
    "FM999999" => [word[2..4]]
    else => return false
  }

  midnights = days.filter_map(day => read_time("{day}00", date))
  midnights.all(it => it + minutes_a_day <= period.from or it >= period.to)
}

fn read_span(kind: Kind, word: Str, date: time.Date) -> Span {
  if kind == :sudden { read_instant(word, date) } else { read_period(word, date) }
}

pub fn read_period(word: Str, date: time.Date) -> Period {
  if not is_period(word) {
    fail Unreadable { reason: "BECMG and TEMPO need a period, such as 0706/0709." }
  }

  if read_time(word[..4], date) is some(from)
      and read_time(word[5..], date) is some(to)
      and from < to {
    return Span { from, to }
  }

  fail Unreadable {
    reason: "{word} isn't a period near this shift, which is on day {date.day.zero_pad(2)}.",
  }
}

fn read_instant(word: Str, date: time.Date) -> Span {
  if shape(word) == "FM999999" and read_time(word[2..], date) is some(at) {
    return Span { from: at, to: at }
  }

  fail Unreadable {
    reason: "{word} isn't a time near this shift, such as FM{date.day.zero_pad(2)}1230.",
  }
}

// Whether this is a period that's too far from the shift to be read, as last week's is.
fn is_far_from(code: Str, shift: Shift) -> Bool {
  (first, last) = (code[..4], code[5..])
  if read_day_and_clock(first) is none or read_day_and_clock(last) is none { return false }
  match (read_time(first, shift.date), read_time(last, shift.date)) {
    (none, none) => true
    (some(from), none) => from >= shift.hours.to
    (none, some(to)) => to <= shift.hours.from
    (some(_), some(_)) => false
  }
}

fn read_issue(word: Str, date: time.Date) -> Time {
  if is_stamp(word) and read_time(word[..6], date) is some(at) { return at }
  fail Unreadable {
    reason: "{word} isn't an issue time near this shift, such as {date.day.zero_pad(2)}0500Z.",
  }
}
