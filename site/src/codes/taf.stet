// Reads a terminal aerodrome forecast.
import time
import ../rules/clock { Span, Time, minutes_a_day }
import ../rules/forecast { Change, Forecast, Kind, Period }
import ../rules/series { Bulletin }
import ../rules/shift { Shift }
import ../rules/weather { Element, PerElement }
import ./conditions { read_conditions }
import ./groups { is_period, is_stamp, read_correction, read_day_and_clock, read_time, shape }
import ./unreadable { Unreadable }
import ./words { pieces }
import ./headings { airfield_in, code_in }

pub const no_period = "A TAF needs the period that it's valid for, such as 0706/0806."

pub data Taf {
  airfield: Text,
  validity: Period,
  validity_code: Text,  // The period as it was written, such as 0706/0806.
  forecast: Forecast,
  left_out: List<Text>,  // The PROB groups, since a chance can't be right or wrong in one shift.
  unread: List<Text>,
}

// Whether a change is under way in some minute of a period, or a sudden one comes in one.
spec fn falls_in(change: Change, period: Span) -> Bool {
  if change.kind == :sudden {
    period.from <= change.span.from < period.to
  } else {
    max(change.span.from, period.from) < min(change.span.to, period.to)
  }
}

// Reads the weather in the words of one TAF.
pub fn read_taf(words: [Text], date: time.Date) -> Taf {
  // No change is there twice, and no two lasting changes to one element overlap.
  claim if succeeds { result.forecast.is_coherent() }

  // It has the period that's written in its heading.
  spec opening = split_sections(words)[0]
  claim if succeeds {
    result.forecast.period == result.validity
      and result.validity == read_period(opening[find_period(opening)], date)
  }

  // No change is dated outside the TAF's period.
  claim if succeeds {
    result.forecast.changes.all(it => falls_in(it, result.validity))
  }

  sections = split_sections(words)
  var taf = read_opening(sections[0], date)
  for section in sections[1..] {
    if section[0].starts_with("PROB") {
      taf.left_out.push(section.join(" "))
    } else {
      add_change(edit taf, section, date)
    }
  }

  taf
}

// Splits the words before each change, and drops any remarks. The first section is the opening.
fn split_sections(words: [Text]) -> List<List<Text>> {
  var sections = List<List<Text>>(), section = List<Text>()
  for word in words {
    if word == "RMK" { break }
    is_chance = word == "TEMPO" and section.size == 1 and section[0].starts_with("PROB")
    opens = word is "BECMG" | "TEMPO" or word.starts_with("PROB") or word.starts_with("FM")

    // An airfield's code may begin as a change does, but it comes before the TAF's period.
    is_airfield =
      code_in(word) is not none and sections.is_empty() and not section.any(it => is_period(it))
    if opens and not is_chance and not is_airfield { sections.push(replace(edit section, [])) }
    section.push(word)
  }

  sections.push(section)
  sections
}

fn find_period(opening: [Text]) -> Size {
  opening.find_where(word => is_period(word)) else fail Unreadable { reason: no_period }
}

fn read_opening(words: [Text], date: time.Date) -> Taf {
  at = find_period(words)
  conditions = read_conditions(words[at + 1..])
  PerElement {
    wind: some(wind),
    visibility: some(visibility),
    cloud: some(cloud),
  } = conditions.amounts else fail Unreadable {
    reason: "A TAF has to open with a wind, a visibility and cloud, such as 24010KT 9999 BKN020.",
  }

  validity = read_period(words[at], date)
  forecast = Forecast { opening: PerElement { wind, visibility, cloud }, period: validity }
  Taf {
    airfield: airfield_in(words[..at]) else "",
    validity,
    validity_code: words[at],
    forecast,
    left_out: [],
    unread: conditions.unread,
  }
}

fn add_change(edit taf: Taf, section: [Text], date: time.Date) {
  claim if (old taf).forecast.is_coherent() { taf.forecast.is_coherent() }
  claim taf.validity == (old taf).validity and taf.forecast.period == (old taf).forecast.period
  claim taf.forecast.changes.all(
    it => (old taf).forecast.changes.has(it) or falls_in(it, taf.validity)
  )

  kind: Kind = match section[0] {
    "BECMG" => :gradual
    "TEMPO" => :temporary
    else => :sudden
  }

  heading = section[..min(section.size, if kind == :sudden { 1 } else { 2 })]
  when = heading[heading.size - 1]
  outside = Unreadable {
    reason: "{heading.join(" ")} is outside this TAF's period, {taf.validity_code}.",
  }

  // A day that's far from the shift can't be read at all, and is misdated just as a near one is.
  span = read_span(kind, when, date) catch e {
    fail if is_on_other_days(when, taf.validity, date) { outside } else { e }
  }

  if not (taf.validity.has(span.from) or taf.validity.overlaps(span)) { fail outside }

  conditions = read_conditions(section[heading.size..])
  change = Change { kind, span, amounts: conditions.amounts }
  if taf.forecast.changes.any(other => other.clashes_with(change)) {
    fail Unreadable {
      reason: "{heading.join(" ")} overlaps another lasting change to the same element.",
    }
  }

  // A change of nothing that's scored is dropped, and so is one that's written twice.
  is_scored = Element.all.any(element => change.gives(element))
  if is_scored and not taf.forecast.changes.has(change) { taf.forecast.changes.push(change) }
  taf.unread.append(conditions.unread)
}

// Whether this is a change's period or time, and names none of the days of the TAF's period.
fn is_on_other_days(word: Str, validity: Span, date: time.Date) -> Bool {
  days: List<Str> = match shape(word) {
    "9999/9999" => [word[..2], word[5..7]]
    "FM999999" => [word[2..4]]
    else => return false
  }

  midnights = days.filter_map(day => read_time("{day}00", date))
  midnights.all(it => it + minutes_a_day <= validity.from or it >= validity.to)
}

fn read_span(kind: Kind, word: Str, date: time.Date) -> Span {
  if kind == :sudden { read_instant(word, date) } else { read_period(word, date) }
}

fn read_period(word: Str, date: time.Date) -> Period {
  if not is_period(word) {
    fail Unreadable { reason: "BECMG and TEMPO need a period, such as 0706/0709." }
  }

  if read_time(word[..4], date) is some(from)
      and read_time(word[5..], date) is some(to)
      and from < to {
    return Span { from, to }
  }

  fail Unreadable {
    reason: "{word} isn't a period near this shift, which is on day {date.day.zero_pad(2)}.",
  }
}

fn read_instant(word: Str, date: time.Date) -> Span {
  if shape(word) == "FM999999" and read_time(word[2..], date) is some(at) {
    return Span { from: at, to: at }
  }

  fail Unreadable {
    reason: "{word} isn't a time near this shift, such as FM{date.day.zero_pad(2)}1230.",
  }
}

// The word that's meant as the issue time, however it's miswritten. A bulletin's header may have a
// time of its own, but that comes before "TAF" and the airfield.
fn stamp_in(heading: [Text]) -> Text? {
  start = heading.find_last_where(word => word == "TAF")
    else heading.find_last_where(word => word.size == 4 or code_in(word) is not none)
    else 0
  heading[start..].last_where(word => {
    is_airfield = code_in(word) is some(code) and pieces(word).last() == code
    word.size != 4 and not is_airfield and (word.ends_with("Z") or shape(word).contains("9"))
  })
}

// Whether this is a period that's too far from the shift to be read, as last week's is.
fn is_far_from(code: Str, shift: Shift) -> Bool {
  (first, last) = (code[..4], code[5..])
  if read_day_and_clock(first) is none or read_day_and_clock(last) is none { return false }
  match (read_time(first, shift.date), read_time(last, shift.date)) {
    (none, none) => true
    (some(from), none) => from >= shift.hours.to
    (none, some(to)) => to <= shift.hours.from
    (some(_), some(_)) => false
  }
}

// `correction` is 0 for a TAF as it was first issued.
pub data Received {
  airfield: Text,
  correction: Int,
  bulletin: Bulletin,
  left_out: List<Text>,
  unread: List<Text>,
}

// Whether a TAF's period and issue time leave it a minute of these hours, and its changes are
// sound.
pub spec fn is_fit_for(bulletin: Bulletin, hours: Span) -> Bool {
  bulletin.period() is some(period)
    and max(max(hours.from, period.from), bulletin.issued else period.from)
      < min(hours.to, period.to)
    and if bulletin.content is :forecast(forecast) {
      forecast.is_coherent() and forecast.changes.all(it => falls_in(it, period))
    }
}

// Reads a TAF or a cancellation, and makes sure that it's for this shift's airfield. It's none if
// its period and issue time leave it no minute of the shift.
pub fn read_taf_for(words: [Text], shift: Shift) -> Received? {
  claim if succeeds and result is some(found) {
    is_fit_for(found.bulletin, shift.hours)
      and (found.airfield.is_empty() or found.airfield == shift.airfield)
  }

  opening = split_sections(words)[0]
  at = find_period(opening)
  (heading, code) = (opening[..at], opening[at])
  airfield = airfield_in(heading) else ""
  if not airfield.is_empty() and airfield != shift.airfield {
    fail Unreadable { reason: "This TAF is for {airfield}, and not {shift.airfield}." }
  }

  stamp = stamp_in(heading)
  is_well_written =
    stamp.map(it => is_stamp(it) and read_day_and_clock(it[..6]) is not none) else true
  if is_well_written and is_far_from(code, shift) { return none }
  issued: Time? = if stamp is some(word) { read_issue(word, shift.date) } else { none }
  period = read_period(code, shift.date)
  during = try period.within(shift.hours)
  if issued is some(moment) and moment >= during.to { return none }

  correction = heading.filter_map(word => read_correction(word)).max() else 0
  if opening.get(at + 1) == "CNL" {
    bulletin = Bulletin { issued, content: :cancellation(period) }
    unread = words[at + 2..words.find_where(word => word == "RMK") else words.size].list()
    return Received { airfield, correction, bulletin, left_out: [], unread }
  }

  taf = read_taf(words, shift.date)
  bulletin = Bulletin { issued, content: :forecast(taf.forecast) }
  Received { airfield, correction, bulletin, left_out: taf.left_out, unread: taf.unread }
}

fn read_issue(word: Str, date: time.Date) -> Time {
  if is_stamp(word) and read_time(word[..6], date) is some(at) { return at }
  fail Unreadable {
    reason: "{word} isn't an issue time near this shift, such as {date.day.zero_pad(2)}0500Z.",
  }
}
