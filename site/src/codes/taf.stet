// Reads a terminal aerodrome forecast.
import time
import ../rules/clock { Span, minutes_a_day }
import ../rules/forecast { Change, Forecast, Kind, Period }
import ../rules/shift { Shift }
import ../rules/weather { Element, PerElement }
import ./groups { Unreadable, is_period, is_stamp, read_conditions, read_time, shape, words_of }

pub data Taf {
  airfield: Text,
  validity: Period,
  validity_code: Text,  // The period as it was written, such as 0706/0806.
  forecast: Forecast,
  left_out: List<Text>,  // The PROB groups, since a chance can't be right or wrong in one shift.
  unread: List<Text>,
}

// Whether a change is under way in some minute of a period, or a sudden one comes in one.
spec fn falls_in(change: Change, period: Span) -> Bool {
  if change.kind == :sudden {
    period.from <= change.span.from < period.to
  } else {
    max(change.span.from, period.from) < min(change.span.to, period.to)
  }
}

pub fn read_taf(text: Str, date: time.Date) -> Taf {
  // No change is there twice, and no two lasting changes to one element overlap.
  claim if succeeds { result.forecast.is_coherent() }

  // No change is dated outside the TAF's period.
  claim if succeeds {
    result.forecast.changes.all(it => falls_in(it, result.validity))
  }

  (own, others) = cut_at_end(text)
  sections = split_sections(own)
  var taf = read_opening(sections[0], date)
  for section in sections[1..] {
    if section[0].starts_with("PROB") {
      taf.left_out.push(section.join(" "))
    } else {
      add_change(edit taf, section, date)
    }
  }

  taf.unread.extend(others)
  taf
}

// The words up to the end of the first TAF, and those after it. It ends at an equals sign, or at
// the heading of another message. A time in its remarks is no heading.
fn cut_at_end(text: Str) -> (List<Text>, List<Text>) {
  var own = List<Text>(), others = List<Text>()
  var has_begun = false, is_remark = false, has_ended = false
  for part in text.split('=') {
    for word in words_of(part) {
      if has_begun and (word == "TAF" or (is_stamp(word) and not is_remark)) { has_ended = true }
      if has_ended { others.push(word) } else { own.push(word) }
      if is_period(word) { has_begun = true }
      if word == "RMK" { is_remark = true }
    }

    has_ended = has_begun
  }

  (own, others)
}

// Splits the words before each change, and drops any remarks. The first section is the opening.
fn split_sections(words: [Text]) -> List<List<Text>> {
  var sections = List<List<Text>>(), section = List<Text>()
  for word in words {
    if word == "RMK" { break }
    is_chance = word == "TEMPO" and section.size == 1 and section[0].starts_with("PROB")
    opens = word is "BECMG" | "TEMPO" or word.starts_with("PROB") or word.starts_with("FM")

    // An airfield's code may begin as a change does, but it comes before the TAF's period.
    is_airfield = word.size == 4 and sections.is_empty() and not section.any(it => is_period(it))
    if opens and not is_chance and not is_airfield { sections.push(replace(edit section, [])) }
    section.push(word)
  }

  sections.push(section)
  sections
}

fn read_opening(words: [Text], date: time.Date) -> Taf {
  at = words.find_where(word => is_period(word)) else fail Unreadable {
    reason: "A TAF needs the period that it's valid for, such as 0706/0806.",
  }

  airfield = words[..at].last_where(word => word.size == 4) else ""
  conditions = read_conditions(words[at + 1..])
  PerElement {
    wind: some(wind),
    visibility: some(visibility),
    cloud: some(cloud),
  } = conditions.amounts else fail Unreadable {
    reason: "A TAF has to open with a wind, a visibility and cloud, such as 24010KT 9999 BKN020.",
  }

  validity = read_period(words[at], date)
  forecast = Forecast { opening: PerElement { wind, visibility, cloud }, period: validity }
  Taf {
    airfield,
    validity,
    validity_code: words[at],
    forecast,
    left_out: [],
    unread: conditions.unread,
  }
}

fn add_change(edit taf: Taf, section: [Text], date: time.Date) {
  claim if (old taf).forecast.is_coherent() { taf.forecast.is_coherent() }
  claim taf.validity == (old taf).validity
  claim taf.forecast.changes.all(
    it => (old taf).forecast.changes.has(it) or falls_in(it, taf.validity)
  )

  kind: Kind = match section[0] {
    "BECMG" => :gradual
    "TEMPO" => :temporary
    else => :sudden
  }

  heading = section[..min(section.size, if kind == :sudden { 1 } else { 2 })]
  when = heading[heading.size - 1]
  outside = Unreadable {
    reason: "{heading.join(" ")} is outside this TAF's period, {taf.validity_code}.",
  }

  // A day that's far from the shift can't be read at all, and is misdated just as a near one is.
  span = read_span(kind, when, date) catch e {
    fail if is_on_other_days(when, taf.validity, date) { outside } else { e }
  }

  if not (taf.validity.has(span.from) or taf.validity.overlaps(span)) { fail outside }

  conditions = read_conditions(section[heading.size..])
  change = Change { kind, span, amounts: conditions.amounts }
  if taf.forecast.changes.any(other => other.clashes_with(change)) {
    fail Unreadable {
      reason: "{heading.join(" ")} overlaps another lasting change to the same element.",
    }
  }

  // A change of nothing that's scored is dropped, and so is one that's written twice.
  is_scored = Element.all.any(element => change.gives(element))
  if is_scored and not taf.forecast.changes.has(change) { taf.forecast.changes.push(change) }
  taf.unread.append(conditions.unread)
}

// Whether this is a change's period or time, and names none of the days of the TAF's period.
fn is_on_other_days(word: Str, validity: Span, date: time.Date) -> Bool {
  days: List<Str> = match shape(word) {
    "9999/9999" => [word[..2], word[5..7]]
    "FM999999" => [word[2..4]]
    else => return false
  }

  midnights = days.filter_map(day => read_time("{day}00", date))
  midnights.all(it => it + minutes_a_day <= validity.from or it >= validity.to)
}

fn read_span(kind: Kind, word: Str, date: time.Date) -> Span {
  if kind == :sudden { read_instant(word, date) } else { read_period(word, date) }
}

fn read_period(word: Str, date: time.Date) -> Period {
  if not is_period(word) {
    fail Unreadable { reason: "BECMG and TEMPO need a period, such as 0706/0709." }
  }

  if read_time(word[..4], date) is some(from)
      and read_time(word[5..], date) is some(to)
      and from < to {
    return Span { from, to }
  }

  fail Unreadable {
    reason: "{word} isn't a period near this shift, which is on day {date.day.zero_pad(2)}.",
  }
}

fn read_instant(word: Str, date: time.Date) -> Span {
  if shape(word) == "FM999999" and read_time(word[2..], date) is some(at) {
    return Span { from: at, to: at }
  }

  fail Unreadable {
    reason: "{word} isn't a time near this shift, such as FM{date.day.zero_pad(2)}1230.",
  }
}

// Reads a TAF, and makes sure that it's a forecast for this shift's airfield and all of its hours.
pub fn read_taf_for(text: Str, shift: Shift) -> Taf {
  claim if succeeds {
    result.forecast.is_coherent()
      and (result.airfield.is_empty() or result.airfield == shift.airfield)
      and result.forecast.changes.all(it => falls_in(it, result.validity))
      and result.forecast.period == result.validity
      and result.validity.from <= shift.hours.from
      and shift.hours.to <= result.validity.to
  }

  taf = read_taf(text, shift.date)
  if not taf.airfield.is_empty() and taf.airfield != shift.airfield {
    fail Unreadable { reason: "This TAF is for {taf.airfield}, and not {shift.airfield}." }
  }

  if taf.validity.within(shift.hours) != shift.hours {
    fail Unreadable {
      reason: "This TAF isn't valid for the whole shift. To review part of one, edit the shift's hours first.",
    }
  }

  taf
}
