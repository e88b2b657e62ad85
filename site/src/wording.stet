// Puts times, amounts and findings into words.
import time
import ./codes/groups { clear_visibility }
import ./plot { runs }
import ./rules/clock { Span, minutes_a_day }
import ./rules/findings { Finding }
import ./rules/lapses { Lapse }
import ./rules/review { Review }
import ./rules/series { Bulletin }
import ./rules/shift { Shift }
import ./rules/spells { Spell }
import ./rules/timing { Offset }
import ./rules/weather { Amount, Element, Threshold, no_ceiling }

pub fn clock_text(at: Int) -> Text {
  minute = at.floor_mod(minutes_a_day)
  "{(minute / 60).zero_pad(2)}:{(minute % 60).zero_pad(2)}"
}

pub fn span_text(span: Span) -> Text { "{clock_text(span.from)}–{clock_text(span.to)}" }

pub fn duration_text(minutes: Int) -> Text {
  if minutes < 60 { return "{minutes} min" }
  if minutes % 60 == 0 { "{minutes / 60} h" } else { "{minutes / 60} h {minutes % 60} min" }
}

pub fn day_text(date: time.Date) -> Text { "{date.day} {time.month_names[date.month - 1][..3]}" }

pub fn date_text(date: time.Date) -> Text { "{day_text(date)} {date.year}" }

pub fn shift_text(shift: Shift) -> Text {
  "{shift.airfield}, {date_text(shift.date)}, {span_text(shift.hours)}"
}

fn dated_text(at: Int, shift: Shift) -> Text {
  date = shift.date.plus_days(at.floor_div(minutes_a_day)) else return clock_text(at)
  "{day_text(date)} {clock_text(at)}"
}

// A time, with its day if it's outside the shift.
pub fn moment_text(at: Int, shift: Shift) -> Text {
  if shift.admits(at) { clock_text(at) } else { dated_text(at, shift) }
}

pub fn period_text(span: Span, shift: Shift) -> Text {
  if span.length() == 0 { return "from {moment_text(span.from, shift)}" }
  "{moment_text(span.from, shift)}–{moment_text(span.to, shift)}"
}

fn kind_text(bulletin: Bulletin) -> Str {
  match bulletin.content {
    :forecast(forecast) => if forecast.period is none { "forecast" } else { "TAF" }
    :cancellation(_) => "cancellation"
  }
}

// A name such as "TAF of 05:00". It has the day too if the clock alone could mean another.
pub fn bulletin_text(bulletin: Bulletin, shift: Shift) -> Text {
  at = bulletin.issued else return "{kind_text(bulletin)} with no issue time"
  is_twice = shift.admits(at - minutes_a_day) or shift.admits(at + minutes_a_day)
  "{kind_text(bulletin)} of {if is_twice { dated_text(at, shift) } else { moment_text(at, shift) }}"
}

pub fn replacing_text(replaced: [Bulletin], shift: Shift) -> Text {
  "That replaces {replaced.map(it => "the {bulletin_text(it, shift)}").join(" and ")}."
}

pub fn capitalized(text: Str) -> Text { text[..1].upper_ascii() + text[1..] }

// A bulletin's heading in the list of them.
pub fn issue_text(bulletin: Bulletin, shift: Shift) -> Text {
  at = bulletin.issued else return capitalized(bulletin_text(bulletin, shift))
  "{capitalized(kind_text(bulletin))} issued {dated_text(at, shift)}"
}

fn validity_text(period: Span, shift: Shift) -> Text {
  is_one_day = period.from.floor_div(minutes_a_day) == period.to.floor_div(minutes_a_day)
  end = if is_one_day { clock_text(period.to) } else { dated_text(period.to, shift) }
  "Its period is {dated_text(period.from, shift)}–{end}."
}

fn force_text(bulletin: Bulletin, shift: Shift) -> Text {
  if bulletin.forecast() is none {
    turn =
      shift.series.turn_of(bulletin, shift.hours) else return "It applied to none of the shift."
    return "It left no TAF in force {span_text(turn)}."
  }

  during = shift.series.time_in_force(bulletin, shift.hours)
  "It was in force {during.map(it => span_text(it)) else "in none of the shift"}."
}

// A bulletin's period, and when in the shift it was in force.
pub fn coverage_text(bulletin: Bulletin, shift: Shift) -> Text {
  validity = bulletin.period().map(it => validity_text(it, shift)) else "It covers any hours."
  "{validity} {force_text(bulletin, shift)}"
}

// Why no TAF is in force in a minute, or none if one is.
pub fn absence_text(shift: Shift, at: Int) -> Text? {
  series = shift.series
  if series.is_empty() or series.in_force(at) is not none { return none }
  latest = series.latest(at)
  if latest is some(last) and last.forecast() is none {
    return "after the {bulletin_text(last, shift)}"
  }

  if latest is none
      and series.bulletins.first_where(it => it.period()?.has(at) else false) is some(next) {
    return "before the {bulletin_text(next, shift)} was issued"
  }

  if series.bulletins.size == 1 { return "outside the TAF's period" }
  latest.map(it => "after the {bulletin_text(it, shift)} ran out") else "before any TAF's period"
}

// Which of a shift's hours have no TAF in force and why, or none if they all have one.
pub fn uncovered_text(shift: Shift) -> Text? {
  var by_reason = Map<Text, List<Text>>()
  for run in runs(shift.hours, at => absence_text(shift, at)) {
    if run.value is some(reason) {
      by_reason.get_or_insert(reason, []).push(span_text(run.span))
    }
  }

  if by_reason.size == 0 { return none }
  by_reason
    .map(
      (reason, hours) => "The minutes of {hours.join(" and ")} are {reason}, so they aren't scored."
    )
    .join(" ")
}

pub fn amount_text(element: Element, amount: Amount) -> Text {
  match element {
    :visibility if amount == clear_visibility => "10 km+"
    :cloud if amount == no_ceiling => "No ceiling"
    else => "{amount.with_commas()} {element.unit}"
  }
}

pub fn threshold_text(threshold: Threshold) -> Text {
  comparison = if threshold.element == :wind { "from" } else { "below" }
  "Bad {comparison} {threshold.limit.with_commas()} {threshold.element.unit}"
}

pub fn percent_text(percent: Int?) -> Text { percent.map(it => "{it}%") else "–" }

fn offset_text(offset: Offset, edge: Str) -> Text {
  if offset.late_by == 0 {
    return if offset.unobserved > 0 {
      "can't be timed for the {edge}"
    } else {
      "was right for the {edge}"
    }
  }

  hedge = if offset.unobserved > 0 { "at least " } else { "" }
  direction = if offset.late_by > 0 { "late" } else { "early" }
  "was {hedge}{duration_text(offset.late_by.abs())} {direction} for the {edge}"
}

fn miss_text(wrong: Int) -> Text { "Bad weather went unforecast for {duration_text(wrong)}." }

fn false_alarm_text(wrong: Int) -> Text {
  "It was forecast to be bad, and was good for {duration_text(wrong)}."
}

pub fn lapse_text(lapse: Lapse) -> Text {
  if lapse.verdict() == :miss { miss_text(lapse.wrong) } else { false_alarm_text(lapse.wrong) }
}

pub fn finding_text(finding: Finding, review: Review) -> Text {
  if finding.timing is some(timing) {
    start = if finding.verdict == :after_event {
      "The TAF was issued {duration_text(finding.issued_after)} after the weather began"
    } else {
      "The forecast {offset_text(timing.start, "start")}"
    }

    sentence = "{start}, and {offset_text(timing.end, "end")}."
    wrong = review.wrong_minutes(finding)
    return if wrong == 0 {
      sentence
    } else {
      "{sentence} It was wrong for {duration_text(wrong)} in between."
    }
  }

  wrong = review.wrong_minutes(finding)
  match finding.verdict {
    :miss => miss_text(wrong)
    :false_alarm if wrong == 0 => "It was forecast to be bad at times, and was never seen to be."
    :false_alarm => false_alarm_text(wrong)
    :still_open => "The shift ended before the forecast did."
    :unverified => "There was no valid observation while it was due."
    else => "It has no partner, but the forecast allowed all that was observed."
  }
}

pub fn spell_text(spell: Spell, allowed: Int) -> Text {
  seen = "It was {spell.brings.name} for {spell.used} of the {spell.scored} observed minutes. That's {spell.percent()}%, and {allowed}% is allowed."
  if spell.standing != :in_doubt { return seen }
  if spell.outside == 1 { return "{seen} Another minute of it wasn't reviewed." }
  "{seen} Another {spell.outside} minutes of it weren't reviewed."
}

// The name of a spell's TAF, or none if the shift has no other.
pub fn source_text(spell: Spell, shift: Shift) -> Text? {
  if shift.series.bulletins.size == 1 { return none }
  bulletin_text(try shift.series.find(spell.issued), shift)
}

test "times wrap round midnight, and durations are in hours and minutes" {
  expect span_text(Span { from: -10, to: 1505 }) == "23:50–01:05"
  expect [0, 59, 60, 135].map(duration_text) == ["0 min", "59 min", "1 h", "2 h 15 min"]
}

test "a timing error says when observations were missing" {
  expect offset_text(Offset { late_by: 20, unobserved: 0 }, "end") == "was 20 min late for the end"
  expect offset_text(Offset { late_by: -20, unobserved: 5 }, "end")
    == "was at least 20 min early for the end"
  expect offset_text(Offset { late_by: 0, unobserved: 5 }, "end") == "can't be timed for the end"
}

test "a spell that's in doubt by one minute says so in the singular" {
  span = Span { from: 0, to: 2 }
  spell = Spell { span, brings: :bad, scored: 1, used: 1, outside: 1, standing: :in_doubt }
  expect spell_text(spell, 50).ends_with("is allowed. Another minute of it wasn't reviewed.")
}
