// Reads aerodrome weather reports, which may wrap over several lines.
import ../rules/clock { Time }
import ../rules/observations { Observation }
import ../rules/shift { Shift }
import ../rules/weather { Element }
import ./conditions { read_conditions }
import ./groups { is_period, is_stamp, read_correction, read_time }
import ./headings { airfield_in, code_in }
import ./metar_messages { Message, has_report, split_messages }
import ./unreadable { Unreadable }

pub data Skipped { line_number: Int, reason: Text }

pub data MetarPaste {
  observations: List<Observation> = [],
  skipped: List<Skipped> = [],
  unread: List<Text> = [],
}

// `correction` is 0 for a report as it was first issued.
data Metar { line_number: Int, correction: Int, observation: Observation, unread: List<Text> }

// Reports may be listed in any order, so of those for one time the latest correction stands, and of
// equals the last.
pub fn read_metars(text: Str, shift: Shift) -> MetarPaste {
  var paste = MetarPaste {}, reports = List<Metar>()
  for message in split_messages(text, shift.airfield) {
    reports.push(read_metar(message, shift) catch e {
      paste.skipped.push(Skipped { line_number: message.line_number, reason: e.reason })
      continue
    })
  }

  var standing = Map<Time, Int>()
  for report in reports.sorted_by(it => it.correction) {
    standing[report.observation.at] = report.line_number
  }

  for report in reports {
    best = standing[report.observation.at]
    if best == report.line_number {
      paste.observations.push(report.observation)
      paste.unread.extend(report.unread)
    } else {
      reason = "Line {best} is used for that time."
      paste.skipped.push(Skipped { line_number: report.line_number, reason })
    }
  }

  paste.skipped.sort_by(it => it.line_number)
  paste
}

fn read_metar(message: Message, shift: Shift) -> Metar {
  words = message.words
  stamp = words.find_where(word => is_stamp(word))
    else fail Unreadable { reason: "It has no time, such as {shift.date.day.zero_pad(2)}0650Z." }
  if airfield_in(words[..stamp]) is some(airfield) and airfield != shift.airfield {
    fail Unreadable { reason: "It's from {airfield}, and not {shift.airfield}." }
  }

  rest = words[stamp + 1..]
  if rest.first() is some(first) and is_period(first) {
    fail Unreadable { reason: "It's a forecast, and not a report." }
  }

  if has_report(rest, shift.airfield) {
    fail Unreadable { reason: "It has two reports. Put each on its own line." }
  }

  outside = Unreadable { reason: "{words[stamp]} is outside the shift." }
  at = read_time(words[stamp][..6], shift.date) else fail outside
  if not shift.admits(at) { fail outside }

  // What follows the report is a remark or a forecast, and wasn't observed.
  end = rest.find_where(word => word is "RMK" | "NOSIG" | "TEMPO" | "BECMG") else rest.size
  start = rest[..end].find_where(word => word != "AUTO" and read_correction(word) is none) else end
  conditions = read_conditions(rest[start..end])
  observation = Observation.of(at, conditions.amounts)
  if not Element.all.any(element => observation.reads(element)) {
    cause = if conditions.unread is [first, _, ..] { " before {first}" } else { "" }
    fail Unreadable { reason: "It has no wind, visibility or cloud{cause}." }
  }

  correction = words[..stamp + 1 + end].filter_map(word => read_correction(word)).max() else 0

  // A report whose time is miswritten continues this one, and mustn't be lost among its remarks.
  after = rest[end..]
  stray = after.find_where(word => word is "METAR" | "SPECI" or code_in(word) == shift.airfield)
    else after.size
  Metar {
    line_number: message.line_number,
    correction,
    observation,
    unread: conditions.unread + after[stray..],
  }
}
