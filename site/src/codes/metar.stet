// Reads aerodrome weather reports, which may wrap over several lines.
import unicode
import ../rules/clock { Time }
import ../rules/observations { Observation }
import ../rules/shift { Shift }
import ../rules/weather { Element }
import ./conditions { read_conditions }
import ./groups { is_period, is_stamp, read_correction, read_time, states_conditions }
import ./unreadable { Unreadable }
import ./words { words_of }
import ./headings { airfield_in, code_in, find_heading }

pub data Skipped { line_number: Int, reason: Text }

pub data Reports {
  observations: List<Observation> = [],
  skipped: List<Skipped> = [],
  unread: List<Text> = [],
}

// `correction` is 0 for a report as it was first issued.
data Line { number: Int, correction: Int, observation: Observation, unread: List<Text> }

// Reports may be listed in any order, so of those for one time the latest correction stands, and of
// equals the last.
pub fn read_metars(text: Str, shift: Shift) -> Reports {
  var reports = Reports {}, lines = List<Line>()
  for passage in join_remarks(join_wrapped(text), shift.airfield) {
    lines.push(read_line(passage.number, passage.words, shift) catch e {
      reports.skipped.push(Skipped { line_number: passage.number, reason: e.reason })
      continue
    })
  }

  var standing = Map<Time, Int>()
  for line in lines.sorted_by(it => it.correction) { standing[line.observation.at] = line.number }
  for line in lines {
    best = standing[line.observation.at]
    if best == line.number {
      reports.observations.push(line.observation)
      reports.unread.extend(line.unread)
    } else {
      reason = "Line {best} is used for that time."
      reports.skipped.push(Skipped { line_number: line.number, reason })
    }
  }

  reports.skipped.sort_by(it => it.line_number)
  reports
}

// The words of a line, and of those that continue it. It adjoins the line above, unless that's
// blank or ends with an equals sign.
data Passage { number: Int, words: List<Text>, is_adjoining: Bool }

// A line with no time continues the one that it adjoins.
fn join_wrapped(text: Str) -> List<Passage> {
  var passages = List<Passage>(), is_adjoining = false, size_above = 0
  for index, line in text.lines() {
    var written = unicode.trim(line)
    if is_adjoining
        and written.cut('=') is (ending, some(next))
        and is_end_of_report(ending)
        and words_of(next).any(word => is_stamp(word)) {
      passages[passages.size - 1].words.extend(words_of(ending))
      (written, is_adjoining) = (next, false)
    }

    words = words_of(written)
    if is_adjoining and not words.any(word => is_stamp(word)) {
      passages[passages.size - 1].words.extend(words)
    } else if is_adjoining and is_stamp(words[0]) {
      edit above = passages[passages.size - 1]
      heading = take_heading(edit above.words, size_above)
      if above.words.is_empty() {
        above.words = heading + words
      } else {
        passages.push(Passage { number: index + 1, words: heading + words, is_adjoining })
      }
    } else if not written.is_empty() {
      passages.push(Passage { number: index + 1, words, is_adjoining })
    }

    is_adjoining = not written.is_empty() and not written.ends_with("=")
    size_above = words.size
  }

  passages
}

// The next report may begin on the same line, after an equals sign.
fn is_end_of_report(text: Str) -> Bool {
  words = words_of(text)
  words.any(word => states_conditions(word)) and not words.any(word => is_stamp(word))
}

// Takes away any heading that ends the line above a time. A remark may end with any word, so there
// it has to be the whole line, or be more than a code alone.
fn take_heading(edit words: List<Text>, line_size: Size) -> List<Text> {
  start = find_heading(words, 0) else return []
  if words.has("RMK") and words.size - start == 1 and line_size > 1 { return [] }
  heading = words[start..].list()
  words.truncate(start)
  heading
}

// Remarks may wrap before a time that's no report's, as in LAST OBS NEXT 081200Z.
fn join_remarks(passages: [Passage], airfield: Str) -> List<Passage> {
  var joined = List<Passage>()
  for passage in passages {
    if passage.is_adjoining and is_remark(passage.words, joined[joined.size - 1].words, airfield) {
      joined[joined.size - 1].words.extend(passage.words)
    } else {
      joined.push(passage)
    }
  }

  joined
}

// Below a remark, it takes the airfield's code before a time, or weather after it, to begin a
// report.
fn is_remark(words: [Text], above: [Text], airfield: Str) -> Bool {
  if not has_report(words, airfield) { return true }
  stamp = words.find_where(word => is_stamp(word)) else panic("a report has a time")
  above.has("RMK")
    and not has_report(["RMK"] + words, airfield)
    and not words[stamp..].any(word => states_conditions(word))
}

// A remark may have a time in it, so there it takes the airfield's code too to begin a report.
fn has_report(words: [Text], airfield: Str) -> Bool {
  remarks = words.find_where(word => word == "RMK") else words.size
  for i, word in words {
    if is_stamp(word) and (i < remarks or code_in(words[i - 1]) == airfield) { return true }
  }

  false
}

fn read_line(number: Int, words: [Text], shift: Shift) -> Line {
  stamp = words.find_where(word => is_stamp(word))
    else fail Unreadable { reason: "It has no time, such as {shift.date.day.zero_pad(2)}0650Z." }
  if airfield_in(words[..stamp]) is some(airfield) and airfield != shift.airfield {
    fail Unreadable { reason: "It's from {airfield}, and not {shift.airfield}." }
  }

  rest = words[stamp + 1..]
  if rest.first() is some(first) and is_period(first) {
    fail Unreadable { reason: "It's a forecast, and not a report." }
  }

  if has_report(rest, shift.airfield) {
    fail Unreadable { reason: "It has two reports. Put each on its own line." }
  }

  outside = Unreadable { reason: "{words[stamp]} is outside the shift." }
  at = read_time(words[stamp][..6], shift.date) else fail outside
  if not shift.admits(at) { fail outside }

  // What follows the report is a remark or a forecast, and wasn't observed.
  end = rest.find_where(word => word is "RMK" | "NOSIG" | "TEMPO" | "BECMG") else rest.size
  start = rest[..end].find_where(word => word != "AUTO" and read_correction(word) is none) else end
  conditions = read_conditions(rest[start..end])
  observation = Observation.of(at, conditions.amounts)
  if not Element.all.any(element => observation.reads(element)) {
    cause = if conditions.unread is [first, _, ..] { " before {first}" } else { "" }
    fail Unreadable { reason: "It has no wind, visibility or cloud{cause}." }
  }

  correction = words[..stamp + 1 + end].filter_map(word => read_correction(word)).max() else 0

  // A report whose time is miswritten continues this one, and mustn't be lost among its remarks.
  after = rest[end..]
  stray = after.find_where(word => word is "METAR" | "SPECI" or code_in(word) == shift.airfield)
    else after.size
  Line { number, correction, observation, unread: conditions.unread + after[stray..] }
}
