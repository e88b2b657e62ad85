// Reads aerodrome weather reports, one to a line.
import ../rules/observations { Observation }
import ../rules/shift { Shift }
import ../rules/weather { Element }
import ./groups { Unreadable, read_conditions, read_time, shape, words_of }

pub data Skipped { line_number: Int, reason: Text }

pub data Reports {
  observations: List<Observation> = [],
  skipped: List<Skipped> = [],
  unread: List<Text> = [],
}

pub fn read_metars(text: Str, shift: Shift) -> Reports {
  var reports = Reports {}
  for index, line in text.lines() {
    if line.is_blank() { continue }
    reports.add(words_of(line), shift) catch e {
      reports.skipped.push(Skipped { line_number: index + 1, reason: e.reason })
    }
  }

  reports
}

fn Reports.add(edit self, words: [Text], shift: Shift) {
  stamp = words.find_where(word => shape(word) == "999999Z")
    else fail Unreadable { reason: "It has no time, such as {shift.date.day.zero_pad(2)}0650Z." }
  if words[..stamp].last_where(word => word.size == 4) is some(airfield)
      and airfield != shift.airfield {
    fail Unreadable { reason: "It's from {airfield}, and not {shift.airfield}." }
  }

  outside = Unreadable { reason: "{words[stamp]} is outside the shift." }
  at = read_time(words[stamp][..6], shift.date) else fail outside
  if not shift.admits(at) { fail outside }

  // What follows the report is a remark or a forecast, and wasn't observed.
  rest = words[stamp + 1..]
  end = rest.find_where(word => word is "RMK" | "NOSIG" | "TEMPO" | "BECMG") else rest.size
  conditions = read_conditions(rest[..end])
  observation = Observation.of(at, conditions.amounts)
  if not Element.all.any(element => observation.reads(element)) {
    fail Unreadable { reason: "It has no wind, visibility or cloud." }
  }

  @observations.push(observation)
  @unread.append(conditions.unread)
}
