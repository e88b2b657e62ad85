import time
import ../rules/clock { Span }
import ../rules/weather { PerElement, no_ceiling }
import ./drawn { Airfield, Aside, Code, Day, Intruder, Weather, Wrapping }

const morning = Shift {
  airfield: "EGNX",
  date: time.Date { year: 2027, month: 1, day: 7 },
  hours: Span { from: 0, to: 720 },
}

test "a report is read without its trend" {
  reports = read_metars(
    "METAR COR EGNX 062350Z 24012KT 4000 BR SCT010 05/04 Q1013 TEMPO 0500 BKN001=",
    morning,
  )
  expect reports.observations.map(it => it.at) == [-10] and reports.unread.is_empty()
  expect reports.observations[0].amounts()
    == PerElement { wind: 12, visibility: 4000, cloud: 100_000 }
}

test "lines that can't be used are skipped, each with its reason" {
  reports = read_metars(
    """
      EGLL 070620Z 24012KT CAVOK

      EGNX 071201Z 24012KT CAVOK
      EGNX 062159Z 24012KT CAVOK=
      24012KT CAVOK
      EGNX 070650Z NIL
      071200Z 0800
      """,
    morning,
  )
  expect reports.observations.map(it => it.at) == [720]
  expect reports.skipped.map(it => "{it.line_number}: {it.reason}") == [
    "1: It's from EGLL, and not EGNX.",
    "3: 071201Z is outside the shift.",
    "4: 062159Z is outside the shift.",
    "5: It has no time, such as 070650Z.",
    "6: It has no wind, visibility or cloud.",
  ]
}

table Heading | before: Str        | after: Str {
  bare        | ""                 | ""
  routine     | "METAR"            | ""
  special     | "SPECI"            | "AUTO"
  corrected   | "METAR COR"        | ""
  logged      | "2027/01/07 06:50" | "COR"
}

table Extras | code: Str {
  nothing    | ""
  european   | "R27/0600U 05/M01 Q0998 RESN WS ALL RWY"
  american   | "R28L/2400V4000FT M02/M03 A2992"
  unmeasured | "///// Q1013"
}

type Ending = plain | settled | becoming(Weather) | at_times(Weather) | remark(Weather) | sign_off

// A night shift, from 22:00 to 10:00, admits reports from two hours before it until its end.
type Admitted = Int where 1200 <= it <= 2040

data Report { heading: Heading, at: Admitted, weather: Weather, extras: Extras, ending: Ending }

fn Report.is_correction(self) -> Bool { @heading is :corrected | :logged }

fn Ending.written(self) -> Text {
  match self {
    :plain => "="
    :settled => " NOSIG="
    :becoming(weather) => " BECMG {weather.written()}"
    :at_times(weather) => " TEMPO TL1130 {weather.written()}="
    :remark(weather) => " RMK AO2 {weather.written()} SLP134"
    :sign_off => " RMK SC8 LAST OBS/NEXT 081200Z SLP134"
  }
}

fn Report.written(self, airfield: Airfield, day: Day) -> Text {
  heading = "{@heading.before} {airfield.code} {day.stamp(@at)}Z {@heading.after}"
  "{heading} {@weather.written()} {@extras.code}{@ending.written()}"
}

test "reports that are written out read back the same" (
  airfield: Airfield,
  day: Day,
  reports: List<Report>,
  is_lower_case: Bool,
) {
  shift = Shift { airfield: airfield.code, date: day.date(), hours: Span { from: 1320, to: 2040 } }
  text = reports.map(it => it.written(airfield, day)).join("\r\n")
  read = read_metars(if is_lower_case { text.lower_ascii() } else { text }, shift)

  var usable = List<Report>()
  for report in reports.filter(it => not it.weather.is_blank()) {
    if report.is_correction() or not usable.any(it => it.at == report.at and it.is_correction()) {
      usable.retain(it => it.at != report.at)
      usable.push(report)
    }
  }

  expect read.observations.map(it => (Int(it.at), it.amounts()))
    == usable.map(it => (Int(it.at), it.weather.amounts()))
  expect read.observations.all(
    it => Element.all.all(element => it.readings.of(element)?.is_excluded != true)
  )
  expect read.skipped.size == reports.size - usable.size and read.unread == []
}

// Canada letters its corrections, and others mark them before the airfield or after the time.
table Issue | before: Str | after: Str | rank: Int {
  first     | "METAR"     | "AUTO"     | 0
  special   | "SPECI"     | ""         | 0
  european  | "METAR COR" | ""         | 1
  american  | "METAR"     | "COR"      | 1
  canadian  | "METAR"     | "CCA"      | 1
  second    | "METAR"     | "CCB"      | 2
}

test "each time gets its latest correction, or else its last report" (issues: List<(Issue, Bool)>) {
  // Each report's visibility is its line's number.
  lines = List.filled_by(issues.size, i => {
    (issue, is_later) = issues[i]
    "{issue.before} EGNX 0706{if is_later { 50 } else { 20 }}Z {issue.after} {(i + 1).zero_pad(4)}"
  })

  read = read_metars(lines.join("\n"), morning)
  for (at, is_later) in [(380, false), (410, true)] {
    numbers = List.filled_by(issues.size, i => i + 1).filter(it => issues[it - 1].1 == is_later)
    best = numbers.max_by(number => (issues[number - 1].0.rank, number))
    found =
      read.observations.filter(it => it.at == at).map(it => Int(it.amounts().visibility else 0))
    expect found == numbers.filter(it => it == best)
    for number in numbers {
      expect read.skipped.any(it => it.line_number == number) == (number != best)
    }
  }

  expect read.unread == []
}

test "a forecast isn't taken for an observation" {
  reports = read_metars("TAF AMD EGNX 070620Z 0706/0806 24012KT 0300 FG BKN001", morning)
  expect reports.observations == []
  expect reports.skipped.map(it => it.reason) == ["It's a forecast, and not a report."]
}

test "the weather in a misspelled or unmarked trend isn't taken as observed" {
  trend = each("TEMP0", "05/04 Q1013 BLU")
  reports = read_metars("EGNX 070620Z 24012KT 9999 BKN030 {trend} 0500 BKN001", morning)
  expect reports.observations.map(it => it.amounts().cloud) == [some(3000)]
  expect reports.unread.has("BKN001")
}

test "two reports on one line are neither merged nor dropped without a word" {
  ending = each("=", " NOSIG=", " RMK AO2")
  reports = read_metars("EGNX 070620Z 24012KT BKN030{ending} EGNX 070650Z 0300 BKN001", morning)
  expect reports.observations == []
  expect reports.skipped.map(it => it.reason) == ["It has two reports. Put each on its own line."]
}

test "other weather on a report's line never changes what was observed, and is never passed over" (
  report: Report,
  intruder: Intruder,
  other: Weather,
) {
  shift = Shift { ..morning, hours: Span { from: 1320, to: 2040 } }
  own = Report { ..report, ending: :plain }.written(:midlands, :ordinary).replace("=", "")
  read = read_metars("{own} {intruder.code} {other.written()}", shift)
  expect read.observations == [] or read.observations == read_metars(own, shift).observations
  expect not read.skipped.is_empty() or not read.unread.is_empty()
}

test "a line is skipped with the word that kept its weather from being read" {
  expect read_metars("EGNX 070620Z CALM 0300 BKN001", morning).skipped.map(it => it.reason)
    == ["It has no wind, visibility or cloud before CALM."]
}

fn ceilings(text: Str) -> List<Int?> {
  read_metars(text, morning).observations.map(it => it.amounts().cloud.map(height => Int(height)))
}

fn skips(text: Str) -> List<Text> {
  read_metars(text, morning).skipped.map(it => "{it.line_number}: {it.reason}")
}

const few = "METAR EGNX 070600Z 24008KT 9999 FEW002"

test "a report that wraps keeps the ceiling on its next line" {
  text = "{few}{each("\n", "\r\n", " \n     ", "\n\u{a0}\u{a0}")}BKN003 05/04 Q1013{each("=", "")}"
  expect ceilings(text) == [300] and skips(text) == []
}

test "a line doesn't continue one that's blank or ends with an equals sign" {
  (gap, number) = each(("=\n", 2), ("= \r\n", 2), ("\n\n", 3), ("\n  \n", 3), ("\n=\n", 3))
  text = "{few}{gap}BKN003 05/04 Q1013="
  expect ceilings(text) == [no_ceiling]
  expect skips(text) == ["{number}: It has no time, such as 070650Z."]
}

test "a trend on a report's next line isn't scored" {
  text = each("{few}\nTEMPO BKN003=", "{few} TEMPO\nBKN003=")
  expect ceilings(text) == [no_ceiling] and skips(text) == []
}

test "a report that's skipped takes its next line with it" {
  (heading, reason) = each(
    ("METAR EGYY 070600Z", "It's from EGYY, and not EGNX."),
    ("METAR EGNX 071800Z", "071800Z is outside the shift."),
  )
  text = "{few}\n{heading} 24008KT 9999 FEW002\nBKN003 05/04 Q1013="
  expect ceilings(text) == [no_ceiling] and skips(text) == ["2: {reason}"]
}

table Gap  | text: Str {
  space    | " "
  line     | "\n"
  indented | " \r\n     "
  unbroken | "\n\u{a0}\u{a0}"
}

type Sender = ours | unnamed | other

test "reports are read the same wherever they wrap after their times" (
  reports: List<(Report, Sender)>,
  gaps: [Gap; 7],
) {
  shift = Shift { ..morning, hours: Span { from: 1320, to: 2040 } }
  var straight = "", wrapped = "", count = 0
  for (report, sender) in reports {
    line = report.written(if sender == :other { :reunion } else { :midlands }, :ordinary)
    (heading, some(body)) = line.cut_text("Z ") else panic("it has a time")
    start = "{if sender == :unnamed { heading.replace("EGNX", "") } else { copy heading }}Z"
    straight.add("{start} {body}\n")
    wrapped.add(start)
    for word in body.words() {
      wrapped.add("{gaps[count % 7].text}{word}")
      count += 1
    }

    wrapped.add("\n")
  }

  (expected, read) = (read_metars(straight, shift), read_metars(wrapped, shift))
  expect read.observations == expected.observations and read.unread == expected.unread
  expect read.skipped.size == expected.skipped.size
}

test "a report with a miswritten time is pointed out, and changes no other" {
  (ending, heading) = each(
    ("", "METAR EGNX 07063OZ"),
    ("", "0630Z"),
    (" NOSIG", "METAR 070630"),
    (" RMK AO2", "EGNX 0630Z"),
  )
  text = "{few}{ending}\n{heading} 24008KT 0300 BKN001"
  expect ceilings(text) == [no_ceiling] and read_metars(text, morning).unread.has("BKN001")
}

test "a report below another's remarks is no part of them" {
  expect ceilings("{few} RMK AO2\n070630Z\nAUTO 24008KT 0300 BKN001") == [no_ceiling, 100]
  expect skips("{few} RMK AO2\nEGNX 070630Z AUTO") == ["2: It has no wind, visibility or cloud."]
}

test "a time in a remark begins no report, wherever the remark wraps" {
  text = few + each("\nRMK NEXT 070700Z", " RMK\nNEXT 070700Z", " RMK NEXT\n070700Z SLP134")
  expect ceilings(text) == [no_ceiling] and skips(text) == []
}

test "a time or a year never stands in for a report's visibility" {
  (groups, digits, visibility): (Str, Str, Int?) = each(
    ("24008KT //// FEW002\n7 Jan 2027 06:30", "2027", none),
    ("24008KT COR 0615", "0615", none),
    ("COR 0615 24008KT 3000 FEW002", "0615", some(3000)),
  )
  read = read_metars("EGNX 070600Z {groups}", morning)
  expect read.observations.map(it => it.amounts().visibility.map(amount => Int(amount)))
    == [visibility]
  expect read.unread.has(digits)
}

test "a time or a year after a report never changes it, and is always pointed out" (
  weather: Weather,
  aside: Aside,
) {
  if weather.is_blank() { return }
  read = read_metars("EGNX 070600Z {weather.written()}{aside.written()}", morning)
  expect read.observations.map(it => it.amounts()) == [weather.amounts()]
  expect read.unread.has(aside.number())
}

const foggy = "070920Z 24008KT 0300 FG BKN002"

test "another airfield's row of a CSV export doesn't displace ours" {
  text = """
    EGNX,2027-01-07 09:20,EGNX 070920Z 24008KT 9999 BKN020 05/05 Q1013
    EGYY,2027-01-07 09:20,EGYY {foggy} 05/05 Q1013
    """
  expect ceilings(text) == [2000] and skips(text) == ["2: It's from EGYY, and not EGNX."]
}

test "a report's airfield is known with punctuation on it, and one with no code is ours" {
  other = each("EGYY: {foggy}", "\"EGYY {foggy}\"", "EGYY,{foggy}")
  expect ceilings(other) == [] and skips(other) == ["1: It's from EGYY, and not EGNX."]
  own = each("EGNX: ", "EGNX,", "", "2027-01-07T09:20:00.000Z,", "7 Jan 2027 ") + foggy
  expect ceilings(own) == [200] and skips(own) == []
}

test "a code that ends the line above a report's time is its airfield" {
  text = "{few}{each("\n", "=\n", "= ", " RMK AO2\n")}{each("METAR ", "")}SAVC\n{foggy}"
  expect ceilings(text) == [no_ceiling]
  expect skips(text).size == 1 and skips(text)[0].ends_with("It's from SAVC, and not EGNX.")
}

test "weather or a remark that ends a report isn't the airfield of the next" {
  text = "{few}{each(" RESN", "\nRESN", " RMK AO2 TSNO", " RMK\nAO2 TSNO")}\n{foggy}"
  expect ceilings(text) == [no_ceiling, 200] and skips(text) == []
}

test "a report is read just if its code is ours, however that's spelled and written" (
  own: Code,
  other: Code,
  wrapping: Wrapping,
  ending: Ending,
) {
  shift = Shift { ..morning, airfield: own.text() }
  earlier = "{own.text()} 070600Z 24008KT 9999 FEW002{ending.written()}"
  for code in [own.text(), other.text()] {
    read = read_metars("{earlier}\n{wrapping.around(code)}{foggy}", shift)
    is_ours = code == shift.airfield
    expect read.observations
      == read_metars(if is_ours { "{earlier}\n{foggy}" } else { earlier }, shift).observations
    expect read.skipped.map(it => it.reason)
      == if is_ours { [] } else { ["It's from {code}, and not {shift.airfield}."] }
  }
}

test "a report keeps its ceiling though the next begins on the line that it wraps to" {
  expect ceilings("{few}\nBKN003 Q1013= METAR EGNX {foggy}") == [300, 200]
  expect ceilings("{few}\nEGYY={foggy}") == [no_ceiling]
}
