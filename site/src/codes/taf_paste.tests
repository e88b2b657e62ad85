import time
import ../rules/clock { Span }
import ./drawn { Code, Wrapping }

const day_shift = Shift {
  airfield: "EGXX",
  date: time.Date { year: 2027, month: 1, day: 8 },
  hours: Span { from: 360, to: 1080 },
}

const good = "24008KT 9999 BKN020"
const fog = "24008KT 0300 FG BKN020"
const first = "TAF EGXX 080500Z 0806/0906 {good}"

// Each TAF's issue time in minutes, and its opening visibility.
fn kept(text: Str) -> List<Text> {
  read_tafs(text, day_shift).bulletins.map(bulletin => {
    weather = bulletin.forecast().map(it => "{it.opening.visibility}") else "CNL"
    "{bulletin.issued.map(it => "{it}") else "none"} {weather}"
  })
}

fn refusal(text: Str) -> Text {
  _ = read_tafs(text, day_shift) catch e { return e.reason }
  "It was read."
}

test "a second TAF is found however it's headed" {
  ending = each("=", "", " RMK NXT FCST BY 081200Z", " FZFG")
  heading = each("TAF AMD EGXX", "AMD EGXX", "EGXX", "EGXX AMD", "TAF", "TAF TAF EGXX", "")
  text = "{first}{ending}\n{heading} 081020Z 0810/0906 {fog}"
  expect kept(text) == ["300 10000", "620 300"] and read_tafs(text, day_shift).unread == []
}

test "a TAF may have no issue time, and a header's time isn't taken for one" {
  heading = each("TAF EGXX", "EGXX", "= ", "= FTUK31 EGRR 081100\nTAF EGXX", "= 202701081100 EGXX")
  expect kept("{first}\n{heading} 0812/0912 {fog}") == ["300 10000", "none 300"]
}

test "a cancellation has its issue time and its period, and no weather" {
  paste = read_tafs("TAF AMD EGXX 081000Z 0806/0906 CNL 0300 RMK CLOSED", day_shift)
  expect paste.bulletins
    == [Bulletin { issued: 600, content: :cancellation(Span { from: 360, to: 1800 }) }]
  expect paste.unread == ["0300"]
}

test "a TAF that has no minute of the shift is left out and named, however far off it is" {
  times = each(
    "081700Z 0818/0918",
    "081800Z 0806/0906",
    "072300Z 0800/0806",
    "081200Z 0806/0812",
    "051700Z 0518/0618",
    "111700Z 1118/1218",
    "200500Z 2006/2106",
  )
  paste = read_tafs("TAF EGXX {times} {each(fog, "CNL")}\n{first}", day_shift)
  expect paste.skipped == ["TAF 1 (EGXX {times}) is left out. It has no minute of this shift."]
  expect paste.bulletins.map(it => it.issued) == [300]
}

test "one minute of the shift is enough" {
  expect kept("TAF EGXX 081759Z 0806/0906 {fog}") == ["1079 300"]
}

test "of TAFs with one issue time the latest correction stands, and otherwise the last" {
  correction = "{each("TAF COR EGXX", "COR EGXX", "TAF EGXX CCA")} 080500Z 0806/0906 {fog}"
  expect kept("{correction} {first}") == ["300 300"] and kept("{first} {correction}") == ["300 300"]
  expect kept("TAF EGXX CCB 080500Z 0806/0906 {good} {correction}") == ["300 10000"]
  expect kept("{first} TAF EGXX 080500Z 0806/0906 {fog}") == ["300 300"]
  expect kept("TAF EGXX 0806/0906 {good} TAF EGXX 0812/0912 {fog}") == ["none 300"]
  expect read_tafs("{correction} {first}", day_shift).skipped
    == ["TAF 2 (EGXX 080500Z 0806/0906) is left out. TAF 1 is used for that issue time."]
}

test "an issue time that can't be read refuses the paste, and is never taken for none" {
  stamp = each("081175Z", "08110Z", "0811OOZ", "081100", "321100Z", "201100Z", "//////Z")
  expect refusal("{first}\n{each("TAF", "")} EGXX {stamp} 0812/0912 {fog}")
    == "TAF 2 (EGXX {stamp} 0812/0912) is refused, so none is added. {stamp} isn't an issue time near this shift, such as 080500Z."
}

test "any other fault refuses the paste, wherever it comes" {
  (faulty, reason) = each(
    ("TAF EGYY 081100Z 0812/0912 {good}", "This TAF is for EGYY, and not EGXX."),
    ("EGYY 081700Z 0818/0918 {good}", "This TAF is for EGYY, and not EGXX."),
    ("TAF EGXX 081100Z 0812/912 {good}", no_period),
    ("TAF EGXX 0812/912 {good}", no_period),
    ("EGXX 081100Z 0812/912 {good} BECMG 0813/0814 0300", no_period),
    ("TAF EGXX 081100Z NIL", no_period),
    ("TAF EGXX 081100Z 0812/0812 {good}", "which is on day 08."),
    ("TAF EGXX 081100Z 0812/1912 {good}", "which is on day 08."),
    ("TAF EGXX 081100Z 2025/2106 {good}", "which is on day 08."),
  )
  (before, after) = (refusal("{faulty}\n{first}"), refusal("{first}\n{faulty}"))
  expect before.starts_with("TAF 1 (") and before.ends_with(reason)
  expect after.starts_with("TAF 2 (") and after.ends_with(reason)
}

test "what's pasted beside a TAF is no part of it" {
  own = "{first} BECMG 0808/0809 24020KT"
  after = each(
    "EGXX 080650Z 24012KT 0300 BKN001",
    "METAR EGLL 080650Z 24012KT 0300 BKN001",
    "LAST NO AMDS AFT 0812 NEXT 0903",
    "TEMP0 0806-0809 0300 BKN001",
    "INTER 0806/0809 24020KT 0300 BKN001",
    "TAF AMD NOT SKED",
  )
  paste = read_tafs("{own}{each("", "=")}\n{after}", day_shift)
  expect paste.bulletins == read_tafs(own, day_shift).bulletins and paste.unread.join(" ") == after
}

test "a TAF takes neither its airfield nor its issue time from a report before it" {
  report = "EGXX 080450Z 24012KT CAVOK"
  expect refusal("{report}\nTAF EGLL 080500Z 0806/0906 {good}")
    == "This TAF is for EGLL, and not EGXX."
  expect kept("{report}\nTAF EGXX 0806/0906 {good}") == ["none 10000"]
}

type Pick = Int where 0 <= it < 13

test "no order of words makes the reader panic" (picks: List<Pick>) {
  vocabulary = [
    "TAF", "EGXX", "COR", "080500Z", "0806/0906", "2006/2106", good, "CNL", "=", "RMK", "TEMPO",
    "FMEE", "ÉÉÉZ",
  ]
  _ = refusal(picks.map(i => vocabulary[i]).join(" "))
}

const veering = "{first} BECMG 0810/0812 24012KT"

test "the time of a correction or an amendment is pointed out, and is no visibility" {
  own = each(first, veering)
  paste = read_tafs("{own} {each("COR", "AMD", "TX05/0814Z TN01/0906Z COR")} 0510", day_shift)
  expect paste.bulletins == read_tafs(own, day_shift).bulletins and paste.unread.has("0510")
}

test "the year in a line between two TAFs is pointed out, and is no visibility" {
  second = "TAF EGXX 081100Z 0812/0912 {fog}"
  paste = read_tafs("{veering}\n8 Jan 2027 11:00\n{second}", day_shift)
  expect paste.bulletins == read_tafs("{veering}\n{second}", day_shift).bulletins
  expect paste.unread == ["8", "JAN", "2027", "11:00"]
}

test "another airfield's TAF refuses the paste, though its code spells weather" {
  code = each("SAVC", "VAPO", "SARE", "FZRA")
  expect refusal("{first}{each("\n", " ")}{code} 081100Z 0812/0912 {fog}")
    == "TAF 2 ({code} 081100Z 0812/0912) is refused, so none is added. This TAF is for {code}, and not EGXX."
}

test "a TAF's airfield is known with punctuation on it" {
  expect refusal("EGYY: 080500Z 0806/0906 {good}") == "This TAF is for EGYY, and not EGXX."
  expect kept("EGXX: 080500Z 0806/0906 {good}") == ["300 10000"]
}

test "another airfield's TAF gives ours none of its changes, whatever its issue time is like" {
  stamp = each("", "081100", "081100Z,")
  expect refusal("{first}\nEGYY {stamp} 0812/0912 {good} TEMPO 0813/0815 0300")
    .ends_with("This TAF is for EGYY, and not EGXX.")
}

test "a TAF's last word isn't the airfield of one that has no code" {
  ending = each("FZFG", "-SHRA", "P6SM", "TX05/0814Z", "COR 0510", "\n8 Jan 2027", "=\n8 Jan 2027")
  expect kept("{veering} {ending}\n081100Z 0812/0912 {fog}") == ["300 10000", "660 300"]
}

test "a misspelled change or a note with a period is no other airfield's TAF" {
  after = each("TEMP 0810/0812 0300", "BCMG 0810/0812 {fog}", "AMD NOT SKED 0812/0818")
  expect read_tafs("{first}\n{after}", day_shift).bulletins == read_tafs(first, day_shift).bulletins
}

test "a TAF is read just if its code is ours, however that's spelled and written" (
  own: Code,
  other: Code,
  wrapping: Wrapping,
  has_stamp: Bool,
) {
  shift = Shift { ..day_shift, airfield: own.text() }
  earlier = "TAF {own.text()} 080500Z 0806/0906 {good} BECMG 0807/0808 0300 FZFG"
  later = "{if has_stamp { "081100Z" } else { "" }} 0812/0912 {good} TEMPO 0813/0815 0300".trim()
  (before, after) =
    each(("", "\n{earlier}"), ("{earlier}\n", ""), ("{earlier} ", ""), ("{earlier}=", ""))
  for code in [own.text(), other.text()] {
    text = "{before}{wrapping.around(code)}{later}{after}"
    if code == shift.airfield {
      expect Set.of(read_tafs(text, shift).bulletins)
        == Set.of(read_tafs("{earlier}= TAF {later}", shift).bulletins)
    } else {
      _ = read_tafs(text, shift) catch e {
        expect e.reason.ends_with("This TAF is for {code}, and not {shift.airfield}.")
        continue
      }

      panic("it was read")
    }
  }
}

test "a TAF reads the same if it's indented with no-break spaces" {
  change = each("PROB30 TEMPO 0810/0812 0300 FG", "FM081200 {fog}")
  expect read_tafs("{first}\n\u{a0}\u{a0}{change}", day_shift)
    == read_tafs("{first}\n  {change}", day_shift)
}
