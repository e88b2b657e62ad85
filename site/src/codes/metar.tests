import time
import ../rules/clock { Span }
import ../rules/weather { PerElement }

const morning = Shift {
  airfield: "EGNX",
  date: time.Date { year: 2027, month: 1, day: 7 },
  hours: Span { from: 0, to: 720 },
}

test "a report is read without its trend" {
  reports = read_metars(
    "METAR COR EGNX 062350Z 24012KT 4000 BR SCT010 05/04 Q1013 TEMPO 0500 BKN001=",
    morning,
  )
  expect reports.observations.map(it => it.at) == [-10] and reports.unread.is_empty()
  expect reports.observations[0].amounts()
    == PerElement { wind: 12, visibility: 4000, cloud: 100_000 }
}

test "lines that can't be used are skipped, each with its reason" {
  reports = read_metars(
    """
      EGLL 070620Z 24012KT CAVOK

      EGNX 071201Z 24012KT CAVOK
      EGNX 062159Z 24012KT CAVOK
      24012KT CAVOK
      EGNX 070650Z NIL
      071200Z 0800
      """,
    morning,
  )
  expect reports.observations.map(it => it.at) == [720]
  expect reports.skipped.map(it => "{it.line_number}: {it.reason}") == [
    "1: It's from EGLL, and not EGNX.",
    "3: 071201Z is outside the shift.",
    "4: 062159Z is outside the shift.",
    "5: It has no time, such as 070650Z.",
    "6: It has no wind, visibility or cloud.",
  ]
}
