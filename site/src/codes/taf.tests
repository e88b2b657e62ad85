import ../rules/weather { no_ceiling }

const date = time.Date { year: 2027, month: 1, day: 7 }

fn refusal(text: Str) -> Text {
  _ = read_taf(text, date) catch e { return e.reason }
  "It was read."
}

test "a TAF is read with each kind of change" {
  taf = read_taf(
    """
      TAF AMD EGNX 070455Z 0706/0806 24010KT 9999 SCT020
        TEMPO 0706/0709 0800 FG
        PROB30 TEMPO 0710/0712 0200
        BECMG 0723/0801 27020G35KT BKN004
        BECMG 0802/0803 NSW
        FM080330 30008KT CAVOK RMK NXT FCST BY 12Z=
      """,
    date,
  )
  expect taf.airfield == "EGNX" and taf.validity == Span { from: 360, to: 1800 }
  expect taf.forecast.opening == PerElement { wind: 10, visibility: 10_000, cloud: no_ceiling }
  expect taf.forecast.changes == [
    Change {
      kind: :temporary,
      span: Span { from: 360, to: 540 },
      amounts: PerElement { wind: none, visibility: 800, cloud: none },
    },
    Change {
      kind: :gradual,
      span: Span { from: 1380, to: 1500 },
      amounts: PerElement { wind: 35, visibility: none, cloud: 400 },
    },
    Change {
      kind: :sudden,
      span: Span { from: 1650, to: 1650 },
      amounts: PerElement { wind: 8, visibility: 10_000, cloud: no_ceiling },
    },
  ]
  expect taf.left_out == ["PROB30 TEMPO 0710/0712 0200"] and taf.unread.is_empty()
}

test "a TAF that can't be used is refused with the reason" {
  opening = "EGNX 0706/0718 24010KT CAVOK"
  expect refusal("").starts_with("A TAF needs the period")
  expect refusal("TEMPO 0706/0709 0800").starts_with("A TAF needs the period")
  expect refusal("EGNX 0706/0718 24010KT 9999").starts_with("A TAF has to open with")
  expect refusal("EGNX 2006/2018 24010KT CAVOK")
    == "2006/2018 isn't a period near this shift, which is on day 07."
  expect refusal("{opening} TEMPO") == "BECMG and TEMPO need a period, such as 0706/0709."
  expect refusal("{opening} TEMPO 0709/0709 0800").starts_with("0709/0709 isn't a period")
  expect refusal("{opening} FM0900 0800").starts_with("FM0900 isn't a time")
  expect refusal("{opening} BECMG 0708/0710 0800 BECMG 0709/0711 3000")
    == "BECMG 0709/0711 overlaps another lasting change to the same element."
}

test "a spell that's written twice is only reviewed once" {
  taf = read_taf("0706/0718 24010KT CAVOK TEMPO 0706/0709 0800 TEMPO 0706/0709 0800", date)
  expect taf.forecast.changes.size == 1
}

type Pick = Int where 0 <= it < 10

test "no order of groups makes the reader panic" (picks: List<Pick>) {
  vocabulary = [
    "0706/0718", "24010KT", "CAVOK", "TEMPO", "BECMG", "PROB30", "FM070900", "RMK", "0800", "FM",
  ]
  _ = refusal("0706/0718 24010KT CAVOK " + picks.map(i => vocabulary[i]).join(" "))
}
