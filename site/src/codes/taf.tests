import ../rules/weather { no_ceiling }
import ./drawn { Airfield, Aside, Cloud, Day, Intruder, Visibility, Weather, Wind }
import ./taf_paste { read_tafs }
import ./words { words_of }

const date = time.Date { year: 2027, month: 1, day: 7 }

// All that a TAF says, whatever shift it's for.
data Reading {
  airfield: Text?,
  validity: Period,
  validity_code: Text,
  forecast: Forecast,
  chances: List<Text>,
  unread: List<Text>,
}

fn read_text(text: Str, day: time.Date) -> Reading {
  outline = Outline.of(words_of(text))
  validity = read_period(outline.period, day)
  (forecast, unread) = read_forecast(outline, validity, day)
  Reading {
    airfield: outline.airfield(),
    validity,
    validity_code: outline.period,
    forecast,
    chances: outline.chances(),
    unread,
  }
}

fn refusal(text: Str) -> Text {
  _ = read_text(text, date) catch e { return e.reason }
  "It was read."
}

test "a TAF is read with each kind of change" {
  taf = read_text(
    """
      TAF AMD EGNX 070455Z 0706/0806 24010KT 9999 SCT020
        TEMPO 0706/0709 0800 FG
        PROB30 TEMPO 0710/0712 0200
        BECMG 0723/0801 27020G35KT BKN004
        BECMG 0802/0803 NSW
        FM080330 30008KT CAVOK RMK NXT FCST BY 12Z=
      """,
    date,
  )
  expect taf.airfield == "EGNX" and taf.validity == Span { from: 360, to: 1800 }
  expect taf.forecast.opening == PerElement { wind: 10, visibility: 10_000, cloud: no_ceiling }
  expect taf.forecast.changes == [
    Change {
      kind: :temporary,
      span: Span { from: 360, to: 540 },
      amounts: PerElement { wind: none, visibility: 800, cloud: none },
    },
    Change {
      kind: :gradual,
      span: Span { from: 1380, to: 1500 },
      amounts: PerElement { wind: 35, visibility: none, cloud: 400 },
    },
    Change {
      kind: :sudden,
      span: Span { from: 1650, to: 1650 },
      amounts: PerElement { wind: 8, visibility: 10_000, cloud: no_ceiling },
    },
  ]
  expect taf.chances == ["PROB30 TEMPO 0710/0712 0200"] and taf.unread.is_empty()
}

test "a TAF that can't be used is refused with the reason" {
  opening = "EGNX 0706/0718 24010KT CAVOK"
  expect refusal("").starts_with("A TAF needs the period")
  expect refusal("TEMPO 0706/0709 0800").starts_with("A TAF needs the period")
  expect refusal("EGNX 0706/0718 24010KT 9999").starts_with("A TAF has to open with")
  expect refusal("EGNX 2006/2018 24010KT CAVOK")
    == "2006/2018 isn't a period near this shift, which is on day 07."
  expect refusal("{opening} TEMPO") == "BECMG and TEMPO need a period, such as 0706/0709."
  expect refusal("{opening} TEMPO 0709/0709 0800").starts_with("0709/0709 isn't a period")
  expect refusal("{opening} FM0900 0800").starts_with("FM0900 isn't a time")
  expect refusal("{opening} BECMG 0708/0710 0800 BECMG 0709/0711 3000")
    == "BECMG 0709/0711 overlaps another lasting change to the same element."
}

fn with_change(heading: Str) -> Text { "TAF EGXX 0706/0806 24008KT 9999 BKN020 {heading} 0300 FG" }

test "a change that's dated outside its TAF's period is refused" {
  heading = each(
    "BECMG 0614/0616",
    "TEMPO 0704/0706",
    "TEMPO 0806/0808",
    "FM070559",
    "FM080600",
    "BECMG 1714/1716",
    "TEMPO 0423/0501",
    "FM171400",
  )
  expect refusal(with_change(heading)) == "{heading} is outside this TAF's period, 0706/0806."
}

test "a misdated change is refused even if it changes nothing that's scored" {
  expect refusal("0706/0724 24008KT CAVOK BECMG 0614/0616 NSW")
    == "BECMG 0614/0616 is outside this TAF's period, 0706/0724."
}

test "a change that's only partly outside is taken as written, and a chance isn't checked" {
  headings = ["TEMPO 0705/0707", "BECMG 0805/0807", "FM070600", "FM080559"]
  expect headings
      .flat_map(it => read_text(with_change(it), date).forecast.changes)
      .map(it => (Int(it.span.from), Int(it.span.to)))
    == [(300, 420), (1740, 1860), (360, 360), (1799, 1799)]
  chance = each("PROB30 0614/0616", "PROB40 TEMPO 0614/0616")
  expect read_text(with_change(chance), date).chances == ["{chance} 0300 FG"]
}

test "a time that's miswritten on one of the TAF's own days isn't called outside it" {
  expect refusal(with_change("FM070860")).starts_with("FM070860 isn't a time")
  expect refusal(with_change("TEMPO 0710/1712")).starts_with("0710/1712 isn't a period")
}

test "a spell that's written twice is only reviewed once" {
  taf = read_text("0706/0718 24010KT CAVOK TEMPO 0706/0709 0800 TEMPO 0706/0709 0800", date)
  expect taf.forecast.changes.size == 1
}

test "an airfield whose code begins with FM isn't taken for a change" {
  taf = read_text("TAF FMEE 070500Z 0706/0718 12015KT CAVOK FM070900 12025KT 4000 BKN010", date)
  expect taf.airfield == "FMEE" and taf.forecast.changes.map(it => it.span.from) == [540]
  expect refusal("FMEE 0706/0718 12015KT CAVOK FM09 0800").starts_with("FM09 isn't a time")
}

test "the weather after an unknown or misspelled change is pointed out, and changes no other" {
  heading = each("TEMP0 0706/0709", "TEMPO0706/0709", "INTER 0706/0709", "FN070900")
  earlier = each("", "BECMG 0706/0707 24020KT")
  opening = "EGNX 0706/0718 24010KT 9999 BKN030 {earlier}"
  taf = read_text("{opening} {heading} 0800 BKN002 FM071200 24010KT CAVOK", date)
  expect taf.forecast == read_text("{opening} FM071200 24010KT CAVOK", date).forecast
  expect taf.unread.join(" ") == "{heading} 0800 BKN002"
}

test "a group for icing is pointed out, and the weather after it is still read" {
  taf = read_text("0706/0718 24010KT 9999 620304 BKN004", date)
  expect taf.forecast.opening.cloud == 400 and taf.unread == ["620304"]
}

type Pick = Int where 0 <= it < 10

test "no order of groups makes the reader panic" (picks: List<Pick>) {
  vocabulary = [
    "0706/0718", "24010KT", "CAVOK", "TEMPO", "BECMG", "PROB30", "FM070900", "RMK", "0800", "FM",
  ]
  _ = refusal("0706/0718 24010KT CAVOK " + picks.map(i => vocabulary[i]).join(" "))
}

type Hour = Int where 0 <= it < 24
type Few = Int where 1 <= it <= 4
type Wait = Int where 1 <= it <= 240

// A lasting change comes some time after the one before it, so that none overlap. The others may
// come at any hour of the forecast's first day.
type Clause =
  | becoming(wait: Few, hours: Few, weather: Weather)
  | from(wait: Wait, weather: Weather)
  | at_times(hour: Hour, hours: Few, weather: Weather)
  | chance(hour: Hour, is_temporary: Bool, weather: Weather)

type Clauses = List<Clause> where it.size <= 6

table Issue | before: Str | after: Str {
  bare      | ""          | ""
  routine   | "TAF"       | "TX15/0714Z TNM02/0805Z"
  amended   | "TAF AMD"   | "WS020/27045KT"
}

data Draft {
  issue: Issue,
  airfield: Airfield,
  day: Day,
  hour: Hour,
  began_the_day_before: Bool,
  wind: Wind,
  visibility: Visibility,
  cloud: Cloud,
  is_cavok: Bool,
  clauses: Clauses,
  remark: Weather?,
}

// A period that ends at midnight ends at 24 on the day before.
fn Draft.period(self, span: Span) -> Text {
  end = if span.to % 1440 == 0 {
    "{@day.stamp(span.to - 1)[..2]}24"
  } else {
    copy @day.stamp(span.to)[..4]
  }

  "{@day.stamp(span.from)[..4]}/{end}"
}

// Its text, and what that should be read as.
fn Draft.written(self) -> (Text, Reading) {
  start = 60 * @hour - if @began_the_day_before { 1440 } else { 0 }

  // A lasting change ends up to eight hours after the one before, and the period has room for all.
  validity = Span { from: start, to: start + 60 * max(30, 8 * @clauses.size) }
  first = Weather {
    wind: @wind,
    visibility: @visibility,
    phenomenon: :dry,
    cloud: @cloud,
    is_cavok: @is_cavok,
  }

  PerElement { wind: some(wind), visibility: some(visibility), cloud: some(cloud) } =
    first.amounts() else panic("it has all three")

  heading = "{@issue.before} {@airfield.code} {@day.stamp(start - 65)}Z {@period(validity)}"
  var lines: List<Text> = ["{heading} {first.written()} {@issue.after}"]
  var changes = List<Change>(), chances = List<Text>(), settled = start
  for clause in @clauses {
    (kind, span, weather): (Kind, Span, Weather) = match clause {
      :becoming(wait, hours, weather) => {
        from = 60 * (settled.floor_div(60) + wait)
        (:gradual, Span { from, to: from + 60 * hours }, weather)
      }
      :from(wait, weather) => (:sudden, Span { from: settled + wait, to: settled + wait }, weather)
      :at_times(hour, hours, weather) =>
        (:temporary, Span { from: start + 60 * hour, to: start + 60 * (hour + hours) }, weather)
      :chance(hour, is_temporary, weather) => {
        period = @period(Span { from: start + 60 * hour, to: start + 60 * (hour + 2) })
        line = "{if is_temporary { "PROB40 TEMPO" } else { "PROB30" }} {period} {weather.written()}"
        chances.push(line.words().list().join(" "))
        lines.push(line)
        continue
      }
    }

    when = match kind {
      :gradual => "BECMG {@period(span)}"
      :temporary => "TEMPO {@period(span)}"
      :sudden => "FM{@day.stamp(span.from)}"
    }

    lines.push("{when} {weather.written()}")
    if kind != :temporary { settled = span.to }
    change = Change { kind, span, amounts: weather.amounts() }
    if not weather.is_blank() and not changes.has(change) { changes.push(change) }
  }

  if @remark is some(weather) { lines.push("RMK {weather.written()} NXT FCST BY 071200Z") }
  forecast = Forecast { opening: PerElement { wind, visibility, cloud }, changes, period: validity }
  (
    "{lines.join("\n  ")}=",
    Reading {
      airfield: @airfield.code,
      validity,
      validity_code: @period(validity),
      forecast,
      chances,
      unread: [],
    },
  )
}

test "a TAF that's written out reads back the same" (draft: Draft, is_lower_case: Bool) {
  (text, expected) = draft.written()
  expect read_text(if is_lower_case { text.lower_ascii() } else { text }, draft.day.date())
    == expected
}

type AnyHour = Int where -10 * 24 <= it <= 10 * 24
type NearHour = Int where -30 <= it <= 60
type Hours = Int where 1 <= it <= 24

test "a change on any day is read just if it has a minute of the period" (
  draft: Draft,
  kind: Kind,
  near: NearHour,
  far: AnyHour,
  lasts: Hours,
  minute: Hour,
) {
  (text, expected) = Draft { ..draft, clauses: [], remark: none }.written()
  (day, validity) = (draft.day, expected.validity)
  for hour in [Int(near), far] {
    from = 60 * hour + if kind == :sudden { minute } else { 0 }
    to = from + if kind == :sudden { 1 } else { 60 * lasts }
    heading = if kind == :sudden {
      "FM{day.stamp(from)}"
    } else {
      "{kind.code} {day.stamp(from)[..4]}/{day.stamp(to)[..4]}"
    }

    pasted = text.replace("=", " {heading} 0300")
    if max(from, validity.from) < min(to, validity.to) {
      expect read_text(pasted, day.date()).forecast.changes.map(it => Int(it.span.from)) == [from]
    } else {
      expect read_text(pasted, day.date()) fails Unreadable {
        reason: "{heading} is outside this TAF's period, {draft.period(validity)}.",
      }
    }
  }
}

// A shift that begins with the TAF's period.
fn Draft.shift(self) -> Shift {
  hours = Span { from: 60 * @hour, to: 60 * @hour + 60 }
  Shift { airfield: @airfield.code, date: @day.date(), hours }
}

test "other weather after a TAF never changes it, and is never passed over" (
  draft: Draft,
  intruder: Intruder,
  other: Weather,
) {
  (text, expected) = Draft { ..draft, remark: none }.written()
  is_forecast = intruder is :other_forecast | :next_forecast
  change = if is_forecast { "TEMPO {draft.period(expected.validity)} 0100" } else { "" }
  pasted = "{text.replace("=", "")} {intruder.code} {other.written()} {change}"
  if is_forecast {
    expect read_tafs(pasted, draft.shift()) fails Unreadable { .. }
    return
  }

  paste = read_tafs(pasted, draft.shift())
  expect paste.bulletins.map(it => it.content) == [:forecast(expected.forecast)]
  expect paste.unread != [] or paste.chances != expected.chances
}

test "TAFs that are pasted together read as they do alone, with or without an equals sign" (
  first: Draft,
  second: Draft,
  has_signs: Bool,
) {
  drafts = [
    Draft { ..first, began_the_day_before: false },
    Draft {
      ..second,
      airfield: first.airfield,
      day: first.day,
      hour: first.hour,
      began_the_day_before: true,
    },
  ]
  text = drafts.map(it => it.written().0.replace("=", if has_signs { "=" } else { "" })).join("\n")
  paste = read_tafs(text, first.shift())
  expect paste.bulletins == drafts.map(draft => {
    taf = draft.written().1
    Bulletin { issued: taf.validity.from - 65, content: :forecast(taf.forecast) }
  })

  expect paste.skipped == [] and paste.unread == []
}

test "a time or a year after a TAF never changes it, and is always pointed out" (
  draft: Draft,
  aside: Aside,
) {
  (text, expected) = Draft { ..draft, remark: none }.written()
  taf = read_text(text.replace("=", aside.written()), draft.day.date())
  expect taf.forecast == expected.forecast
  expect taf.unread.has(aside.number()) or taf.chances != expected.chances
}
