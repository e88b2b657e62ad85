// Reads one group of a TAF or a METAR, such as 070650Z, 27015G25KT, 0800 or BKN004.
import time
import ../rules/clock { Time, minutes_a_day }
import ../rules/weather { Amount, no_ceiling }

// The codes say no more of any visibility than that it's at least this.
pub const clear_visibility = 10_000

const millimeters_a_mile = 1_609_344
const meters_a_sea_mile = 1852

// Only a qualifier or a kind of precipitation has other weather after it in one word.
const leading_phenomena = "VC RE MI BC PR DR BL SH TS FZ DZ RA SN SG IC PL GR GS UP"
const phenomena = "{leading_phenomena} BR FG FU VA DU SA HZ PY PO SQ FC SS DS"

const unscored_shapes =
  "AUTO COR NSW WS ALL RWY 99/99 M99/99 99/M99 M99/M99 99/ M99/ Q9999 A9999 999V999"

// A word with each digit made a 9, so that 071150Z has the shape 999999Z.
pub fn shape(word: Str) -> Text {
  var found = ""
  for c in word.chars {
    found.push_char(if c.is_digit() { '9' } else { c })
  }

  found
}

pub fn is_period(word: Str) -> Bool { shape(word) == "9999/9999" }

// Whether this is the time at which a report or a forecast was issued.
pub fn is_stamp(word: Str) -> Bool { shape(word) == "999999Z" }

// Reads a day of the month and a time, as ddhh or ddhhmm. It's none if the day isn't near `date`.
pub fn read_time(digits: Str, date: time.Date) -> Time? {
  (day, clock) = try read_day_and_clock(digits)
  days_later = try [0, 1, -1, 2, -2, 3].first_where(days => date.plus_days(days)?.day == day)
  Time.of(days_later * minutes_a_day + clock)
}

// The same, as a day of any month and the minutes since its midnight.
pub fn read_day_and_clock(digits: Str) -> (Int, Int)? {
  if shape(digits) is not "9999" | "999999" { return none }
  (day, hour) = (try number(digits[..2]), try number(digits[2..4]))
  minute = number(digits[4..]) else 0
  if day < 1 or day > 31 or minute > 59 or hour * 60 + minute > minutes_a_day { return none }
  (day, hour * 60 + minute)
}

// Canada letters its corrections, from CCA. Elsewhere they're all marked COR.
pub fn read_correction(word: Str) -> Int? {
  if word == "COR" { return 1 }
  letter = try word.strip_prefix("CC")
  if letter.size == 1 and letter[0] is 'A'..='Z' { Int(letter[0] - 'A') + 1 } else { none }
}

fn number(digits: Str) -> Int? {
  if digits.size > 5 { return none }
  digits.parse_digits(10)
}

// The strongest wind, which is the gust if there is one, to the nearest knot.
pub fn read_wind(word: Str) -> Amount? {
  for (unit, meters_an_hour) in [("KT", meters_a_sea_mile), ("MPS", 3600), ("KMH", 1000)] {
    body = word.strip_suffix(unit) else continue
    if not ["999", "VRB", "///"].any(direction => shape(body).starts_with(direction)) {
      return none
    }

    (mean, gust) = body[3..].cut('G')
    speed = max(try read_speed(mean), try read_speed(gust else mean))
    return Amount.of((speed * meters_an_hour + meters_a_sea_mile / 2) / meters_a_sea_mile)
  }

  none
}

fn read_speed(text: Str) -> Int? {
  digits = text.strip_prefix("P") else text
  if shape(digits) is "99" | "999" { number(digits) } else { none }
}

// A visibility in miles may be two words, as in 1 1/2SM, so this is also given the word before.
pub fn read_visibility(word: Str, before: Str) -> Amount? {
  if word is "9999" | "9999NDV" | "CAVOK" | "P6SM" { return clear_visibility }
  if shape(word) is "9999" | "9999NDV" { return Amount.of(try number(word[..4])) }
  miles = try word.strip_suffix("SM")
  (above, below) = (miles.strip_prefix("M") else miles).cut('/')
  (numerator, denominator) = (try number(above), try number(below else "1"))

  // 11/4SM is 1 1/4SM with its space lost, for all that anyone can tell.
  if below is not none and numerator >= denominator { return none }
  whole = if shape(before) == "9" { try number(before) } else { 0 }
  meters = (whole * denominator + numerator) * millimeters_a_mile / (denominator * 1000)
  Amount.of(min(clear_visibility, meters))
}

// Only a broken or overcast layer is a ceiling, or a sky that can't be seen.
pub fn read_cloud(word: Str) -> Amount? {
  if word is "CAVOK" | "NSC" | "NCD" | "SKC" | "CLR" { return no_ceiling }
  if word == "VV///" { return 0 }
  for (cover, is_ceiling) in [
    ("FEW", false), ("SCT", false), ("BKN", true), ("OVC", true), ("VV", true),
  ] {
    rest = word.strip_prefix(cover) else continue
    if shape(rest) is not "999" | "999CB" | "999TCU" | "999///" { return none }
    return if is_ceiling { Amount.of((try number(rest[..3])) * 100) } else { no_ceiling }
  }

  none
}

// An automatic station writes slashes for a cover or a height that it couldn't measure, or for
// both. A missing visibility, weather or temperature has fewer slashes than a layer, and no CB or
// TCU.
pub fn may_be_ceiling(word: Str) -> Bool {
  ["BKN", "OVC", "VV", "///999"].any(it => shape(word).starts_with(it))
    or word is "//////" | "//////CB" | "//////TCU" | "/////////" | "///CB" | "///TCU"
}

// Whether this is a wind, a visibility or cloud, or the NIL or CNL that stands in place of them
// all.
pub fn states_conditions(word: Str) -> Bool {
  word is "NIL" | "CNL"
    or read_wind(word) is not none
    or read_visibility(word, "") is not none
    or read_cloud(word) is not none
}

// Whether this is a sound group that isn't scored, such as a temperature or a phenomenon.
pub fn is_unscored(word: Str) -> Bool {
  form = shape(word)
  unscored_shapes.words().list().has(form)
    or ["R99", "TX9", "TXM", "TN9", "TNM", "WS9", "//", "9999N", "9999S", "9999E", "9999W"].any(
      it => form.starts_with(it)
    )
    or spells_phenomena(without_strength(word))
}

// Whether this joins phenomena that can come together, as FZFG does. SAVC only spells two.
pub fn is_compound_phenomenon(word: Str) -> Bool {
  letters = without_strength(word)
  letters.size > 2
    and spells_phenomena(letters)
    and leading_phenomena.words().list().any(it => letters.starts_with(it))
}

fn without_strength(word: Str) -> Str {
  word.strip_prefix("+") else word.strip_prefix("-") else word
}

fn spells_phenomena(letters: Str) -> Bool {
  not letters.is_empty()
    and letters.bytes.chunks(2).all(pair => phenomena.words().list().any(it => it.bytes == pair))
}
