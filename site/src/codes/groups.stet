// Reads the groups that TAFs and METARs share, such as 27015G25KT, 0800 and BKN004.
import time
import ../rules/clock { Time, minutes_a_day }
import ../rules/weather { Amount, PerElement, no_ceiling }

// Why a forecast or a report can't be used, in words for whoever pasted it.
pub data Unreadable { reason: Text }

// `unread` has the words that may be mistakes. Those that just aren't scored, such as the
// temperature, are passed over.
pub data Conditions { amounts: PerElement<Amount?>, unread: List<Text> }

// The codes say no more of any visibility than that it's at least this.
pub const clear_visibility = 10_000

const millimeters_a_mile = 1_609_344
const meters_a_sea_mile = 1852

// Only a qualifier or a kind of precipitation has other weather after it in one word.
const leading_phenomena = "VC RE MI BC PR DR BL SH TS FZ DZ RA SN SG IC PL GR GS UP"
const phenomena = "{leading_phenomena} BR FG FU VA DU SA HZ PY PO SQ FC SS DS"

const unscored_shapes =
  "AUTO COR NSW WS ALL RWY 99/99 M99/99 99/M99 M99/M99 99/ M99/ Q9999 A9999 999V999"

// The text in capitals, with plain spaces between its words. Each word stays at the same byte.
pub fn spaced(text: Str) -> Text { text.upper_ascii().replace("=", " ").replace("\u{a0}", "  ") }

pub fn words_of(text: Str) -> List<Text> {
  spaced(text).words().list().flat_map(word => part_from_time(word))
}

// A time is a word of its own even if only punctuation comes before it, as in EGLL,070650Z.
fn part_from_time(word: Str) -> List<Text> {
  for ending in ["999999Z", "9999/9999"] {
    at = word.size - ending.size
    if at > 0
        and shape(word).ends_with(ending)
        and not is_plain(word[at - 1])
        and not is_unscored(word) {
      return [word[..at], word[at..]]
    }
  }

  [word]
}

fn is_plain(c: u8) -> Bool { c is 'A'..='Z' | '0'..='9' }

// The runs of letters and digits in a word.
pub fn pieces(word: Str) -> List<Text> {
  word.bytes
    .map(c => if is_plain(c) { c } else { ' ' })
    .utf8_lossy()
    .words()
    .list()
    .map(it => copy it)
}

// A word with each digit made a 9, so that 071150Z has the shape 999999Z.
pub fn shape(word: Str) -> Text {
  var found = ""
  for c in word.chars {
    found.push_char(if c.is_digit() { '9' } else { c })
  }

  found
}

pub fn is_period(word: Str) -> Bool { shape(word) == "9999/9999" }

// Whether this is the time at which a report or a forecast was issued.
pub fn is_stamp(word: Str) -> Bool { shape(word) == "999999Z" }

// Reads a day of the month and a time, as ddhh or ddhhmm. It's none if the day isn't near `date`.
pub fn read_time(digits: Str, date: time.Date) -> Time? {
  (day, clock) = try read_day_and_clock(digits)
  days_later = try [0, 1, -1, 2, -2, 3].first_where(days => date.plus_days(days)?.day == day)
  Time.of(days_later * minutes_a_day + clock)
}

// The same, as a day of any month and the minutes since its midnight.
pub fn read_day_and_clock(digits: Str) -> (Int, Int)? {
  if shape(digits) is not "9999" | "999999" { return none }
  (day, hour) = (try number(digits[..2]), try number(digits[2..4]))
  minute = number(digits[4..]) else 0
  if day < 1 or day > 31 or minute > 59 or hour * 60 + minute > minutes_a_day { return none }
  (day, hour * 60 + minute)
}

// Canada letters its corrections, from CCA. Elsewhere they're all marked COR.
pub fn read_correction(word: Str) -> Int? {
  if word == "COR" { return 1 }
  letter = try word.strip_prefix("CC")
  if letter.size == 1 and letter[0] is 'A'..='Z' { Int(letter[0] - 'A') + 1 } else { none }
}

fn number(digits: Str) -> Int? {
  if digits.size > 5 { return none }
  digits.parse_digits(10)
}

// The strongest wind, which is the gust if there is one, to the nearest knot.
pub fn read_wind(word: Str) -> Amount? {
  for (unit, meters_an_hour) in [("KT", meters_a_sea_mile), ("MPS", 3600), ("KMH", 1000)] {
    body = word.strip_suffix(unit) else continue
    if not ["999", "VRB", "///"].any(direction => shape(body).starts_with(direction)) {
      return none
    }

    (mean, gust) = body[3..].cut('G')
    speed = max(try read_speed(mean), try read_speed(gust else mean))
    return Amount.of((speed * meters_an_hour + meters_a_sea_mile / 2) / meters_a_sea_mile)
  }

  none
}

fn read_speed(text: Str) -> Int? {
  digits = text.strip_prefix("P") else text
  if shape(digits) is "99" | "999" { number(digits) } else { none }
}

// A visibility in miles may be two words, as in 1 1/2SM, so this is also given the word before.
pub fn read_visibility(word: Str, before: Str) -> Amount? {
  if word is "9999" | "9999NDV" | "CAVOK" | "P6SM" { return clear_visibility }
  if shape(word) is "9999" | "9999NDV" { return Amount.of(try number(word[..4])) }
  miles = try word.strip_suffix("SM")
  (above, below) = (miles.strip_prefix("M") else miles).cut('/')
  (numerator, denominator) = (try number(above), try number(below else "1"))

  // 11/4SM is 1 1/4SM with its space lost, for all that anyone can tell.
  if below is not none and numerator >= denominator { return none }
  whole = if shape(before) == "9" { try number(before) } else { 0 }
  meters = (whole * denominator + numerator) * millimeters_a_mile / (denominator * 1000)
  Amount.of(min(clear_visibility, meters))
}

// Only a broken or overcast layer is a ceiling, or a sky that can't be seen.
fn read_cloud(word: Str) -> Amount? {
  if word is "CAVOK" | "NSC" | "NCD" | "SKC" | "CLR" { return no_ceiling }
  if word == "VV///" { return 0 }
  for (cover, is_ceiling) in [
    ("FEW", false), ("SCT", false), ("BKN", true), ("OVC", true), ("VV", true),
  ] {
    rest = word.strip_prefix(cover) else continue
    if shape(rest) is not "999" | "999CB" | "999TCU" | "999///" { return none }
    return if is_ceiling { Amount.of((try number(rest[..3])) * 100) } else { no_ceiling }
  }

  none
}

// An automatic station writes slashes for a cover or a height that it couldn't measure, or for
// both. A missing visibility, weather or temperature has fewer slashes than a layer, and no CB or
// TCU.
fn may_be_ceiling(word: Str) -> Bool {
  ["BKN", "OVC", "VV", "///999"].any(it => shape(word).starts_with(it))
    or word is "//////" | "//////CB" | "//////TCU" | "/////////" | "///CB" | "///TCU"
}

// Whether this says what the weather is, or that there's none to give.
pub fn gives_weather(word: Str) -> Bool {
  word is "NIL" | "CNL"
    or read_wind(word) is not none
    or read_visibility(word, "") is not none
    or read_cloud(word) is not none
}

fn without_strength(word: Str) -> Str {
  word.strip_prefix("+") else word.strip_prefix("-") else word
}

pub fn is_unscored(word: Str) -> Bool {
  form = shape(word)
  weather = without_strength(word)
  unscored_shapes.words().list().has(form)
    or ["R99", "TX9", "TXM", "TN9", "TNM", "WS9", "//", "9999N", "9999S", "9999E", "9999W"].any(
      it => form.starts_with(it)
    )
    or (not weather.is_empty()
      and weather.bytes.chunks(2).all(pair => phenomena.words().list().any(it => it.bytes == pair)))
}

// Whether this is weather that can happen, as FZFG is. SAVC only spells some.
pub fn is_weather(word: Str) -> Bool {
  is_unscored(word)
    and leading_phenomena.words().list().any(it => without_strength(word).starts_with(it))
}

// Six digits alone aren't a time, but a military TAF's icing or turbulence.
fn has_time(word: Str) -> Bool {
  form = shape(word)
  is_stamp(word) or form.ends_with("9999/9999") or (form.ends_with("999999") and form != "999999")
}

// A word such as INTER, TEMP0 or an airfield's code, as against a mistyped group such as BKN04.
fn is_unknown_heading(word: Str) -> Bool {
  name = pieces(word).first() else return false
  name.size >= 4
    and name.bytes.count(c => c.is_digit()) < 2
    and not is_unscored(word)
    and not is_unscored(name)
    and read_visibility(name, "") is none
}

// A report gives its temperature and pressure after all of its weather.
fn ends_conditions(word: Str) -> Bool {
  has_time(word)
    or is_unknown_heading(word)
    or shape(word) is "99/99" | "99/M99" | "M99/M99" | "Q9999" | "A9999"
}

// Weather opens with its wind, so another wind further on opens other weather.
fn find_second_wind(words: [Text]) -> Size? {
  further = (try words.find_where(word => read_wind(word) is not none)) + 2
  if further > words.size { return none }
  further + (try words[further..].find_where(word => read_wind(word) is not none))
}

// Any weather after the end of the conditions belongs to something else, such as a misspelled
// change or another report. So it's pointed out, and not read.
pub fn read_conditions(words: [Text]) -> Conditions {
  limit = find_second_wind(words) else words.size
  end = words[..limit].find_where(word => ends_conditions(word)) else limit
  own = read_groups(words[..end])
  Conditions { ..own, unread: own.unread + words[end..].filter(word => not is_unscored(word)) }
}

// A wind or its swing, even if that's mistyped or wasn't measured.
fn is_meant_as_wind(word: Str) -> Bool {
  form = shape(word)
  ["KT", "MPS", "KMH"].any(unit => word == unit or (word.contains(unit) and form.has('9')))
    or ["VRB", "999V", "/////"].any(it => form.starts_with(it))
    or (form.starts_with("99999") and not form.starts_with("999999"))
}

// A visibility comes straight after the wind, or first if there's no wind.
fn is_place_of_visibility(words: [Text], i: Int) -> Bool {
  if i > 0 { return is_meant_as_wind(words[i - 1]) }
  words.get(1).map(next => read_wind(next) is none) else true
}

// Four digits may as well be a time or a year, unless they're where a visibility goes. The lowest
// in one direction goes straight after the prevailing one.
fn is_stray_number(words: [Text], i: Int) -> Bool {
  is_lowest =
    i > 0 and shape(words[i - 1]) is "9999" | "9999NDV" and is_place_of_visibility(words, i - 1)
  shape(words[i]) == "9999"
    and words[i] != "9999"
    and not is_place_of_visibility(words, i)
    and not is_lowest
}

fn read_groups(words: [Text]) -> Conditions {
  var amounts: PerElement<Amount?> = PerElement { wind: none, visibility: none, cloud: none }
  var unread = List<Text>(), is_base_unknown = false
  for i, word in words {
    if is_stray_number(words, i) {
      unread.push(word)
      continue
    }

    wind = read_wind(word)
    visibility = read_visibility(word, if i > 0 { words[i - 1] } else { "" })
    cloud = read_cloud(word)
    if amounts.wind is none { amounts.wind = wind }

    // A second visibility is the lowest in one direction, and not the prevailing one.
    if amounts.visibility is none { amounts.visibility = visibility }
    if cloud is some(height) { amounts.cloud = min(height, amounts.cloud else no_ceiling) }

    is_whole_miles = shape(word) == "9" and words.get(i + 1) is some(next) and next.ends_with("SM")
    is_read = wind is not none or visibility is not none or cloud is not none or is_whole_miles
    if is_read { continue }
    if may_be_ceiling(word) or not is_unscored(word) { unread.push(word) }

    // Layers go from the lowest up, so one that comes after a ceiling makes no difference.
    if may_be_ceiling(word) and (amounts.cloud else no_ceiling) == no_ceiling {
      is_base_unknown = true
    }
  }

  if is_base_unknown { amounts.cloud = none }
  Conditions { amounts, unread }
}
