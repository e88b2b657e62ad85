// Decides which words belong to the conditions of a report, or of one section of a TAF, and reads
// those.
import ../rules/weather { Amount, PerElement, no_ceiling }
import ./groups {
  is_stamp, is_unscored, may_be_ceiling, read_cloud, read_visibility, read_wind, shape,
}
import ./words { pieces }

// `unread` has the words that may be mistakes. Those that just aren't scored, such as the
// temperature, are passed over.
pub data Conditions { amounts: PerElement<Amount?>, unread: List<Text> }

// Any weather after the end of the conditions belongs to something else, such as a misspelled
// change or another report. So it's pointed out, and not read.
pub fn read_conditions(words: [Text]) -> Conditions {
  limit = find_second_wind(words) else words.size
  end = words[..limit].find_where(word => ends_conditions(word)) else limit
  own = read_groups(words[..end])
  Conditions { ..own, unread: own.unread + words[end..].filter(word => not is_unscored(word)) }
}

// Six digits alone aren't a time, but a military TAF's icing or turbulence.
fn has_time(word: Str) -> Bool {
  form = shape(word)
  is_stamp(word) or form.ends_with("9999/9999") or (form.ends_with("999999") and form != "999999")
}

// A word such as INTER, TEMP0 or an airfield's code, as against a mistyped group such as BKN04.
fn is_unknown_heading(word: Str) -> Bool {
  name = pieces(word).first() else return false
  name.size >= 4
    and name.bytes.count(c => c.is_digit()) < 2
    and not is_unscored(word)
    and not is_unscored(name)
    and read_visibility(name, "") is none
}

// A report gives its temperature and pressure after all of its weather.
fn ends_conditions(word: Str) -> Bool {
  has_time(word)
    or is_unknown_heading(word)
    or shape(word) is "99/99" | "99/M99" | "M99/M99" | "Q9999" | "A9999"
}

// Weather opens with its wind, so another wind further on opens other weather. One that's straight
// after the first doesn't. Nothing lies between them, so it's that wind again, as in other units.
fn find_second_wind(words: [Text]) -> Size? {
  first = try words.find_where(word => read_wind(word) is not none)
  repeat = first + 1
  for i in repeat + 1..words.size {
    if read_wind(words[i]) is not none { return i }
  }

  none
}

// A wind or its swing, even if that's mistyped or wasn't measured.
fn is_meant_as_wind(word: Str) -> Bool {
  form = shape(word)
  ["KT", "MPS", "KMH"].any(unit => word == unit or (word.contains(unit) and form.has('9')))
    or ["VRB", "999V", "/////"].any(it => form.starts_with(it))
    or (form.starts_with("99999") and not form.starts_with("999999"))
}

// A visibility comes straight after the wind, or first if there's no wind.
fn is_place_of_visibility(words: [Text], i: Int) -> Bool {
  if i > 0 { return is_meant_as_wind(words[i - 1]) }
  words.get(1).map(next => read_wind(next) is none) else true
}

// Four digits may as well be a time or a year, unless they're where a visibility goes. The lowest
// in one direction goes straight after the prevailing one.
fn is_stray_number(words: [Text], i: Int) -> Bool {
  is_lowest =
    i > 0 and shape(words[i - 1]) is "9999" | "9999NDV" and is_place_of_visibility(words, i - 1)
  shape(words[i]) == "9999"
    and words[i] != "9999"
    and not is_place_of_visibility(words, i)
    and not is_lowest
}

fn read_groups(words: [Text]) -> Conditions {
  var amounts: PerElement<Amount?> = PerElement { wind: none, visibility: none, cloud: none }
  var unread = List<Text>(), is_base_unknown = false
  for i, word in words {
    if is_stray_number(words, i) {
      unread.push(word)
      continue
    }

    wind = read_wind(word)
    visibility = read_visibility(word, if i > 0 { words[i - 1] } else { "" })
    cloud = read_cloud(word)
    if amounts.wind is none { amounts.wind = wind }

    // A second visibility is the lowest in one direction, and not the prevailing one.
    if amounts.visibility is none { amounts.visibility = visibility }
    if cloud is some(height) { amounts.cloud = min(height, amounts.cloud else no_ceiling) }

    is_whole_miles = shape(word) == "9" and words.get(i + 1) is some(next) and next.ends_with("SM")
    is_read = wind is not none or visibility is not none or cloud is not none or is_whole_miles
    if is_read { continue }
    if may_be_ceiling(word) or not is_unscored(word) { unread.push(word) }

    // Layers go from the lowest up, so one that comes after a ceiling makes no difference.
    if may_be_ceiling(word) and (amounts.cloud else no_ceiling) == no_ceiling {
      is_base_unknown = true
    }
  }

  if is_base_unknown { amounts.cloud = none }
  Conditions { amounts, unread }
}
