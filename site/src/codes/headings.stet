// Finds where the heading of a TAF or a report begins, and the airfield and the issue time in it.
import ./groups {
  is_compound_phenomenon, is_stamp, is_unscored, read_correction, read_visibility, shape,
}
import ./words { pieces }

const code_size = 4

// The last airfield's code in a word, whatever it spells and whatever punctuation touches it.
pub fn code_in(word: Str) -> Text? {
  // A group such as TX05/0814Z only looks as if it had one.
  if shape(word).has('9') and is_unscored(word) { return none }

  // Four digits and P6SM aren't codes. A few begin with a digit, but so does the end of 09:20AM.
  pieces(word).last_where(
    it => it.size == code_size
      and it != "AUTO"
      and read_visibility(it, "") is none
      and (it == word or not it[0].is_digit())
  )
}

// Whether this is a code even if it's away from its time, where FZFG would be weather.
pub fn is_sure_code(word: Str) -> Bool {
  code_in(word) is not none and not is_compound_phenomenon(word)
}

pub fn airfield_in(heading: [Text]) -> Text? { heading.filter_map(word => code_in(word)).pop() }

// The word that's meant as a TAF's issue time, however it's miswritten. A bulletin's header may
// have a time of its own, but that comes before "TAF", or else before the code's place.
pub fn stamp_in(heading: [Text]) -> Text? {
  start = heading.find_last_where(word => word == "TAF")
    else heading.find_last_where(word => fits_place_of_code(word) or code_in(word) is not none)
    else 0
  heading[start..].last_where(word => {
    ends_with_code = code_in(word) is some(code) and pieces(word).last() == code
    (word.ends_with("Z") or shape(word).contains("9"))
      and not fits_place_of_code(word)
      and not ends_with_code
  })
}

// A word of a code's size is too short for an issue time, even a miswritten one. So if it's no code
// either, as a header's 2027 or 1100 isn't, it's passed over as one, and doesn't refuse the TAF.
fn fits_place_of_code(word: Str) -> Bool { word.size == code_size }

// Whether these words could be a heading that has no time. Its code and its labels, such as AMD,
// are all shorter than the name of a change, such as INTER or TEMPO.
pub fn has_only_short_words(words: [Text]) -> Bool { words.all(word => word.size <= code_size) }

// A word that may stand on either side of a code. Slashes are weather that wasn't measured.
fn is_label(word: Str) -> Bool {
  word is "AMD" | "METAR" | "SPECI"
    or read_correction(word) is not none
    or (pieces(word).is_empty() and not word.starts_with("//"))
}

// Where the labels begin that these words end with.
pub fn find_labels(words: [Text]) -> Size {
  words.find_last_where(word => not is_label(word)).map(it => it + 1) else 0
}

// Where a heading begins, if the words before a time end with a code. The time's own line begins at
// `line_start`. A phenomenon such as FZFG that's above that line ends another message.
pub fn find_heading(words: [Text], line_start: Size) -> Size? {
  at = try words.find_last_where(word => not is_label(word))
  is_code = if at < line_start { is_sure_code(words[at]) } else { code_in(words[at]) is not none }
  if is_code { find_labels(words[..at]) } else { none }
}

const misspelled_changes = "TEMP TEMO TEPO TMPO BECM BECG BEMG BCMG INTR PROB"

// The same for the words before the period of a TAF whose issue time is missing or miswritten.
pub fn find_heading_of_period(words: [Text], line_start: Size) -> Size? {
  last = try words.last()
  if is_stamp(last) { return none }
  is_miswritten_time = last[0].is_digit() and code_in(last) is none
  before = if is_miswritten_time { words[..words.size - 1] } else { words }
  start = try find_heading(before, line_start)
  code = try airfield_in(before[start..])
  if misspelled_changes.words().list().has(code) { none } else { start }
}
