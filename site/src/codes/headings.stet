// Finds the airfield that a TAF or a report is headed with.
import ./groups { is_compound_phenomenon, is_unscored, read_correction, read_visibility, shape }
import ./words { pieces }

// The last airfield's code in a word, whatever it spells and whatever punctuation touches it.
pub fn code_in(word: Str) -> Text? {
  // A group such as TX05/0814Z only looks as if it had one.
  if shape(word).has('9') and is_unscored(word) { return none }

  // Four digits and P6SM aren't codes. A few begin with a digit, but so does the end of 09:20AM.
  pieces(word).last_where(
    it => it.size == 4
      and it != "AUTO"
      and read_visibility(it, "") is none
      and (it == word or not it[0].is_digit())
  )
}

pub fn airfield_in(heading: [Text]) -> Text? { heading.filter_map(word => code_in(word)).pop() }

// A word that may stand on either side of a code. Slashes are weather that wasn't measured.
fn is_label(word: Str) -> Bool {
  word is "AMD" | "METAR" | "SPECI"
    or read_correction(word) is not none
    or (pieces(word).is_empty() and not word.starts_with("//"))
}

// Where the labels begin that these words end with.
pub fn find_labels(words: [Text]) -> Size {
  words.find_last_where(word => not is_label(word)).map(it => it + 1) else 0
}

// Where a heading begins, if the words before a time end with a code. The time's own line begins at
// `line_start`. A phenomenon such as FZFG that's above that line ends another message.
pub fn find_heading(words: [Text], line_start: Size) -> Size? {
  at = try words.find_last_where(word => not is_label(word))
  if code_in(words[at]) is none { return none }
  if at < line_start and is_compound_phenomenon(words[at]) { return none }
  find_labels(words[..at])
}
