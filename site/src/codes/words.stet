// Cuts pasted text into words.
import ./groups { is_unscored, shape }

// The text in capitals, with plain spaces between its words. Each word stays at the same byte.
pub fn spaced(text: Str) -> Text { text.upper_ascii().replace("=", " ").replace("\u{a0}", "  ") }

pub fn words_of(text: Str) -> List<Text> {
  spaced(text).words().list().flat_map(word => part_from_time(word))
}

// A time is a word of its own even if only punctuation comes before it, as in EGLL,070650Z.
fn part_from_time(word: Str) -> List<Text> {
  for ending in ["999999Z", "9999/9999"] {
    at = word.size - ending.size
    if at > 0
        and shape(word).ends_with(ending)
        and not is_plain(word[at - 1])
        and not is_unscored(word) {
      return [word[..at], word[at..]]
    }
  }

  [word]
}

fn is_plain(c: u8) -> Bool { c is 'A'..='Z' | '0'..='9' }

// The runs of letters and digits in a word.
pub fn pieces(word: Str) -> List<Text> {
  word.bytes
    .map(c => if is_plain(c) { c } else { ' ' })
    .utf8_lossy()
    .words()
    .list()
    .map(it => copy it)
}
