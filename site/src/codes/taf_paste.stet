// Reads all the TAFs in a paste, and sets aside those that the shift has no use for.
import ../rules/series { Bulletin }
import ../rules/shift { Shift }
import ./groups { is_period, is_stamp }
import ./outline { no_period }
import ./taf { Taf, is_fit_for, read_taf }
import ./taf_messages { Messages, is_body, split_messages }
import ./unreadable { Unreadable }

pub data TafPaste {
  bulletins: List<Bulletin> = [],
  skipped: List<Text> = [],  // A sentence for each TAF that isn't used.
  chances: List<Text> = [],  // The PROB groups of those that are.
  unread: List<Text> = [],   // The words that weren't understood.
}

// `taf` is none if the TAF has no minute of the shift.
data Entry { number: Int, name: Text, taf: Taf? }

// Of the TAFs that have one issue time, the latest correction stands, and of equals the last.
pub fn read_tafs(text: Str, shift: Shift) -> TafPaste {
  claim if succeeds { result.bulletins.all(it => is_fit_for(it, shift.hours)) }

  Messages { tafs, strays } = split_messages(text, shift.airfield)
  if tafs.is_empty() { fail Unreadable { reason: no_period } }
  var entries = List<Entry>()
  for index, words in tafs {
    invariant entries.all(it => if it.taf is some(taf) { is_fit_for(taf.bulletin, shift.hours) })

    name = "TAF {index + 1} ({heading_text(words)})"
    taf = read_taf(words, shift) catch e {
      if tafs.size == 1 { fail e }
      fail Unreadable { reason: "{name} is refused, so none is added. {e.reason}" }
    }

    entries.push(Entry { number: index + 1, name, taf })
  }

  var paste = TafPaste {}
  for entry in entries {
    taf = entry.taf else {
      paste.skipped.push("{entry.name} is left out. It has no minute of this shift.")
      continue
    }

    if better_than(entry.number, taf, entries) is some(better) {
      paste.skipped.push("{entry.name} is left out. TAF {better} is used for that issue time.")
      continue
    }

    paste.bulletins.push(taf.bulletin)
    paste.chances.extend(taf.chances)
    paste.unread.extend(taf.unread)
  }

  paste.unread.extend(strays)
  paste
}

// The number of the TAF that stands for this one's issue time, if that's another.
fn better_than(number: Int, taf: Taf, entries: [Entry]) -> Int? {
  ranks = entries.filter_map(entry => {
    other = try entry.taf
    if other.bulletin.issued != taf.bulletin.issued { return none }
    (other.correction, entry.number)
  })

  (_, best) = try ranks.max()
  if best == number { none } else { best }
}

// A TAF's words from after "TAF" to its period, or to its issue time if its period is damaged.
fn heading_text(words: [Text]) -> Text {
  end = words.find_where(word => is_body(word)) else return words.join(" ")
  has_period = is_stamp(words[end]) and words.get(end + 1) is some(next) and is_period(next)
  start = words[..end].find_last_where(word => word == "TAF").map(it => it + 1) else 0
  words[start..end + if has_period { 2 } else { 1 }].join(" ")
}
