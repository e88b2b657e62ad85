// Reads all the TAFs in a paste, and sets aside those that the shift has no use for.
import ../rules/series { Bulletin }
import ../rules/shift { Shift }
import ./groups {
  Unreadable, is_period, is_stamp, is_unknown_heading, read_correction, read_wind, words_of,
}
import ./taf { Received, is_fit_for, no_period, read_taf_for }

pub data Paste {
  bulletins: List<Bulletin> = [],
  skipped: List<Text> = [],  // A sentence for each TAF that's left out.
  chances: List<Text> = [],
  unread: List<Text> = [],
}

// `received` is none if the TAF has no minute of the shift.
data Entry { number: Int, name: Text, received: Received? }

// Of the TAFs that have one issue time, the latest correction stands, and of equals the last.
pub fn read_tafs(text: Str, shift: Shift) -> Paste {
  claim if succeeds { result.bulletins.all(it => is_fit_for(it, shift.hours)) }

  (tafs, strays) = sort_out(split_messages(text, shift.airfield), shift.airfield)
  if tafs.is_empty() { fail Unreadable { reason: no_period } }
  var entries = List<Entry>()
  for index, words in tafs {
    invariant entries.all(it => if it.received is some(found) {
      is_fit_for(found.bulletin, shift.hours)
    })

    name = "TAF {index + 1} ({heading_text(words)})"
    received = read_taf_for(words, shift) catch e {
      if tafs.size == 1 { fail e }
      fail Unreadable { reason: "{name} is refused, so none is added. {e.reason}" }
    }

    entries.push(Entry { number: index + 1, name, received })
  }

  var paste = Paste {}
  for entry in entries {
    received = entry.received else {
      paste.skipped.push("{entry.name} is left out. It has no minute of this shift.")
      continue
    }

    if better_than(entry.number, received, entries) is some(better) {
      paste.skipped.push("{entry.name} is left out. TAF {better} is used for that issue time.")
      continue
    }

    paste.bulletins.push(received.bulletin)
    paste.chances.extend(received.left_out)
    paste.unread.extend(received.unread)
  }

  paste.unread.extend(strays)
  paste
}

// The number of the TAF that stands for this one's issue time, if that's another.
fn better_than(number: Int, received: Received, entries: [Entry]) -> Int? {
  ranks = entries.filter_map(entry => {
    other = try entry.received
    if other.bulletin.issued != received.bulletin.issued { return none }
    (other.correction, entry.number)
  })

  (_, best) = try ranks.max()
  if best == number { none } else { best }
}

// A TAF's words from after "TAF" to its period, or to its issue time if its period is damaged.
fn heading_text(words: [Text]) -> Text {
  end = words.find_where(word => is_body(word)) else return words.join(" ")
  has_period = is_stamp(words[end]) and words.get(end + 1) is some(next) and is_period(next)
  start = words[..end].find_last_where(word => word == "TAF").map(it => it + 1) else 0
  words[start..end + if has_period { 2 } else { 1 }].join(" ")
}

// Whether a message that has this word is under way, and isn't just a bulletin's header.
fn is_body(word: Str) -> Bool {
  is_stamp(word) or is_period(word) or read_wind(word) is not none
}

// A message ends at an equals sign, or at the heading of another.
fn split_messages(text: Str, airfield: Str) -> List<List<Text>> {
  var messages = List<List<Text>>(), message = List<Text>()
  var has_begun = false, is_remark = false
  for part in text.split('=') {
    words = words_of(part)
    for i, word in words {
      if has_begun and opens_message(word, words[i + 1..], airfield, is_remark) {
        // The words that lead up to it go with it, as AMD EGLL does with an issue time.
        cut = message.find_last_where(it => not leads_up(it, word)).map(it => it + 1) else 0
        messages.push(message[..cut].list())
        message.remove_range(0, cut)
        (has_begun, is_remark) = (false, false)
      }

      message.push(word)
      if is_body(word) { has_begun = true }
      if word == "RMK" { is_remark = true }
    }

    if has_begun {
      messages.push(replace(edit message, []))
      (has_begun, is_remark) = (false, false)
    }
  }

  messages.push(message)
  messages
}

// A time in a remark is no heading, unless a period follows it.
fn opens_message(word: Str, rest: [Text], airfield: Str, is_remark: Bool) -> Bool {
  if is_stamp(word) {
    return not is_remark or (rest.first() is some(next) and is_period(next))
  }

  word == "TAF" or (word == airfield and rest[..min(rest.size, 2)].any(it => is_period(it)))
}

fn leads_up(word: Str, opener: Str) -> Bool {
  word is "AMD" | "METAR" | "SPECI"
    or read_correction(word) is not none
    or (is_stamp(opener) and word.size == 4 and is_unknown_heading(word))
}

// The messages that are meant as TAFs, and the words of all the others. Once there's been a TAF, a
// period alone doesn't make another, since it may be that of a change such as INTER.
fn sort_out(messages: [List<Text>], airfield: Str) -> (List<List<Text>>, List<Text>) {
  var tafs = List<List<Text>>(), strays = List<Text>()
  for words in messages {
    is_named = words.any(it => it == "TAF") and words.any(it => is_body(it))
    is_headed = words.find_where(it => is_period(it)) is some(at)
      and (tafs.is_empty()
        or words[..at].any(it => is_stamp(it) or it == airfield)
        or words[..at].all(it => it.size <= 4))
    if is_named or is_headed { tafs.push(words) } else { strays.extend(words) }
  }

  (tafs, strays)
}
