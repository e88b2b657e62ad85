// Reads all the TAFs in a paste, and sets aside those that the shift has no use for.
import ../rules/series { Bulletin }
import ../rules/shift { Shift }
import ./groups { is_compound_phenomenon, is_period, is_stamp, read_wind, states_conditions }
import ./unreadable { Unreadable }
import ./words { words_of }
import ./headings { airfield_in, code_in, find_heading, find_labels }
import ./outline { no_period }
import ./taf { Taf, is_fit_for, read_taf }

pub data TafPaste {
  bulletins: List<Bulletin> = [],
  skipped: List<Text> = [],  // A sentence for each TAF that isn't used.
  chances: List<Text> = [],  // The PROB groups of those that are.
  unread: List<Text> = [],   // The words that weren't understood.
}

// `taf` is none if the TAF has no minute of the shift.
data Entry { number: Int, name: Text, taf: Taf? }

// Of the TAFs that have one issue time, the latest correction stands, and of equals the last.
pub fn read_tafs(text: Str, shift: Shift) -> TafPaste {
  claim if succeeds { result.bulletins.all(it => is_fit_for(it, shift.hours)) }

  (tafs, strays) = sort_out(split_messages(text, shift.airfield), shift.airfield)
  if tafs.is_empty() { fail Unreadable { reason: no_period } }
  var entries = List<Entry>()
  for index, words in tafs {
    invariant entries.all(it => if it.taf is some(taf) { is_fit_for(taf.bulletin, shift.hours) })

    name = "TAF {index + 1} ({heading_text(words)})"
    taf = read_taf(words, shift) catch e {
      if tafs.size == 1 { fail e }
      fail Unreadable { reason: "{name} is refused, so none is added. {e.reason}" }
    }

    entries.push(Entry { number: index + 1, name, taf })
  }

  var paste = TafPaste {}
  for entry in entries {
    taf = entry.taf else {
      paste.skipped.push("{entry.name} is left out. It has no minute of this shift.")
      continue
    }

    if better_than(entry.number, taf, entries) is some(better) {
      paste.skipped.push("{entry.name} is left out. TAF {better} is used for that issue time.")
      continue
    }

    paste.bulletins.push(taf.bulletin)
    paste.chances.extend(taf.chances)
    paste.unread.extend(taf.unread)
  }

  paste.unread.extend(strays)
  paste
}

// The number of the TAF that stands for this one's issue time, if that's another.
fn better_than(number: Int, taf: Taf, entries: [Entry]) -> Int? {
  ranks = entries.filter_map(entry => {
    other = try entry.taf
    if other.bulletin.issued != taf.bulletin.issued { return none }
    (other.correction, entry.number)
  })

  (_, best) = try ranks.max()
  if best == number { none } else { best }
}

// A TAF's words from after "TAF" to its period, or to its issue time if its period is damaged.
fn heading_text(words: [Text]) -> Text {
  end = words.find_where(word => is_body(word)) else return words.join(" ")
  has_period = is_stamp(words[end]) and words.get(end + 1) is some(next) and is_period(next)
  start = words[..end].find_last_where(word => word == "TAF").map(it => it + 1) else 0
  words[start..end + if has_period { 2 } else { 1 }].join(" ")
}

// Whether a message that has this word is under way, and isn't just a bulletin's header.
fn is_body(word: Str) -> Bool {
  is_stamp(word) or is_period(word) or read_wind(word) is not none
}

// A message ends at an equals sign, or at the heading of another.
fn split_messages(text: Str, airfield: Str) -> List<List<Text>> {
  var messages = List<List<Text>>(), message = List<Text>()
  var has_begun = false, is_remark = false
  for part in text.split('=') {
    lines = part.lines().map(line => words_of(line))
    words = lines.flat_map(line => line)
    columns = lines.flat_map(line => List.filled_by(line.size, i => i))
    for i, word in words {
      on_line = min(columns[i], message.size)
      if has_begun and find_next(message, on_line, words[i..], airfield, is_remark) is some(cut) {
        messages.push(message[..cut].list())
        message.remove_range(0, cut)
        (has_begun, is_remark) = (false, false)
      }

      message.push(word)
      if is_body(word) { has_begun = true }
      if word == "RMK" { is_remark = true }
    }

    if has_begun {
      messages.push(replace(edit message, []))
      (has_begun, is_remark) = (false, false)
    }
  }

  messages.push(message)
  messages
}

// If the first word of `rest` opens another message, this is where that one's heading begins in the
// message so far, as AMD EGLL comes before an issue time. The last `on_line` words share its line.
fn find_next(
  message: [Text],
  on_line: Size,
  rest: [Text],
  airfield: Str,
  is_remark: Bool,
) -> Size? {
  (word, after) = (rest[0], rest[1..min(rest.size, 3)])
  if is_period(word) {
    // A note such as AMD NOT SKED 0812/0818 has no weather.
    return if after.any(it => states_conditions(it)) {
      find_heading_of_period(message, on_line)
    } else {
      none
    }
  }

  // A time in a remark is no heading, unless a period follows it.
  opens = if is_stamp(word) {
    not is_remark or (after.first() is some(next) and is_period(next))
  } else {
    word == "TAF" or (code_in(word) == airfield and after.any(it => is_period(it)))
  }

  if not opens { return none }

  // A row of an export may give its airfield first, and then a date.
  line = message[message.size - on_line..]
  if line is [first, ..]
      and code_in(first) is not none
      and not is_compound_phenomenon(first)
      and not line.any(it => is_body(it)) {
    return find_labels(message[..message.size - on_line])
  }

  (if is_stamp(word) { find_heading(message, message.size - on_line) } else { none })
    else find_labels(message)
}

const misspelled_changes = "TEMP TEMO TEPO TMPO BECM BECG BEMG BCMG INTR PROB"

// A TAF's issue time may be missing or miswritten, and then its code is found from its period.
fn find_heading_of_period(words: [Text], on_line: Size) -> Size? {
  last = try words.last()
  if is_stamp(last) { return none }
  end = if last[0].is_digit() and code_in(last) is none { words.size - 1 } else { words.size }
  start = try find_heading(words[..end], words.size - on_line)
  code = try airfield_in(words[start..end])
  if misspelled_changes.words().list().has(code) { none } else { start }
}

// The messages that are meant as TAFs, and the words of all the others. Once there's been a TAF, a
// period alone doesn't make another, since it may be that of a change such as INTER.
fn sort_out(messages: [List<Text>], airfield: Str) -> (List<List<Text>>, List<Text>) {
  var tafs = List<List<Text>>(), strays = List<Text>()
  for words in messages {
    is_named = words.any(it => it == "TAF") and words.any(it => is_body(it))
    is_headed = words.find_where(it => is_period(it)) is some(at)
      and (tafs.is_empty()
        or words[..at].any(it => is_stamp(it) or code_in(it) == airfield)
        or find_heading_of_period(words[..at], at) is not none
        or words[..at].all(it => it.size <= 4))
    if is_named or is_headed { tafs.push(words) } else { strays.extend(words) }
  }

  (tafs, strays)
}
