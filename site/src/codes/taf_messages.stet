// Cuts a paste of TAFs into messages, and tells those that are meant as TAFs from the rest.
//
// A message has a heading and then a body. Once it has a body, it ends at the next sign of another
// message. The other one begins at its own heading, which may be some words before that sign.
import ./groups { is_period, is_stamp, read_wind, states_conditions }
import ./headings {
  code_in, find_heading, find_heading_of_period, find_labels, has_only_short_words, is_sure_code,
}
import ./words { words_of }

// `strays` has the words of every message that's no TAF.
pub data Messages { tafs: List<List<Text>> = [], strays: List<Text> = [] }

pub fn split_messages(text: Str, airfield: Str) -> Messages {
  (words, places) = lay_out(text)
  starts = find_starts(words, places, airfield)
  var messages = Messages {}
  for i, start in starts {
    message = words[start..starts.get(i + 1) else words.size]
    if is_meant_as_taf(message, airfield, messages.tafs.is_empty()) {
      messages.tafs.push(message.list())
    } else {
      messages.strays.extend(message)
    }
  }

  messages
}

// Whether a message that has this word is under way, and isn't just a bulletin's header.
pub fn is_body(word: Str) -> Bool {
  is_stamp(word) or is_period(word) or read_wind(word) is not none
}

// Where a word's line begins among the words of a paste, and where its part begins and ends. Equals
// signs divide a paste into parts, and each part begins a line.
data Place { line_start: Size, part_start: Size, part_end: Size }

// The words of a paste, and the place of each.
fn lay_out(text: Str) -> (List<Text>, List<Place>) {
  var words = List<Text>(), places = List<Place>()
  for part in text.split('=') {
    lines = part.lines().map(line => words_of(line))
    part_start = words.size
    part_end = part_start + lines.sum(line => line.size)
    for line in take lines {
      places.grow_by(line.size, Place { line_start: words.size, part_start, part_end })
      words.append(line)
    }
  }

  (words, places)
}

fn find_starts(words: [Text], places: [Place], airfield: Str) -> List<Size> {
  var starts: List<Size> = [0], has_body = false, is_in_remarks = false
  for i, word in words {
    if has_body
        and sign_at(words, i, places[i], airfield, is_in_remarks) is some(sign)
        and find_start(sign, words[..i], places[i].line_start) is some(start)
        and start > starts[starts.size - 1] {
      starts.push(start)
      (has_body, is_in_remarks) = (false, false)
    }

    if is_body(word) { has_body = true }
    if word == "RMK" { is_in_remarks = true }
  }

  starts
}

// What shows that a word is another message's.
type Sign = after_equals | keyword | own_code | time | period

fn sign_at(words: [Text], i: Size, place: Place, airfield: Str, is_in_remarks: Bool) -> Sign? {
  (word, next) = (words[i], words[i + 1..min(i + 3, place.part_end)])
  if i == place.part_start { return :after_equals }
  if word == "TAF" { return :keyword }
  if next.any(it => is_period(it)) and code_in(word) == airfield { return :own_code }

  // A time in a remark is no heading's, unless a period follows it.
  if is_stamp(word) and (not is_in_remarks or (next is [first, ..] and is_period(first))) {
    return :time
  }

  // A note such as AMD NOT SKED 0812/0818 has no weather.
  if is_period(word) and next.any(it => states_conditions(it)) { return :period }
  none
}

// Where a message begins among the words before its sign, whose own line begins at `line_start`.
// A period with no code before it is a change's, and begins none.
fn find_start(sign: Sign, before: [Text], line_start: Size) -> Size? {
  match sign {
    :after_equals => before.size
    :keyword | :own_code => find_row(before, line_start) else find_labels(before)
    :time =>
      find_row(before, line_start) else find_heading(before, line_start) else find_labels(before)
    :period => find_heading_of_period(before, line_start)
  }
}

// A row of an export may give its airfield first, and then a date. All of that is heading.
fn find_row(before: [Text], line_start: Size) -> Size? {
  line = before[line_start..]
  if not is_sure_code(try line.first()) or line.any(it => is_body(it)) { return none }
  find_labels(before[..line_start])
}

// Once there's been a TAF, a period alone doesn't make another, since it may be that of a change
// such as INTER.
fn is_meant_as_taf(words: [Text], airfield: Str, is_first: Bool) -> Bool {
  if words.has("TAF") and words.any(it => is_body(it)) { return true }
  heading = words[..words.find_where(it => is_period(it)) else return false]
  is_first
    or heading.any(it => is_stamp(it) or code_in(it) == airfield)
    or find_heading_of_period(heading, 0) is not none
    or has_only_short_words(heading)
}
