// Cuts a paste of METARs into messages, each of which is meant as one report.
//
// A message begins with each paragraph. Within a paragraph, one begins at each line that has a
// time, or at that time's heading if it ends the line above, unless the time is a remark's.
import unicode
import ./groups { is_stamp, states_conditions }
import ./headings { code_in, find_heading }
import ./words { words_of }

pub data Message { line_number: Int, words: List<Text> }

pub fn split_messages(text: Str, airfield: Str) -> List<Message> {
  var messages = List<Message>()
  for paragraph in split_paragraphs(text) {
    starts = find_starts(paragraph, airfield)
    for i, start in starts {
      end = starts.get(i + 1)?.at else paragraph.words.size
      messages.push(Message {
        line_number: start.line_number,
        words: paragraph.words[start.at..end].list(),
      })
    }
  }

  messages
}

// Lines that a report may wrap over. Each line is a range of the paragraph's words.
data Paragraph { words: List<Text> = [], lines: List<Line> = [] }
data Line { number: Int, from: Size, to: Size }

fn Paragraph.add_line(edit self, number: Int, text: Str) {
  from = @words.size
  @words.append(words_of(text))
  @lines.push(Line { number, from, to: @words.size })
}

// A paragraph ends at a blank line, or at an equals sign that ends a line or a wrapped report.
fn split_paragraphs(text: Str) -> List<Paragraph> {
  var paragraphs = List<Paragraph>(), paragraph = Paragraph {}
  for index, written in text.lines() {
    var line = unicode.trim(written)
    if not paragraph.lines.is_empty() and cut_between_reports(line) is some((ending, next)) {
      paragraph.add_line(index + 1, ending)
      paragraphs.push(replace(edit paragraph, Paragraph {}))
      line = next
    }

    if not line.is_empty() { paragraph.add_line(index + 1, line) }
    if line.is_empty() or line.ends_with("=") {
      paragraphs.push(replace(edit paragraph, Paragraph {}))
    }
  }

  paragraphs.push(paragraph)
  paragraphs.retain(it => not it.lines.is_empty())
  paragraphs
}

// The two sides of a line that has the last groups of one report, an equals sign and the next
// report.
fn cut_between_reports(line: Str) -> (Str, Str)? {
  (ending, some(next)) = line.cut('=') else return none
  if not has_time(words_of(next)) { return none }
  groups = words_of(ending)
  if has_time(groups) or not groups.any(word => states_conditions(word)) { return none }
  (ending, next)
}

// A place among a paragraph's words, and the line by which a message that begins there is known.
data Start { at: Size, line_number: Int }

fn find_starts(paragraph: Paragraph, airfield: Str) -> List<Start> {
  (words, possible) = (paragraph.words[..], find_possible_starts(paragraph))
  var starts = List<Start>()
  for i, start in possible {
    own = words[start.at..possible.get(i + 1)?.at else words.size]
    is_remark =
      starts.last() is some(last) and continues_remarks(words[last.at..start.at], own, airfield)
    if not is_remark { starts.push(start) }
  }

  starts
}

// The paragraph's own start, and one for each later line that has a time.
fn find_possible_starts(paragraph: Paragraph) -> List<Start> {
  (words, lines) = (paragraph.words[..], paragraph.lines[..])
  var starts: List<Start> = [Start { at: 0, line_number: lines[0].number }]
  for i in 1..lines.size {
    line = lines[i]
    if not has_time(words[line.from..line.to]) { continue }
    at = find_heading_above(words, line, lines[i - 1], starts[starts.size - 1]) else line.from
    if at > 0 { starts.push(Start { at, line_number: line.number }) }
  }

  starts
}

// Where the heading is of a line that opens with its time. A remark may end with any word, so if
// there's been one since `last`, a code alone is only a heading if it's the whole line above.
fn find_heading_above(words: [Text], line: Line, above: Line, last: Start) -> Size? {
  if not is_stamp(words[line.from]) { return none }
  at = try find_heading(words[..line.from], line.from)
  is_last_word = at == above.to - 1 and at > above.from
  if is_last_word and words[last.at..at].has("RMK") { none } else { at }
}

// Whether the time in these words is a remark's, as in LAST OBS NEXT 081200Z. If the remarks began
// in the message above, it takes the airfield's code before the time, or weather after it, to begin
// a report.
fn continues_remarks(above: [Text], words: [Text], airfield: Str) -> Bool {
  if not has_report(words, airfield) { return true }
  stamp = words.find_where(word => is_stamp(word)) else panic("a report has a time")
  above.has("RMK")
    and not has_coded_time(words, airfield)
    and not words[stamp..].any(word => states_conditions(word))
}

// A remark may have a time in it, so there it takes the airfield's code too to begin a report.
pub fn has_report(words: [Text], airfield: Str) -> Bool {
  remarks = words.find_where(word => word == "RMK") else words.size
  has_time(words[..remarks]) or has_coded_time(words, airfield)
}

fn has_time(words: [Text]) -> Bool { words.any(word => is_stamp(word)) }

// Whether one of these words is a time, and has this airfield's code just before it.
fn has_coded_time(words: [Text], airfield: Str) -> Bool {
  for i in 1..words.size {
    if is_stamp(words[i]) and code_in(words[i - 1]) == airfield { return true }
  }

  false
}
