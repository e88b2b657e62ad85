// Divides one TAF into its heading, its period, its opening conditions and its changes.
import ./groups { is_period }
import ./headings { airfield_in, code_in }
import ./unreadable { Unreadable }

pub const no_period = "A TAF needs the period that it's valid for, such as 0706/0806."

// A TAF's words as they were written, without its remarks.
pub data Outline {
  heading: List<Text>,
  period: Text,  // Such as 0706/0806.
  opening: List<Text>,
  changes: List<List<Text>>,  // Each from its first word, such as BECMG or PROB30.
}

pub fn Outline.of(words: [Text]) -> Outline {
  // Its period is the first that's written, before any change.
  claim if succeeds {
    split_sections(words)[0].first_where(word => is_period(word)) == result.period
  }

  sections = split_sections(words)
  first = sections[0]
  at = first.find_where(word => is_period(word)) else fail Unreadable { reason: no_period }
  Outline {
    heading: first[..at].list(),
    period: first[at],
    opening: first[at + 1..].list(),
    changes: sections[1..].list(),
  }
}

pub fn Outline.airfield(self) -> Text? { airfield_in(@heading) }

// The PROB groups. They aren't scored, since a chance can't be right or wrong in one shift.
pub fn Outline.chances(self) -> List<Text> {
  @changes.filter(it => is_chance(it)).map(it => it.join(" "))
}

pub fn is_chance(section: [Text]) -> Bool { section[0].starts_with("PROB") }

// Splits the words before each change, and drops any remarks.
fn split_sections(words: [Text]) -> List<List<Text>> {
  var sections = List<List<Text>>(), section = List<Text>()
  for word in words {
    if word == "RMK" { break }
    opens = word is "BECMG" | "TEMPO" or word.starts_with("PROB") or word.starts_with("FM")
    continues_chance = word == "TEMPO" and section.size == 1 and is_chance(section)

    // An airfield's code may begin as a change does, but it comes before the TAF's period.
    is_airfield = opens
      and code_in(word) is not none
      and sections.is_empty()
      and not section.any(it => is_period(it))
    if opens and not continues_chance and not is_airfield {
      sections.push(replace(edit section, []))
    }

    section.push(word)
  }

  sections.push(section)
  sections
}
