// Steps and questions that the page's tests share.
import test_tabs { BrowserTab, css }

// The counts of on time, early or late, misses, false alarms and flagged spells.
pub fn scorecard(tab: BrowserTab) -> Text { tab.texts(css(".scorecard dd")).join(" ") }

pub fn findings(tab: BrowserTab) -> List<Text> { tab.texts(css(".finding h3")) }

// The stretches of a lane's strip of minutes, as a screen reader would hear them.
pub fn strip(tab: BrowserTab, element: Str) -> List<Text> {
  selector = ".lane-{element} .stretch"
  List.filled_by(tab.count(css(selector)), i => tab.name_of(css("{selector}:nth-child({i + 1})")))
}

// Types each text into the field that has the label before it.
pub fn fill(tab: BrowserTab, entries: [(Str, Str)]) {
  for (label, text) in entries { tab.type(label, text) }
}

pub fn table_rows(tab: BrowserTab, panel: Str) -> List<Text> {
  tab.texts(css(".{panel} tbody tr:has(td)")).filter(it => not it.is_blank())
}

// The forecast's rows whose kind is wider than its cell has room for. The line below it fills that
// room. Words that only reach into the padding get a "…" too, and `overflows_horizontally` misses
// those.
pub fn cut_kinds(tab: BrowserTab) -> List<Text> {
  kinds = css(".forecast td:first-child strong")
  (words, boxes) = (tab.texts(kinds), tab.bounding_boxes(kinds))
  rooms = tab.bounding_boxes(css(".forecast td:first-child .below"))
  var cut = List<Text>()
  for i, word in words {
    if boxes[i].width > rooms[i].width { cut.push(word) }
  }

  cut
}

pub fn problem(tab: BrowserTab) -> Text { tab.texts(css("dialog .alert")).join(" ") }

pub fn start_shift(tab: BrowserTab, airfield: Str, date: Str, from: Str, to: Str) {
  tab.click("New shift")
  fill(tab, [("Airfield", airfield), ("Date", date), ("From (UTC)", from), ("Until (UTC)", to)])
  tab.click("Start")
}

pub fn heading(tab: BrowserTab) -> Text { tab.texts(css("h1")).join(" ") }
