// Steps and questions that the page's tests share.
import test_tabs { BrowserTab, css, open_tab, role }

// Enters the usual shift as a forecaster would: at EGXX on 8 January 2027, 06:00–18:00, with a
// report every 30 minutes, and with any TAFs in one paste.
pub fn enter_shift(tafs: [Str], fogs: [(Int, Int)]) -> BrowserTab {
  tab = open_empty_shift()
  add_weather(tab, fogs)
  if not tafs.is_empty() { add_tafs(tab, tafs) }
  tab
}

// Its first step, for a test that needs other hours or other reports.
pub fn open_empty_shift(from: Str = "06:00", to: Str = "18:00") -> BrowserTab {
  tab = open_tab("/")
  start_shift(tab, "EGXX", "2027-01-08", from, to)
  tab
}

pub fn start_shift(tab: BrowserTab, airfield: Str, date: Str, from: Str, to: Str) {
  tab.click("New shift")
  fill(tab, [("Airfield", airfield), ("Date", date), ("From (UTC)", from), ("Until (UTC)", to)])
  tab.click("Start")
}

pub fn edit_shift(tab: BrowserTab, entries: [(Str, Str)]) {
  tab.click("Edit shift")
  fill(tab, entries)
  tab.click("Save")
}

// Types each text into the field that has the label before it.
pub fn fill(tab: BrowserTab, entries: [(Str, Str)]) {
  for (label, text) in entries { tab.type(label, text) }
}

// In any TAF that a test pastes, GOOD and FOG stand for a wind, a visibility and cloud. They differ
// only in the visibility.
pub fn spelled_out(tafs: [Str]) -> Text {
  tafs.join("\n").replace("GOOD", "24008KT 9999 BKN020").replace("FOG", "24008KT 0300 FG BKN020")
}

pub const morning_taf = "TAF EGXX 080500Z 0806/0906 GOOD"
pub const noon_taf = "TAF EGXX 081100Z 0812/0912 GOOD BECMG 0813/0814 0300 FG"

// To offer a paste leaves its dialog open, so that a test can read it and then accept it.
pub fn offer_tafs(tab: BrowserTab, tafs: [Str]) {
  tab.click("Paste TAF")
  tab.paste("TAF", spelled_out(tafs))
}

pub fn offer_reports(tab: BrowserTab, reports: Str) {
  tab.click("Paste METARs")
  tab.paste("METARs", reports)
}

pub fn accept(tab: BrowserTab) { tab.click(css("dialog button.primary")) }

pub fn add_tafs(tab: BrowserTab, tafs: [Str]) {
  offer_tafs(tab, tafs)
  accept(tab)
}

pub fn add_reports(tab: BrowserTab, reports: Str) {
  offer_reports(tab, reports)
  tab.click("Add them")
}

// Adds a report for every 30 minutes of 8 January from `from` until `to`. Each has good weather,
// except for a visibility of 300 m during any fog. The times are all written as 1130 is.
pub fn add_weather(tab: BrowserTab, fogs: [(Int, Int)], from: Int = 600, to: Int = 1800) {
  times = List.filled_by(48, i => i / 2 * 100 + i % 2 * 30).filter(at => from <= at < to)
  reports = times.map(at => {
    visibility = if fogs.any(fog => fog.0 <= at < fog.1) { "0300" } else { "9999" }
    "EGXX 08{at.zero_pad(4)}Z 24008KT {visibility} BKN020"
  })

  add_reports(tab, reports.join("\n"))
}

// Restores a backup in another browser, and opens its usual shift.
pub fn restored(backup: Str) -> BrowserTab {
  tab = open_tab("/", browser: "other")
  tab.click("All shifts")
  tab.add_file("backup.json", "application/json", backup.bytes)
  tab.type(css("input[type=file]"), "backup.json")
  tab.click("Replace")
  tab.click("Open EGXX, 8 Jan 2027, 06:00–18:00")
  tab
}

pub fn heading(tab: BrowserTab) -> Text { tab.texts(css("h1")).join(" ") }

// The open dialog's warnings, or why it refuses what it was given.
pub fn problem(tab: BrowserTab) -> Text { tab.texts(css("dialog .alert")).join(" ") }

// What the open dialog says that it has read, or will replace.
pub fn status(tab: BrowserTab) -> Text { tab.texts(css("dialog [role=status]")).join(" ") }

// The counts of on time, early or late, after the event, misses, false alarms and flagged spells.
pub fn scorecard(tab: BrowserTab) -> Text { tab.texts(css(".scorecard dd")).join(" ") }

pub fn findings(tab: BrowserTab) -> List<Text> { tab.texts(css(".finding h3")) }

// How many minutes of an element fell in each class.
pub fn minutes(tab: BrowserTab, element: Str = "visibility") -> List<Text> {
  tab.texts(css(".of-{element} dl > div:not(.total)"))
}

// The scorecard, and then the findings, their episodes and the minutes of visibility.
pub fn outcome(tab: BrowserTab) -> Text {
  "{scorecard(tab)}: {(findings(tab) + tab.texts(css(".finding .chip")) + minutes(tab)).join("; ")}"
}

// The review as it's copied from "Share review".
pub fn report_lines(tab: BrowserTab) -> List<Text> {
  tab.click("Share review")
  tab.click(role(:menuitem, "Copy as text"))
  report = tab.copied() else panic("the review was copied")
  report.lines().map(line => copy line)
}

// The items that it lists, or just those that have some words in them.
pub fn reported(tab: BrowserTab, about: Str = "") -> List<Text> {
  report_lines(tab).filter(line => line.starts_with("- ") and line.contains(about))
}

// The stretches of a lane's strip of minutes, as a screen reader would hear them.
pub fn strip(tab: BrowserTab, element: Str) -> List<Text> {
  selector = ".lane-{element} .stretch"
  List.filled_by(tab.count(css(selector)), i => tab.name_of(css("{selector}:nth-child({i + 1})")))
}

// The left edge and the width of each match, in minutes of a 12-hour shift, as measured on an
// element's chart.
pub fn placed(tab: BrowserTab, element: Str, selector: Str) -> List<Text> {
  chart = tab.bounding_box(css(".lane-{element} .chart svg"))
  tab.bounding_boxes(css(selector)).map(box => {
    [box.x - chart.x, box.width].map(it => (it * 720.0 / chart.width).to_fixed(0)).join(" ")
  })
}

pub fn table_rows(tab: BrowserTab, panel: Str) -> List<Text> {
  tab.texts(css(".{panel} tbody tr:has(td)")).filter(it => not it.is_blank())
}

pub fn coverage(tab: BrowserTab, panel: Str) -> List<Text> { tab.texts(css(".{panel} .coverage")) }

// What the Forecast panel says of each TAF.
pub fn listed(tab: BrowserTab) -> List<Text> {
  (names, details) = (tab.texts(css(".forecast h3")), coverage(tab, "forecast"))
  List.filled_by(names.size, i => "{names[i]}. {details[i]}")
}

// The forecast's rows whose kind is wider than its cell has room for. The line below it fills that
// room. Words that only reach into the padding get a "…" too, and `overflows_horizontally` misses
// those.
pub fn cut_kinds(tab: BrowserTab) -> List<Text> {
  kinds = css(".forecast td:first-child strong")
  (words, boxes) = (tab.texts(kinds), tab.bounding_boxes(kinds))
  rooms = tab.bounding_boxes(css(".forecast td:first-child .below"))
  var cut = List<Text>()
  for i, word in words {
    if boxes[i].width > rooms[i].width { cut.push(word) }
  }

  cut
}
