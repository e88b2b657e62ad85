// Steps and questions that the page's tests share.
import test_tabs { BrowserTab, css, open_tab, role }

// The counts of on time, early or late, after the event, misses, false alarms and flagged spells.
pub fn scorecard(tab: BrowserTab) -> Text { tab.texts(css(".scorecard dd")).join(" ") }

pub fn findings(tab: BrowserTab) -> List<Text> { tab.texts(css(".finding h3")) }

// The stretches of a lane's strip of minutes, as a screen reader would hear them.
pub fn strip(tab: BrowserTab, element: Str) -> List<Text> {
  selector = ".lane-{element} .stretch"
  List.filled_by(tab.count(css(selector)), i => tab.name_of(css("{selector}:nth-child({i + 1})")))
}

// Types each text into the field that has the label before it.
pub fn fill(tab: BrowserTab, entries: [(Str, Str)]) {
  for (label, text) in entries { tab.type(label, text) }
}

pub fn table_rows(tab: BrowserTab, panel: Str) -> List<Text> {
  tab.texts(css(".{panel} tbody tr:has(td)")).filter(it => not it.is_blank())
}

// The forecast's rows whose kind is wider than its cell has room for. The line below it fills that
// room. Words that only reach into the padding get a "…" too, and `overflows_horizontally` misses
// those.
pub fn cut_kinds(tab: BrowserTab) -> List<Text> {
  kinds = css(".forecast td:first-child strong")
  (words, boxes) = (tab.texts(kinds), tab.bounding_boxes(kinds))
  rooms = tab.bounding_boxes(css(".forecast td:first-child .below"))
  var cut = List<Text>()
  for i, word in words {
    if boxes[i].width > rooms[i].width { cut.push(word) }
  }

  cut
}

pub fn problem(tab: BrowserTab) -> Text { tab.texts(css("dialog .alert")).join(" ") }

pub fn start_shift(tab: BrowserTab, airfield: Str, date: Str, from: Str, to: Str) {
  tab.click("New shift")
  fill(tab, [("Airfield", airfield), ("Date", date), ("From (UTC)", from), ("Until (UTC)", to)])
  tab.click("Start")
}

pub fn heading(tab: BrowserTab) -> Text { tab.texts(css("h1")).join(" ") }

// Starts a shift at EGXX on 8 January 2027. The TAF is given from its period on.
pub fn open_with_taf(from: Str, to: Str, taf: Str) -> BrowserTab {
  tab = open_tab("/")
  start_shift(tab, "EGXX", "2027-01-08", from, to)
  tab.click("Paste TAF")
  tab.paste("TAF", "TAF EGXX {taf}")
  tab.click("Use this forecast")
  tab
}

pub fn add_reports(tab: BrowserTab, reports: Str) {
  tab.click("Paste METARs")
  tab.paste("METARs", reports)
  tab.click("Add them")
}

// Adds a report for every 30 minutes from 06:00 to 17:30. Each fog's times are as in 1130.
pub fn add_fog(tab: BrowserTab, fogs: [(Int, Int)]) {
  reports = List.filled_by(24, i => {
    at = 600 + i / 2 * 100 + i % 2 * 30
    visibility = if fogs.any(((from, to)) => from <= at < to) { "0300" } else { "9999" }
    "EGXX 08{at.zero_pad(4)}Z 24008KT {visibility} BKN020"
  })

  add_reports(tab, reports.join("\n"))
}

// How many minutes of visibility fell in each class.
pub fn minutes(tab: BrowserTab) -> List<Text> {
  tab.texts(css(".of-visibility dl > div:not(.total)"))
}

pub fn report_lines(tab: BrowserTab) -> List<Text> {
  tab.click("Share review")
  tab.click(role(:menuitem, "Copy as text"))
  report = tab.copied() else panic("the review was copied")
  report.lines().map(line => copy line)
}

pub fn edit_shift(tab: BrowserTab, entries: [(Str, Str)]) {
  tab.click("Edit shift")
  fill(tab, entries)
  tab.click("Save")
}

pub fn restored(backup: Str) -> BrowserTab {
  tab = open_tab("/", browser: "other")
  tab.click("All shifts")
  tab.add_file("backup.json", "application/json", backup.bytes)
  tab.type(css("input[type=file]"), "backup.json")
  tab.click("Replace")
  tab.click("Open EGXX, 8 Jan 2027, 06:00–18:00")
  tab
}

pub fn outcome(tab: BrowserTab) -> Text {
  "{scorecard(tab)}: {(findings(tab) + tab.texts(css(".finding .chip")) + minutes(tab)).join("; ")}"
}

pub fn coverage(tab: BrowserTab, panel: Str) -> List<Text> { tab.texts(css(".{panel} .coverage")) }

// The ticket's shorthand: GOOD and FOG stand for a TAF's opening conditions.
pub fn spelled_out(tafs: [Str]) -> Text {
  tafs.join("\n").replace("GOOD", "24008KT 9999 BKN020").replace("FOG", "24008KT 0300 FG BKN020")
}

pub const morning_taf = "TAF EGXX 080500Z 0806/0906 GOOD"
pub const noon_taf = "TAF EGXX 081100Z 0812/0912 GOOD BECMG 0813/0814 0300 FG"

pub fn offer_tafs(tab: BrowserTab, tafs: [Str]) {
  tab.click("Paste TAF")
  tab.paste("TAF", spelled_out(tafs))
}

pub fn accept(tab: BrowserTab) { tab.click(css("dialog button.primary")) }

pub fn add_tafs(tab: BrowserTab, tafs: [Str]) {
  offer_tafs(tab, tafs)
  accept(tab)
}

// Starts a shift at EGXX on 8 January 2027, 06:00–18:00, with its reports.
pub fn open_day(fogs: [(Int, Int)]) -> BrowserTab {
  tab = open_tab("/")
  start_shift(tab, "EGXX", "2027-01-08", "06:00", "18:00")
  add_fog(tab, fogs)
  tab
}

pub fn review_tafs(tafs: [Str], fogs: [(Int, Int)]) -> BrowserTab {
  tab = open_day(fogs)
  add_tafs(tab, tafs)
  tab
}

// What the Forecast panel says of each TAF.
pub fn listed(tab: BrowserTab) -> List<Text> {
  (names, details) = (tab.texts(css(".forecast h3")), coverage(tab, "forecast"))
  List.filled_by(names.size, i => "{names[i]}. {details[i]}")
}
