// Whole shifts, entered as a forecaster would, in which a forecast has a partner and is still
// wrong.
import test_tabs { BrowserTab, css, open_tab }
import ./helpers { findings, scorecard, start_shift, table_rows }

with test_tabs

// Reviews 06:00–18:00 at EGXX, with a report every 30 minutes. Each fog's times are as in 1130.
fn review_fog(taf: Str, fogs: [(Int, Int)]) -> BrowserTab {
  reports = List.filled_by(24, i => {
    at = 600 + i / 2 * 100 + i % 2 * 30
    visibility = if fogs.any(((from, to)) => from <= at < to) { "0300" } else { "9999" }
    "EGXX 08{at.zero_pad(4)}Z 24008KT {visibility} BKN020"
  })

  tab = open_tab("/")
  start_shift(tab, "EGXX", "2027-01-08", "06:00", "18:00")
  tab.click("Paste TAF")
  tab.type("TAF", "TAF EGXX 0806/0906 24008KT {taf}")
  tab.click("Use this forecast")
  tab.click("Paste METARs")
  tab.type("METARs", reports.join("\n"))
  tab.click("Add them")
  tab
}

fn minutes(tab: BrowserTab) -> List<Text> { tab.texts(css(".of-visibility dl > div:not(.total)")) }

const clears_and_returns = "0300 FG BKN020 BECMG 0808/0809 9999 BECMG 0816/0817 0300 FG"

test "fog that never cleared is a miss, though its pair is on time" {
  tab = review_fog(clears_and_returns, [(600, 1800)])
  expect minutes(tab) == ["Right, bad 180", "Either allowed 120", "Missed 420"]
  expect scorecard(tab) == "1 0 1 0 0"
  expect findings(tab) == ["On time Visibility", "Miss Visibility"]
  tab.click("All shifts")
  expect table_rows(tab, "archive")[0] == "8 Jan 2027 06:00–18:00 EGXX 1 0 1 0 0 80%"
}
