// Whole shifts, in which what's pasted could be taken for other weather than it gives.
import test_tabs { BrowserTab, css }
import ./helpers { accept, findings, open_with_taf, problem, scorecard, table_rows }

with test_tabs

// Pastes reports, and gives the warnings that the dialog had for them.
fn paste_reports(tab: BrowserTab, reports: Str) -> Text {
  tab.click("Paste METARs")
  tab.paste("METARs", reports)
  warnings = problem(tab)
  accept(tab)
  warnings
}

fn open_with_low_cloud() -> BrowserTab {
  open_with_taf("06:00", "18:00", "080500Z 0806/0906 24008KT 9999 BKN003")
}

test "a low ceiling on a report's second line bears out its forecast" {
  tab = open_with_low_cloud()
  expect paste_reports(tab, "METAR EGXX 080600Z 24008KT 9999 FEW002\nBKN003 05/04 Q1013=") == ""
  expect table_rows(tab, "observations") == ["06:00 8 kt 10 km+ 300 ft"]
  expect not findings(tab).has("False alarm Cloud base")
}

test "a layer that wasn't measured leaves a forecast of low cloud not verified" {
  tab = open_with_low_cloud()
  expect paste_reports(tab, "EGXX 080600Z AUTO 24008KT 9999 FEW002 ////// 05/05 Q1013")
    == "Not understood, and so ignored: //////."
  expect table_rows(tab, "observations") == ["06:00 8 kt 10 km+"]
  expect findings(tab) == ["Not verified Cloud base"] and scorecard(tab) == "0 0 0 0 0 0"
}
