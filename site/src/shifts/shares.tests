// Whole shifts, entered as a forecaster would, in which only part of a temporary spell is reviewed.
import test_tabs { BrowserTab, css }
import ../helpers { add_fog, findings, open_with_taf, report_lines, scorecard, table_rows }

with test_tabs

fn review_spell(period: Str, fog: (Int, Int), validity: Str = "0806/0906") -> BrowserTab {
  tab = open_with_taf("06:00", "18:00", "{validity} 24008KT 9999 BKN020 TEMPO {period} 0300 FG")
  add_fog(tab, [fog])
  tab
}

// What the Forecast table says of the spell, and then what the report does.
fn said(tab: BrowserTab) -> List<Text> {
  tab.texts(css(".forecast .share")) + report_lines(tab).filter(it => it.starts_with("- Spell"))
}

test "an hour of fog leaves a six-hour spell in doubt, and no scorecard counts it" {
  reason = "It was bad for 60 of the 60 observed minutes. That's 100%, and 50% is allowed. Another 300 minutes of it weren't reviewed."
  tab = review_spell("0817/0823", (1700, 1800))
  expect scorecard(tab) == "1 0 0 0 0 0"
  expect findings(tab) == ["On time Visibility", "Spell in doubt Visibility"]
  expect tab.texts(css(".finding p"))[1] == reason
  expect said(tab) == ["Seen 100%, in doubt", "- Spell in doubt (17:00–23:00). {reason}"]
  tab.click("All shifts")
  expect table_rows(tab, "archive")[0] == "8 Jan 2027 06:00–18:00 EGXX 1 0 0 0 0 0 100%"
}

test "a spell's minutes before the shift can clear it too" {
  tab = review_spell("0802/0807", (600, 700), validity: "0800/0900")
  expect scorecard(tab) == "1 0 0 0 0 0"
  expect said(tab) == [
    "Seen 100%, in doubt",
    "- Spell in doubt (02:00–07:00). It was bad for 60 of the 60 observed minutes. That's 100%, and 50% is allowed. Another 240 minutes of it weren't reviewed.",
  ]
}

test "so can its minutes that are in the shift, and outside the TAF's period" {
  tab = open_with_taf("06:00", "15:00", "0806/0815 24008KT 9999 BKN020 TEMPO 0814/0817 0300 FG")
  tab.click("Edit shift")
  tab.type("Until (UTC)", "18:00")
  tab.click("Save")
  add_fog(tab, [(1400, 1700)])
  expect scorecard(tab) == "1 0 0 0 0 0"
  expect said(tab)[1]
    == "- Spell in doubt (14:00–17:00). It was bad for 60 of the 60 observed minutes. That's 100%, and 50% is allowed. Another 120 minutes of it weren't reviewed."
}

test "a spell that's within its share of the observed minutes isn't in doubt" {
  tab = review_spell("0814/0820", (1600, 1800))
  expect findings(tab) == ["On time Visibility"] and said(tab) == ["Seen 50%"]
}

test "a spell is flagged once its outside minutes couldn't clear it" {
  tab = review_spell("0814/0820", (1500, 1800))
  expect scorecard(tab) == "1 0 0 0 0 0" and said(tab)[0] == "Seen 75%, in doubt"

  // A minute in the shift that has no valid observation isn't outside, so this is 180 of 330.
  tab.click("Visibility dot at 14:00")
  expect scorecard(tab) == "1 0 0 0 0 1" and said(tab)[0] == "Seen 86%, flagged"
  tab.click("Visibility dot at 14:00")

  add_fog(tab, [(1430, 1800)])
  expect scorecard(tab) == "1 0 0 0 0 1"
  expect findings(tab) == ["On time Visibility", "Spell flagged Visibility"]
  expect said(tab) == [
    "Seen 88%, flagged",
    "- Spell flagged (14:00–20:00). It was bad for 210 of the 240 observed minutes. That's 88%, and 50% is allowed.",
  ]
}
