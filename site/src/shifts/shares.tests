// Whole shifts, entered as a forecaster would, in which only part of a temporary spell is reviewed.
import test_tabs { BrowserTab, css }
import ../helpers {
  add_tafs, add_weather, edit_shift, enter_shift, findings, open_empty_shift, reported, scorecard,
  table_rows,
}

with test_tabs

const good_taf = "TAF EGXX 0806/0906 GOOD"

// What the Forecast table says of the spell, and then what the report does.
fn said(tab: BrowserTab) -> List<Text> {
  tab.texts(css(".forecast .share")) + reported(tab, about: "- Spell")
}

test "an hour of fog leaves a six-hour spell in doubt, and no scorecard counts it" {
  reason = "It was bad for 60 of the 60 observed minutes. That's 100%, and 50% is allowed. Another 300 minutes of it weren't reviewed."
  tab = enter_shift(["{good_taf} TEMPO 0817/0823 0300 FG"], [(1700, 1800)])
  expect scorecard(tab) == "1 0 0 0 0 0"
  expect findings(tab) == ["On time Visibility", "Spell in doubt Visibility"]
  expect tab.texts(css(".finding p"))[1] == reason
  expect said(tab) == ["Seen 100%, in doubt", "- Spell in doubt (17:00–23:00). {reason}"]
  tab.click("All shifts")
  expect table_rows(tab, "archive")[0] == "8 Jan 2027 06:00–18:00 EGXX 1 0 0 0 0 0 100%"
}

test "a spell's minutes before the shift can clear it too" {
  tab = enter_shift(["TAF EGXX 0800/0900 GOOD TEMPO 0802/0807 0300 FG"], [(600, 700)])
  expect scorecard(tab) == "1 0 0 0 0 0"
  expect said(tab) == [
    "Seen 100%, in doubt",
    "- Spell in doubt (02:00–07:00). It was bad for 60 of the 60 observed minutes. That's 100%, and 50% is allowed. Another 240 minutes of it weren't reviewed.",
  ]
}

test "so can its minutes that are in the shift, and outside the TAF's period" {
  tab = open_empty_shift(to: "15:00")
  add_tafs(tab, ["TAF EGXX 0806/0815 GOOD TEMPO 0814/0817 0300 FG"])
  edit_shift(tab, [("Until (UTC)", "18:00")])
  add_weather(tab, [(1400, 1700)])
  expect scorecard(tab) == "1 0 0 0 0 0"
  expect said(tab)[1]
    == "- Spell in doubt (14:00–17:00). It was bad for 60 of the 60 observed minutes. That's 100%, and 50% is allowed. Another 120 minutes of it weren't reviewed."
}

test "a spell that's within its share of the observed minutes isn't in doubt" {
  tab = enter_shift(["{good_taf} TEMPO 0814/0820 0300 FG"], [(1600, 1800)])
  expect findings(tab) == ["On time Visibility"] and said(tab) == ["Seen 50%"]
}

test "a spell is flagged once its outside minutes couldn't clear it" {
  tab = enter_shift(["{good_taf} TEMPO 0814/0820 0300 FG"], [(1500, 1800)])
  expect scorecard(tab) == "1 0 0 0 0 0" and said(tab)[0] == "Seen 75%, in doubt"

  // A minute in the shift that has no valid observation isn't outside, so this is 180 of 330.
  tab.click("Visibility dot at 14:00")
  expect scorecard(tab) == "1 0 0 0 0 1" and said(tab)[0] == "Seen 86%, flagged"
  tab.click("Visibility dot at 14:00")

  add_weather(tab, [(1430, 1800)])
  expect scorecard(tab) == "1 0 0 0 0 1"
  expect findings(tab) == ["On time Visibility", "Spell flagged Visibility"]
  expect said(tab) == [
    "Seen 88%, flagged",
    "- Spell flagged (14:00–20:00). It was bad for 210 of the 240 observed minutes. That's 88%, and 50% is allowed.",
  ]
}
