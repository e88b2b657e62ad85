import test_tabs { BrowserTab, css, open_tab }
import ./helpers { add_reports, cut_kinds, findings, scorecard }

with test_tabs

test "the first visit reviews a sample shift" {
  tab = open_tab("/")
  expect tab.texts(css("h1")) == ["XMPL · 7 Jan 2027"]
  expect scorecard(tab) == "2 1 0 2 1 1"
  expect findings(tab) == [
    "Miss Wind",
    "On time Wind",
    "Spell flagged Wind",
    "Early Visibility",
    "False alarm Visibility",
    "On time Cloud base",
    "Miss Cloud base",
  ]
  expect tab.texts(css(".finding p")) == [
    "Bad weather went unforecast for 30 min.",
    "The forecast was right for the start, and was right for the end.",
    "It was bad for 120 of the 180 observed minutes. That's 67%, and 50% is allowed.",
    "The forecast was 50 min early for the start, and was 1 h 20 min early for the end.",
    "It was forecast to be bad at times, and was never seen to be.",
    "The forecast was right for the start, and was 20 min early for the end.",
    "Bad weather went unforecast for 1 h.",
  ]
  expect tab.texts(css(".finding.tone-early .chip"))
    == ["Forecast 04:00–08:00", "Observed 05:50–09:20"]
}

test "both screens fit a phone" {
  tab = open_tab("/")
  tab.resize(390, 800)
  expect not tab.overflows_horizontally(css("html"))
  tab.click("All shifts")
  expect not tab.overflows_horizontally(css("html"))
}

fn spills(tab: BrowserTab, panel: Str) -> Bool {
  tab.overflows_horizontally(css(".{panel} :is(td, .below)"))
}

test "no table cuts off a cell, at any width" {
  set_time_limit(120s)  // It lays out both screens at twelve widths.
  tab = open_tab("/")

  // These make the longest cells: spells that are wholly used, and a period on other days.
  tab.click("Paste TAF")
  tab.paste(
    "TAF",
    "TAF XMPL 070200Z 0703/0809 14005KT CAVOK TEMPO 0706/0707 0300 OVC001 TEMPO 0714/0718 OVC001 FM072000 24120KT 9999 SKC BECMG 0723/0801 4000",
  )
  tab.click("Replace the forecast")
  add_reports(tab, "XMPL 071420Z 27015KT 7000 OVC001\nXMPL 071450Z 27013KT 9999 OVC001")
  expect tab.has_text(css(".forecast table"), "Seen 100%, flagged")
  expect tab.has_text(css(".forecast table"), "Seen 100%, in doubt")

  var cut = List<Text>()
  for width in [320, 360, 390, 704, 705, 900, 1088, 1089, 1180, 1280, 1440, 1920] {
    tab.resize(width, 800)
    if spills(tab, "forecast") or not cut_kinds(tab).is_empty() { cut.push("forecast {width}") }
    if spills(tab, "observations") { cut.push("observations {width}") }
    tab.click("All shifts")
    if spills(tab, "archive") { cut.push("archive {width}") }
    tab.click("Review")
  }

  expect cut == []
}

test "random clicks and typing never break the page" {
  set_time_limit(120s)  // It takes forty steps, any of which may reload the page.
  open_tab("/").run_random_steps(40)
}
