import test_tabs { css, open_tab }
import ../helpers { findings, problem, scorecard, start_shift, table_rows }

with test_tabs

test "a shift can be reviewed from a pasted TAF and its METARs" {
  set_time_limit(120s)  // It has come near the usual limit before.
  tab = open_tab("/")
  start_shift(tab, "KSFO", "2027-01-08", "06:00", "12:00")
  tab.click("Paste TAF")
  expect tab.is_disabled("Use this forecast")
  tab.type(
    "TAF",
    "TAF KSFO 080520Z 0806/0912 28008KT P6SM SKC FM080900 28005KT 1/2SM FG OVC015 PROB30 0810/0812 VV001 BKN04",
  )
  expect tab.texts(css("dialog [role=status]")) == ["Read the opening conditions and 1 change."]
  expect problem(tab) == "A chance isn't scored, so this is left out: PROB30 0810/0812 VV001 BKN04."
  tab.click("Use this forecast")
  tab.click("Paste METARs")
  tab.type(
    "METARs",
    "KSFO 080656Z 28008KT 10SM CLR\nKSFO 080756Z 28O05KT 1/4SM FG OVC012\nKOAK 080756Z 28005KT 10SM",
  )
  expect tab.texts(css("dialog .alert")) == [
    "Not understood, and so ignored: 28O05KT.",
    "Line 3 is skipped. It's from KOAK, and not KSFO.",
  ]
  tab.click("Add them")
  expect table_rows(tab, "observations") == ["06:56 8 kt 10 km+ No ceiling", "07:56 402 m 1,200 ft"]
  expect findings(tab) == ["Miss Visibility", "Not verified Visibility"]
}

test "a TAF for another airfield is refused, and one for other hours is left out" {
  tab = open_tab("/")
  tab.click("Paste TAF")
  tab.type("TAF", "TAF EGLL 0703/0715 24010KT CAVOK")
  expect problem(tab) == "This TAF is for EGLL, and not XMPL."
  tab.type("TAF", "TAF XMPL 0715/0721 24010KT CAVOK")
  expect problem(tab) == "TAF 1 (XMPL 0715/0721) is left out. It has no minute of this shift."
  expect tab.is_disabled("Use this forecast")
  tab.type("TAF", "TAF XMPL 070200Z 0703/0715 24010KT CAVOK")
  tab.click("Replace the forecast")
  expect scorecard(tab) == "0 0 0 5 0 0"
}

test "a TAF with a misdated change is refused, and the message names it" {
  set_time_limit(120s)  // It has come near the usual limit before.
  tab = open_tab("/")
  start_shift(tab, "EGXX", "2027-01-08", "06:00", "18:00")
  tab.click("Paste TAF")
  opening = "TAF EGXX 0806/0906 24008KT 9999 BKN020"
  for heading in ["BECMG 0714/0716", "TEMPO 0804/0806", "TEMPO 0906/0908", "FM080559", "FM090600"] {
    tab.type("TAF", "{opening} {heading} 0300 FG")
    expect problem(tab) == "{heading} is outside this TAF's period, 0806/0906."
    expect tab.is_disabled("Use this forecast")
  }

  for heading in ["TEMPO 0805/0807", "FM080600", "PROB30 0714/0716"] {
    tab.type("TAF", "{opening} {heading} 0300 FG")
    expect not tab.is_disabled("Use this forecast")
  }
}

test "pasting a report again neither doubles it nor puts back its excluded reading" {
  tab = open_tab("/")
  tab.click("Paste METARs")
  tab.type("METARs", "XMPL 071050Z 22018KT 0050 BKN025")
  expect tab.texts(css("dialog [role=status]"))
    == ["Read 1 observation. That replaces 1 already entered."]
  tab.click("Add them")
  expect scorecard(tab) == "2 1 0 2 1 1" and tab.is_disabled("Undo")
}

test "a correction stands though its report comes after it, and keeps its exclusion" {
  set_time_limit(120s)  // It has come near the usual limit before.
  newest_first =
    "METAR COR XMPL 070620Z 24012KT 0300 BKN025\nMETAR XMPL 070620Z 24012KT 3000 BKN025"
  oldest_first = newest_first.lines().reversed().join("\n")
  tab = open_tab("/")
  start_shift(tab, "XMPL", "2027-01-07", "06:00", "12:00")
  for reports in [newest_first[..], oldest_first[..]] {
    tab.click("Paste METARs")
    tab.type("METARs", reports)
    tab.click("Add them")
    expect table_rows(tab, "observations") == ["06:20 12 kt 300 m 2,500 ft"]
    if reports == newest_first { tab.click("Visibility dot at 06:20") }
    expect tab.count(css(".dot.excluded")) == 1
  }
}

test "a word that isn't understood is marked only where it stands alone" {
  expect marks("BKN040\n9999  bkn04=", ["BKN04"]) == [code_view.Mark { line: 2, start: 6, end: 11 }]
}
