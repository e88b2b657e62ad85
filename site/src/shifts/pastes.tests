// Whole shifts, in which what's pasted could be taken for other weather than it gives.
import test_tabs { css }
import ../helpers {
  accept, add_tafs, enter_shift, findings, minutes, morning_taf, offer_reports, offer_tafs,
  open_empty_shift, problem, scorecard, status, table_rows,
}

with test_tabs

const low_cloud_taf = "TAF EGXX 080500Z 0806/0906 24008KT 9999 BKN003"

test "a low ceiling on a report's second line bears out its forecast" {
  tab = open_empty_shift()
  add_tafs(tab, [low_cloud_taf])
  offer_reports(tab, "METAR EGXX 080600Z 24008KT 9999 FEW002\nBKN003 05/04 Q1013=")
  expect problem(tab) == ""
  accept(tab)
  expect table_rows(tab, "observations") == ["06:00 8 kt 10 km+ 300 ft"]
  expect not findings(tab).has("False alarm Cloud base")
}

test "a layer that wasn't measured leaves a forecast of low cloud not verified" {
  tab = open_empty_shift()
  add_tafs(tab, [low_cloud_taf])
  offer_reports(tab, "EGXX 080600Z AUTO 24008KT 9999 FEW002 ////// 05/05 Q1013")
  expect problem(tab) == "Not understood, and so ignored: //////."
  accept(tab)
  expect table_rows(tab, "observations") == ["06:00 8 kt 10 km+"]
  expect findings(tab) == ["Not verified Cloud base"] and scorecard(tab) == "0 0 0 0 0 0"
}

test "the time of a correction is no false alarm, but a visibility in its place is" {
  tab = enter_shift([], [])
  offer_tafs(tab, ["TAF COR EGXX 080500Z 0806/0906 GOOD BECMG 0810/0812 24012KT COR 0510"])
  expect problem(tab) == "Not understood, and so ignored: 0510."
  accept(tab)
  expect findings(tab) == [] and minutes(tab) == ["Right, good 720"]
  add_tafs(tab, ["{morning_taf} BECMG 0810/0812 24012KT 0500"])
  expect tab.texts(css(".finding p")) == ["It was forecast to be bad, and was good for 6 h."]
}

test "a date between two TAFs takes no fog away" {
  tab = enter_shift([], [(600, 1800)])
  offer_tafs(tab, [
    "TAF EGXX 080500Z 0806/0906 FOG BECMG 0807/0808 24012KT",
    "8 Jan 2027 11:00",
    "TAF EGXX 081100Z 0812/0912 FOG",
  ])
  expect problem(tab) == "Not understood, and so ignored: 8, JAN, 2027, 11:00."
  accept(tab)
  expect scorecard(tab) == "1 0 0 0 0 0" and minutes(tab) == ["Right, bad 720"]
}

test "another airfield's fog is no miss, and its TAF is refused" {
  tab = enter_shift([morning_taf], [])
  rows = """
    EGXX,2027-01-08 09:20,EGXX 080920Z 24008KT 9999 BKN020 05/05 Q1013
    EGYY,2027-01-08 09:20,EGYY 080920Z 24008KT 0300 FG BKN020 05/05 Q1013
    """
  offer_reports(tab, rows)
  expect problem(tab) == "Line 2 is skipped. It's from EGYY, and not EGXX."
  accept(tab)
  expect findings(tab) == []
  offer_reports(tab, "EGXX: 080920Z 24008KT 0300 FG BKN020")
  expect problem(tab) == ""
  accept(tab)
  expect tab.texts(css(".finding p")) == ["Bad weather went unforecast for 10 min."]
  offer_tafs(tab, [morning_taf, "SAVC 081100Z 0812/0912 FOG"])
  expect problem(tab).ends_with("so none is added. This TAF is for SAVC, and not EGXX.")
  expect tab.is_disabled(css("dialog button.primary"))
}

test "a listing's wrapped reports are read, and only its title is skipped" {
  tab = open_empty_shift()
  offer_reports(tab, """
    # METAR/SPECI from EGXX
    202701080620 METAR EGXX 080620Z AUTO 24008KT 200V280 0800 0500SW R27/0600N
                 FG OVC001 05/05 Q1013 NOSIG=
    202701080650 METAR COR EGXX 080650Z VRB02KT 0100 R27/0200 FZFG
                 VV/// M01/M01 Q1013 BECMG 2000 BR=
    """)
  expect status(tab) == "Read 2 observations."
  expect problem(tab) == "Line 1 is skipped. It has no time, such as 080650Z."
  accept(tab)
  expect table_rows(tab, "observations") == ["06:20 8 kt 800 m 100 ft", "06:50 2 kt 100 m 0 ft"]
}

test "wind shear is passed over, miles are read, and a chance is left out" {
  tab = enter_shift([], [])
  offer_tafs(tab, [
    "TAF EGXX 080500Z 0806/0906 24008KT P6SM BKN020 WS020/24045KT",
    "  FM081200 27015G25KT 1/2SM +TSRA BKN004CB WS015/27050KT",
    "  PROB30 TEMPO 0814/0816 VV001",
  ])
  expect problem(tab) == "A chance isn't scored, so this is left out: PROB30 TEMPO 0814/0816 VV001."
  accept(tab)
  expect table_rows(tab, "forecast")
    == ["Opening conditions 8 kt 10 km+ 2,000 ft", "Sudden change from 12:00 25 kt 804 m 400 ft"]
}
