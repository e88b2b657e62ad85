// Whole shifts, entered as a forecaster would, in which a TAF is amended as the fog comes.
import test_tabs { BrowserTab, css, open_tab, role }
import ../helpers {
  add_reports, add_tafs, enter_shift, findings, minutes, morning_taf, reported, scorecard,
  start_shift, table_rows,
}

with test_tabs

fn chased(times: Str) -> BrowserTab {
  enter_shift([morning_taf, "TAF AMD EGXX {times} FOG BECMG 0813/0815 9999"], [(1000, 1400)])
}

test "an amendment that chases the fog is after the event, and its start isn't timed" {
  tab = chased("081020Z 0810/0906")
  expect scorecard(tab) == "0 0 1 0 0 0" and findings(tab) == ["After the event Visibility"]
  expect minutes(tab) == ["Right, good 420", "Right, bad 160", "Either allowed 120", "Missed 20"]
  expect tab.texts(css(".of-visibility .hint")) == []
  expect reported(tab) == [
    "- After the event (forecast 10:20–15:00, observed 10:00–14:00). The TAF was issued 20 min after the weather began, and was right for the end.",
  ]
  tab.click("All shifts")
  expect table_rows(tab, "archive")[0] == "8 Jan 2027 06:00–18:00 EGXX 0 0 1 0 0 0 99%"
  expect scorecard(tab) == "5 2 1 2 1 1"
}

test "the fog before a slow amendment is a miss, whenever its period begins" {
  tab = chased("081120Z {each("0811/0906", "0806/0906")}")
  expect scorecard(tab) == "0 0 1 1 0 0" and minutes(tab).last() == "Missed 80"
  expect reported(tab)[1]
    == "- Miss (within a pair, 10:00–11:20). Bad weather went unforecast for 1 h 20 min."
}

test "fog that the replaced TAF foresaw within the pairing distance is only mistimed" {
  tab = enter_shift(
    ["{morning_taf} FM081400 FOG", "TAF AMD EGXX 081120Z 0811/0906 FOG"],
    [(1000, 1800)],
  )
  expect scorecard(tab) == "0 0 1 1 0 0"
  expect minutes(tab) == ["Right, good 240", "Right, bad 400", "Early or late 20", "Missed 60"]
  expect reported(tab)[1]
    == "- Miss (within a pair, 10:00–11:00). Bad weather went unforecast for 1 h."
}

test "what was foreseen may be after the shift" {
  amendment = "TAF AMD EGXX 081720Z 0817/0906 FOG"
  tab = enter_shift(["{morning_taf} TEMPO 0820/0822 0300", amendment], [(1630, 1800)])
  expect minutes(tab)[2..] == ["Early or late 20", "Missed 30"]
}

test "an amendment in the fog's first minute is on time" {
  tab = chased("081000Z 0810/0906")
  expect scorecard(tab) == "1 0 0 0 0 0"
  expect tab.texts(css(".of-visibility .hint")) == ["1 start timed: on time."]
}

test "a TAF that's issued as the fog comes and takes over later is simply late" {
  tab = enter_shift([morning_taf, "TAF EGXX 081100Z 0812/0912 FOG"], [(1100, 1800)])
  expect scorecard(tab) == "0 1 0 0 0 0" and minutes(tab).has("Early or late 60")
  expect tab.texts(css(".finding p"))
    == ["The forecast was 1 h late for the start, and was right for the end."]
}

test "a pair that's made by hand is after the event too" {
  tab = enter_shift([morning_taf, "TAF EGXX 081100Z 0812/0912 GOOD FM081600 FOG"], [(700, 800)])
  expect scorecard(tab) == "0 0 0 1 1 0"
  tab.click("Visibility forecast 16:00–18:00")
  tab.click(role(:menuitemcheckbox, "Observed 07:00–08:00"))
  expect findings(tab)[0] == "After the event Visibility"
  expect tab.texts(css(".finding p"))[0]
    == "The TAF was issued 4 h after the weather began, and was 10 h late for the end."
}

const cancellation = "TAF AMD EGXX 081000Z 0806/0906 CNL"
const chaser = "TAF AMD EGXX 081120Z 0811/0906 FOG BECMG 0813/0815 9999"

const after_gap = "- After the event (forecast 11:20–15:00, observed 11:20–14:00). The TAF was issued 50 min after the weather began, and was right for the end."

test "fog that began with no TAF in force is forecast after the event" {
  tab = enter_shift([morning_taf, cancellation, chaser], [(1030, 1400)])
  expect scorecard(tab) == "0 0 1 0 0 0" and reported(tab) == [after_gap]
  expect minutes(tab)
    == ["Right, good 420", "Right, bad 100", "Either allowed 120", "Not scored 80"]
  tab.reload()
  tab.click("All shifts")
  expect table_rows(tab, "archive")[0] == "8 Jan 2027 06:00–18:00 EGXX 0 0 1 0 0 0 100%"
}

test "a shift's first TAF can be after the event" {
  tab = enter_shift([chaser], [(1030, 1400)])
  expect reported(tab) == [after_gap] and minutes(tab).last() == "Not scored 320"
}

test "fog is traced back across a cancellation to where it was missed" {
  tab = enter_shift([morning_taf, cancellation, chaser], [(900, 1400)])
  expect scorecard(tab) == "0 0 1 1 0 0"
  expect reported(tab) == [
    "- Miss (observed 09:00–10:00). Bad weather went unforecast for 1 h.",
    after_gap.replace("50 min", "2 h 20 min"),
  ]
}

test "fog isn't traced back through readings that are excluded" {
  tab = enter_shift([morning_taf, cancellation, chaser], [(1030, 1400)])
  tab.click("Visibility dot at 10:30")
  tab.click("Visibility dot at 11:00")
  expect scorecard(tab) == "1 0 0 0 0 0"
}

test "fog isn't traced back across a long break" {
  tab = enter_shift([morning_taf, cancellation, chaser], [(1000, 1030), (1130, 1400)])
  expect scorecard(tab) == "1 0 0 0 0 0"
}

test "a TAF that was issued before the fog is on time, though none was in force as it came" {
  forecast = chaser.replace("081120Z 0811/0906", "081020Z 0812/0912")
  expect scorecard(enter_shift([morning_taf, cancellation, forecast], [(1030, 1400)]))
    == "1 0 0 0 0 0"
}

test "fog that was forecast as it began is on time again after a cancellation" {
  tab = enter_shift(
    ["TAF EGXX 080500Z 0806/0906 FOG", cancellation, "TAF EGXX 081100Z 0812/0912 FOG"],
    [(600, 1800)],
  )
  expect scorecard(tab) == "2 0 0 0 0 0"
  expect tab.texts(css(".finding .chip")) == [
    "Forecast 06:00–10:00",
    "Observed 06:00–10:00",
    "Forecast 12:00–18:00",
    "Observed 12:00–18:00",
  ]
}

test "an amendment can be after the event across New Year" {
  tab = open_tab("/")
  start_shift(tab, "EGXX", "2026-12-31", "18:00", "06:00")
  reports = List.filled_by(12, i => {
    (day, hour) = (if i < 6 { "31" } else { "01" }, (18 + i) % 24)
    "EGXX {day}{hour.zero_pad(2)}00Z 24008KT {if i < 7 { "9999" } else { "0300" }} BKN020"
  })

  add_reports(tab, reports.join("\n"))
  add_tafs(tab, ["TAF EGXX 311700Z 3118/0118 GOOD", "TAF AMD EGXX 010140Z 0101/0118 FOG"])
  expect scorecard(tab) == "0 0 1 1 0 0"
  expect reported(tab) == [
    "- After the event (forecast 01:40–06:00, observed 01:00–06:00). The TAF was issued 40 min after the weather began, and was right for the end.",
    "- Miss (within a pair, 01:00–01:40). Bad weather went unforecast for 40 min.",
  ]
  expect minutes(tab) == ["Right, good 420", "Right, bad 260", "Missed 40"]
}

test "fog isn't traced back to before the shift" {
  amendment = "TAF AMD EGXX 080620Z 0806/0906 FOG BECMG 0808/0810 9999"
  tab = enter_shift([morning_taf, amendment], [(600, 900)])
  add_reports(tab, "EGXX 080530Z 24008KT 0300 BKN020")
  expect table_rows(tab, "observations")[0] == "05:30 8 kt 300 m 2,000 ft"
  expect scorecard(tab) == "0 0 1 0 0 0"
  expect tab.texts(css(".finding p"))
    == ["The TAF was issued 20 min after the weather began, and was right for the end."]
  expect minutes(tab) == ["Right, good 480", "Right, bad 100", "Either allowed 120", "Missed 20"]
}

test "fog is traced back across just the breaks that the office allows" {
  tab = enter_shift([morning_taf, cancellation, chaser], [(1000, 1030), (1130, 1400)])
  for (lull, scores, opening) in [
    ("59", "1 0 0 0 0 0", "The forecast was "),
    ("60", "0 0 1 0 0 0", "The TAF was issued 1 h 20 min after the weather began,"),
  ] {
    tab.click("Thresholds")
    tab.type("An episode may break for up to", lull)
    tab.click("Save")
    expect scorecard(tab) == scores and tab.texts(css(".finding p"))[0].starts_with(opening)
    expect minutes(tab) == [
      "Right, good 420", "Right, bad 90", "Either allowed 120", "Early or late 10", "Not scored 80",
    ]
  }
}

test "a gale can be forecast after the event too" {
  gale = "TAF AMD EGXX 081120Z 0811/0906 24020G35KT 9999 BKN020 BECMG 0813/0815 24008KT"
  tab = enter_shift([morning_taf, cancellation, gale], [])
  times = ["1030", "1100", "1130", "1200", "1230", "1300", "1330"]
  add_reports(tab, times.map(at => "EGXX 08{at}Z 24020G35KT 9999 BKN020").join("\n"))
  expect findings(tab) == ["After the event Wind"] and reported(tab) == [after_gap]
  expect minutes(tab, element: "wind")
    == ["Right, good 420", "Right, bad 100", "Either allowed 120", "Not scored 80"]
}
