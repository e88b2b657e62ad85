// Whole shifts, entered as a forecaster would, that have several TAFs.
import test_tabs { BrowserTab, css }
import ../helpers {
  accept, add_tafs, add_weather, coverage, edit_shift, enter_shift, fill, listed, morning_taf,
  noon_taf, offer_tafs, outcome, problem, report_lines, reported, restored, scorecard, spelled_out,
  status, table_rows,
}

with test_tabs

const reissued = "1 0 0 0 0 0: On time Visibility; Forecast 13:00–18:00; Observed 14:00–18:00; Right, good 420; Right, bad 240; Either allowed 60"

const both: List<Text> = [
  "TAF issued 8 Jan 05:00. Its period is 8 Jan 06:00–9 Jan 06:00. It was in force 06:00–12:00.",
  "TAF issued 8 Jan 11:00. Its period is 8 Jan 12:00–9 Jan 12:00. It was in force 12:00–18:00.",
]

test "a routine reissue takes over, and a TAF for the next shift is left out" {
  end = each("", "=")
  tab = enter_shift([], [(1400, 1800)])
  offer_tafs(tab, ["TAF EGXX 081700Z 0818/0918 GOOD{end}", "{noon_taf}{end}", "{morning_taf}{end}"])
  expect status(tab) == "Read 2 TAFs."
  expect problem(tab)
    == "TAF 1 (EGXX 081700Z 0818/0918) is left out. It has no minute of this shift."
  tab.click("Use these forecasts")
  expect outcome(tab) == reissued and listed(tab) == both and report_lines(tab)[2..4] == both
}

test "TAFs can be pasted one at a time, in either order" {
  tab = enter_shift([], [(1400, 1800)])
  for taf in each([morning_taf, noon_taf], [noon_taf, morning_taf]) { add_tafs(tab, [taf]) }
  expect outcome(tab) == reissued and listed(tab) == both
}

test "the TAFs outlast a reload, a backup and a corrected date" {
  tab = enter_shift([morning_taf, noon_taf], [(1400, 1800)])
  tab.reload()
  expect outcome(tab) == reissued and listed(tab) == both
  tab.click("All shifts")
  tab.click("Download a backup")
  other = restored(tab.downloads()[0].text())
  expect outcome(other) == reissued and listed(other) == both
  edit_shift(other, [("Date", "2027-01-09")])
  expect outcome(other) == reissued
  expect listed(other) == both.map(it => it.replace("9 Jan", "10 Jan").replace("8 Jan", "9 Jan"))
}

test "either TAF can be deleted, and that can be undone" {
  tab = enter_shift([morning_taf, noon_taf], [(1400, 1800)])
  tab.click("Delete the TAF of 11:00")
  expect tab.texts(css(".finding p")) == ["Bad weather went unforecast for 4 h."]
  tab.click("Undo")
  expect outcome(tab) == reissued
  tab.click("Delete the TAF of 05:00")
  expect outcome(tab) == "{reissued.replace("420", "60")}; Not scored 360"
  expect coverage(tab, "findings")
    == ["The minutes of 06:00–12:00 are outside the TAF's period, so they aren't scored."]
}

test "an edit changes only its own TAF, which keeps its issue time and its period" {
  tab = enter_shift([morning_taf, noon_taf], [(1400, 1800)])
  tab.click("Edit opening conditions in the TAF of 11:00")
  tab.type("Wind (kt)", "12")
  tab.click("Save")

  // This would overlap a change in the other TAF.
  for name in ["11:00", "05:00"] {
    tab.click("Add change in the TAF of {name}")
    fill(tab, [("From", "13:30"), ("Until", "15:00"), ("Visibility (m)", "100")])
    tab.click("Save")
    expect problem(tab).starts_with("That overlaps") == (name == "11:00")
    if name == "11:00" { tab.click("Cancel") }
  }

  expect outcome(tab) == reissued and listed(tab) == both
  tab.click("Delete gradual change 13:00–14:00 in the TAF of 11:00")
  expect table_rows(tab, "forecast") == [
    "Opening conditions 8 kt 10 km+ 2,000 ft",
    "Gradual change 13:30–15:00 100 m",
    "Opening conditions 12 kt 10 km+ 2,000 ft",
  ]
  expect scorecard(tab) == "0 0 0 1 0 0"
  tab.click("Undo")
  expect outcome(tab) == reissued
}

test "nothing is scored after a cancellation, and an episode bridges a brief one" {
  canceled =
    "The minutes of 10:00–18:00 are after the cancellation of 10:00, so they aren't scored."
  tab = enter_shift(
    ["TAF EGXX 080500Z 0806/0906 FOG", "TAF AMD EGXX 081000Z 0806/0906 CNL"],
    [(600, 1800)],
  )
  expect outcome(tab)
    == "1 0 0 0 0 0: On time Visibility; Forecast 06:00–10:00; Observed 06:00–10:00; Right, bad 240; Not scored 480"
  expect listed(tab)[1]
    == "Cancellation issued 8 Jan 10:00. Its period is 8 Jan 06:00–9 Jan 06:00. It left no TAF in force 10:00–18:00."
  expect coverage(tab, "findings") == [canceled] and report_lines(tab).has(canceled)

  add_tafs(tab, ["TAF AMD EGXX 081020Z 0810/0906 FOG"])
  expect outcome(tab)
    == "1 0 0 0 0 0: On time Visibility; Forecast 06:00–18:00; Observed 06:00–18:00; Right, bad 700; Not scored 20"
  tab.click("Undo")
  add_tafs(tab, ["TAF EGXX 081100Z 0812/0912 FOG"])
  expect outcome(tab)
    == "2 0 0 0 0 0: On time Visibility; On time Visibility; Forecast 06:00–10:00; Observed 06:00–10:00; Forecast 12:00–18:00; Observed 12:00–18:00; Right, bad 600; Not scored 120"
}

test "an earlier TAF doesn't come back when its amendment runs out" {
  tab = enter_shift([morning_taf, "TAF AMD EGXX 080900Z 0809/0815 GOOD"], [(1600, 1800)])
  expect outcome(tab) == "0 0 0 0 0 0: Right, good 540; Not scored 180"
  expect coverage(tab, "findings")
    == ["The minutes of 15:00–18:00 are after the TAF of 09:00 ran out, so they aren't scored."]
  expect listed(tab)[1].ends_with("It was in force 09:00–15:00.")
}

test "a TAF is only judged from its issue, and each gap has its own reason" {
  tab = enter_shift(["TAF EGXX 080620Z 0806/0906 GOOD"], [])
  expect outcome(tab) == "0 0 0 0 0 0: Right, good 700; Not scored 20"
  add_tafs(tab, ["TAF AMD EGXX 081700Z 0817/0906 CNL"])
  edit_shift(tab, [("From (UTC)", "05:00")])
  expect coverage(tab, "findings") == [
    [
      "The minutes of 05:00–06:00 are before any TAF's period, so they aren't scored.",
      "The minutes of 06:00–06:20 are before the TAF of 06:20 was issued, so they aren't scored.",
      "The minutes of 17:00–18:00 are after the cancellation of 17:00, so they aren't scored.",
    ].join(" "),
  ]
}

const patchy = "{morning_taf} TEMPO 0810/0814 0300 FG"

test "a spell that two TAFs repeat is judged once in each" {
  tab = enter_shift(
    [patchy, "TAF EGXX 081100Z 0812/0912 GOOD TEMPO 0812/0814 0300 FG"],
    [(1000, 1400)],
  )
  expect outcome(tab)
    == "1 0 0 0 0 1: On time Visibility; Spell in doubt Visibility; Spell flagged Visibility; Forecast 10:00–14:00; Observed 10:00–14:00; Temporary 10:00–14:00; TAF of 05:00; Temporary 12:00–14:00; TAF of 11:00; Right, good 480; Either allowed 240"
  seen = "It was bad for 120 of the 120 observed minutes. That's 100%, and 50% is allowed."
  expect reported(tab, about: "- Spell") == [
    "- Spell in doubt (10:00–14:00). {seen} Another 120 minutes of it weren't reviewed. It's from the TAF of 05:00.",
    "- Spell flagged (12:00–14:00). {seen} It's from the TAF of 11:00.",
  ]
}

test "each TAF's table has the share of its own spell, though their periods are the same" {
  tab = enter_shift(
    [patchy, "TAF AMD EGXX 081100Z 0810/0906 GOOD TEMPO 0810/0814 0300"],
    [(1000, 1200)],
  )
  expect tab.texts(css(".forecast .share")) == ["Seen 100%, in doubt", "Seen 34%"]
}

test "a spell that's withdrawn is no false alarm, and excuses no fog" {
  tab = enter_shift([patchy, "TAF AMD EGXX 080900Z 0809/0906 GOOD"], [])
  expect outcome(tab) == "0 0 0 0 0 0: Right, good 720"
  add_weather(tab, [(1000, 1100)])
  expect tab.texts(css(".finding p")) == ["Bad weather went unforecast for 1 h."]
}

test "a correction stands within a paste, and a later paste says that it replaces it" {
  tab = enter_shift(["TAF COR EGXX 080500Z 0806/0906 FOG", morning_taf], [(600, 1800)])
  expect scorecard(tab) == "1 0 0 0 0 0" and listed(tab).size == 1
  offer_tafs(tab, [morning_taf])
  expect status(tab) == "Read the opening conditions and 0 changes. That replaces the TAF of 05:00."
  tab.click("Replace the forecast")
  expect tab.texts(css(".finding p")) == ["Bad weather went unforecast for 12 h."]
}

test "one faulty TAF refuses the whole paste, and is named" {
  tab = enter_shift([], [])
  tab.click("Paste TAF")
  for (sound, faulty, heading, reason) in [
    ("EGXX", "EGYY", "EGYY 081100Z", "This TAF is for EGYY, and not EGXX."),
    (
      "0813/0814",
      "0713/0714",
      "EGXX 081100Z",
      "BECMG 0713/0714 is outside this TAF's period, 0812/0912.",
    ),
    (
      "081100Z",
      "081175Z",
      "EGXX 081175Z",
      "081175Z isn't an issue time near this shift, such as 080500Z.",
    ),
  ] {
    tab.type("TAF", spelled_out([morning_taf, noon_taf.replace(sound, faulty)]))
    expect problem(tab) == "TAF 2 ({heading} 0812/0912) is refused, so none is added. {reason}"
    expect tab.is_disabled(css("dialog button.primary"))
  }
}

fn type_forecast(tab: BrowserTab, visibility: Str) {
  tab.click("Enter forecast")
  fill(tab, [("Wind (kt)", "8"), ("Visibility (m)", visibility), ("Cloud base (ft)", "2000")])
}

test "a typed forecast comes before every TAF, and another says that it replaces it" {
  tab = enter_shift([], [(1400, 1800)])
  type_forecast(tab, "9999")
  expect status(tab) == ""
  accept(tab)
  add_tafs(tab, [noon_taf])
  expect outcome(tab) == reissued
  expect listed(tab)
    == ["Forecast with no issue time. It covers any hours. It was in force 06:00–12:00.", both[1]]
  type_forecast(tab, "300")
  expect status(tab) == "That replaces the forecast with no issue time."
  accept(tab)
  expect listed(tab).size == 2 and scorecard(tab) == "1 0 0 0 1 0"
}

// A TAF of good weather for 0806/0906, as it was saved before issue times were.
const saved_without_issue = `{"standards":{"limits":{"wind":25,"visibility":1500,"cloud":500},"spell_share":50,"hold":60,"lull":30,"tolerance":30,"reach":180},"shifts":{"old":{"airfield":"EGXX","date":"2027-01-08","hours":{"from":360,"to":1080},"forecast":{"opening":{"wind":8,"visibility":10000,"cloud":2000},"changes":[],"period":{"from":360,"to":1800}},"logbook":{"entries":[]},"decisions":[],"note":""}}}`

test "a TAF in an old backup scores all of its period, and comes before one that's pasted" {
  tab = restored(saved_without_issue)
  add_weather(tab, [])
  expect outcome(tab) == "0 0 0 0 0 0: Right, good 720"
  add_weather(tab, [(1400, 1800)])
  add_tafs(tab, [noon_taf])
  expect outcome(tab) == reissued
}

test "two TAFs that were issued a day apart have different names" {
  tab = enter_shift([morning_taf], [])
  edit_shift(tab, [("From (UTC)", "07:00"), ("Until (UTC)", "07:00")])
  add_tafs(tab, ["TAF EGXX 090500Z 0906/1006 GOOD"])
  tab.click("Delete the TAF of 9 Jan 05:00")
  expect tab.is_visible("Delete the TAF of 8 Jan 05:00") and listed(tab).size == 1
}
