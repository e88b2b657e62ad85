import test_tabs { css, open_tab, role }
import ../helpers { add_reports, add_tafs, morning_taf, open_empty_shift, scorecard }

with test_tabs

test "the copied review has the findings, the adjustments and the note" {
  tab = open_tab("/")
  tab.click("Unpair cloud base 04:00–08:20")
  tab.type("Reviewer's note", "Fog was slow.")
  tab.click("Share review")
  tab.click(role(:menuitem, "Copy as text"))
  expect tab.copied() == """
    Forecast review: XMPL, 7 Jan 2027, 03:00–15:00 UTC

    TAF issued 7 Jan 02:00. Its period is 7 Jan 03:00–15:00. It was in force 03:00–15:00.

    Wind. Bad from 25 kt.
    - Miss (observed 04:20–04:50). Bad weather went unforecast for 30 min.
    - On time (forecast 11:00–14:00, observed 11:20–13:20). The forecast was right for the start, and was right for the end.
    - Spell flagged (11:00–14:00). It was bad for 120 of the 180 observed minutes. That's 67%, and 50% is allowed.
    Minutes: 510 right, good; 180 either allowed; 30 missed.

    Visibility. Bad below 1,500 m.
    - Early (forecast 04:00–08:00, observed 05:50–09:20). The forecast was 50 min early for the start, and was 1 h 20 min early for the end.
    - False alarm (forecast 13:00–15:00). It was forecast to be bad at times, and was never seen to be.
    - Excluded as faulty: 50 m at 10:50.
    Minutes: 250 right, good; 70 right, bad; 240 either allowed; 130 early or late; 30 not scored.

    Cloud base. Bad below 500 ft.
    - Acceptable (forecast 04:00–08:00, pairing adjusted). It has no partner, but the forecast allowed all that was observed.
    - Miss (observed 04:50–08:20, pairing adjusted). Bad weather went unforecast for 20 min.
    - Miss (observed 13:20–14:20). Bad weather went unforecast for 1 h.
    Minutes: 400 right, good; 120 right, bad; 120 either allowed; 80 missed.

    Note: Fog was slow.

    """
}

test "the download is named for its shift, and has the two misses that an exclusion leaves" {
  tab = open_empty_shift()
  add_tafs(tab, [morning_taf])
  reports = List.filled_by(12, i => {
    visibility = if 9 <= 6 + i < 14 { "0300" } else { "9999" }
    "EGXX 08{(6 + i).zero_pad(2)}00Z 24008KT {visibility} BKN020"
  })

  add_reports(tab, reports.join("\n"))
  tab.click("Exclude visibility 300 m at 11:00")
  expect scorecard(tab) == "0 0 0 2 0 0"
  tab.click("Share review")
  tab.click(role(:menuitem, "Download as text"))
  file = tab.downloads()[0]
  expect file.name == "EGXX-2027-01-08.txt"
  expect file.text().split_text("\n\n").list().filter(it => it.starts_with("Visibility")) == [
    """
      Visibility. Bad below 1,500 m.
      - Miss (observed 09:00–11:00). Bad weather went unforecast for 2 h.
      - Miss (observed 12:00–14:00). Bad weather went unforecast for 2 h.
      - Excluded as faulty: 300 m at 11:00.
      Minutes: 420 right, good; 240 missed; 60 not scored.
      """,
  ]
}

test "a note stays with its own shift" {
  tab = open_tab("/")
  tab.type("Reviewer's note", "Fog was slow.")
  tab.type("Open shift", "XMPL, 5 Jan 2027, 18:00–06:00")
  expect tab.value("Reviewer's note") == ""
  tab.type("Open shift", "XMPL, 7 Jan 2027, 03:00–15:00")
  expect tab.value("Reviewer's note") == "Fog was slow."
}

test "a note that's still being typed outlasts a reload" {
  tab = open_tab("/")
  tab.type("Reviewer's note", "Fog was slow.")
  tab.reload()
  expect tab.value("Reviewer's note") == "Fog was slow."
}

test "a note is saved however it's left" {
  tab = open_tab("/")
  tab.type("Reviewer's note", "Fog was")
  tab.type("Reviewer's note", "Fog was slow.")
  match each("close", "hide", "tab", "click") {
    "close" => tab.close()
    "hide" => tab.hide()
    "tab" => tab.press("tab")
    else => tab.click("All shifts")
  }

  expect open_tab("/").value("Reviewer's note") == "Fog was slow."
}

test "a note is one step for Undo, however many keys it took" {
  tab = open_tab("/")
  before = tab.value("Reviewer's note")
  for text in ["Fog", "Fog was", "Fog was slow."] { tab.type("Reviewer's note", text) }
  tab.press("tab")
  tab.click("Undo")
  expect tab.value("Reviewer's note") == before and tab.is_disabled("Undo")
}

test "a backup carries the work to another browser, and a damaged one changes nothing" {
  tab = open_tab("/")
  tab.click("Wind dot at 04:20")
  tab.click("All shifts")
  tab.click("Download a backup")
  backup = tab.downloads()[0].text()

  other = open_tab("/", browser: "other")
  other.click("All shifts")
  other.add_file("bad.json", "application/json", backup.replace(`"at":200`, `"at":100`).bytes)
  other.type(css("input[type=file]"), "bad.json")
  expect other.is_visible("That file isn't a Hindsight backup, or it's damaged.")
  expect scorecard(other) == "5 2 0 2 1 1"
  other.add_file("good.json", "application/json", backup.bytes)
  other.type(css("input[type=file]"), "good.json")
  other.click("Replace")
  expect scorecard(other) == "5 2 0 1 1 1"
}

test "a backup is refused if it has what no form would take" {
  tab = open_tab("/")
  tab.click("All shifts")
  tab.click("Download a backup")
  (sound, edited, reason) = each(
    (
      `"from":420,"to":480`,
      `"from":270,"to":480`,
      "In that backup, XMPL, 7 Jan 2027, 03:00–15:00 has changes that overlap or repeat.",
    ),
    (
      `"bulletins":[`,
      `"bulletins":[{"issued":120,"content":{"cancellation":{"from":0,"to":60}}},`,
      "That file isn't a Hindsight backup, or it's damaged.",
    ),
    (
      `"visibility":1500`,
      `"visibility":15000`,
      "In that backup, “Visibility below” is out of range.",
    ),
  )
  backup = tab.downloads()[0].text().replace(sound, edited)
  tab.add_file("edited.json", "application/json", backup.bytes)
  tab.type(css("input[type=file]"), "edited.json")
  expect tab.is_visible(reason) and not tab.is_visible("Replace")
}
