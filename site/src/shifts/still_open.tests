// Whole shifts, entered as a forecaster would, that end before their forecasts do.
import test_tabs { css, role }
import ../helpers {
  add_tafs, add_weather, edit_shift, enter_shift, fill, listed, morning_taf, outcome, reported,
  scorecard, table_rows,
}

with test_tabs

const evening_fog = "{morning_taf} TEMPO 0817/0823 0300 FG"

// The outcomes of a shift whose one finding is a forecast of fog for these hours.
fn still_open(hours: Str, classes: Str) -> Text {
  "0 0 0 0 0 0: Still open Visibility; Forecast {hours}; {classes}"
}

fn false_alarm(hours: Str, classes: Str) -> Text {
  "0 0 0 0 1 0: False alarm Visibility; Forecast {hours}; {classes}"
}

const last_hour = "Right, good 660; Either allowed 60"
const last_four_hours = "Right, good 480; Either allowed 240"

test "a spell that has had one of its six hours is still open, and isn't counted" {
  tab = enter_shift([evening_fog], [])
  expect outcome(tab) == still_open("17:00–18:00", last_hour)
  expect tab.texts(css(".finding p")) == ["The shift ended before the forecast did."]
  expect tab.texts(css(".lane-visibility .tone-still_open .bar")) == ["Still open"]
  expect reported(tab)
    == ["- Still open (forecast 17:00–18:00). The shift ended before the forecast did."]
  tab.reload()
  expect outcome(tab) == still_open("17:00–18:00", last_hour)

  // The totals are those of the three samples, which score as they did.
  tab.click("All shifts")
  expect table_rows(tab, "archive")[0] == "8 Jan 2027 06:00–18:00 EGXX 0 0 0 0 0 0 100%"
  expect scorecard(tab) == "5 2 0 2 1 1"
}

test "a typed forecast has no period, and runs on too" {
  tab = enter_shift([], [])
  tab.click("Enter forecast")
  fill(tab, [("Wind (kt)", "8"), ("Visibility (m)", "9999"), ("Cloud base (ft)", "2000")])
  tab.click("Save")
  tab.click("Add change")
  fill(tab, [
    ("Kind", "Temporary spell (TEMPO)"),
    ("From", "17:00"),
    ("Until", "23:00"),
    ("Visibility (m)", "300"),
  ])
  tab.click("Save")
  expect outcome(tab) == still_open("17:00–18:00", last_hour)
}

test "it's a false alarm once the shift is lengthened to its end" {
  tab = enter_shift([evening_fog], [])
  edit_shift(tab, [("Until (UTC)", "20:00")])
  add_weather(tab, [], from: 1800, to: 2000)
  expect outcome(tab) == still_open("17:00–20:00", "Right, good 660; Either allowed 180")
  edit_shift(tab, [("Until (UTC)", "23:00")])
  add_weather(tab, [], from: 2000, to: 2300)
  expect outcome(tab) == false_alarm("17:00–23:00", "Right, good 660; Either allowed 360")
}

test "a spell that ends with the shift is a false alarm, unless another follows at once" {
  (next, expected) = each(
    ("", false_alarm("14:00–18:00", last_four_hours)),
    ("TEMPO 0819/0822 0300 FG", false_alarm("14:00–18:00", last_four_hours)),
    ("TEMPO 0818/0822 0300 FG", still_open("14:00–18:00", last_four_hours)),
  )
  expect outcome(enter_shift(["{morning_taf} TEMPO 0814/0818 0300 FG {next}"], [])) == expected
}

test "a spell doesn't run on past its TAF's period" {
  tab = enter_shift([evening_fog.replace("0806/0906", "0806/0818")], [])
  expect outcome(tab) == false_alarm("17:00–18:00", last_hour)
}

test "a sudden change is still open too, and its minutes keep their class" {
  tab = enter_shift(["{morning_taf} FM081740 FOG"], [])
  expect outcome(tab) == still_open("17:40–18:00", "Right, good 700; False alarm 20")
}

test "a forecast that has been wrong for longer than the tolerance stays a false alarm" {
  (from, expected) = each(
    ("1730", still_open("17:30–18:00", "Right, good 690; False alarm 30")),
    ("1729", false_alarm("17:29–18:00", "Right, good 689; False alarm 31")),
    ("1400", false_alarm("14:00–18:00", "Right, good 480; False alarm 240")),
  )
  expect outcome(enter_shift(["{morning_taf} FM08{from} FOG"], [])) == expected
}

test "a gradual change that's under way is acceptable" {
  tab = enter_shift(["{morning_taf} BECMG 0817/0819 0300 FG"], [])
  expect outcome(tab) == "0 0 0 0 0 0: Acceptable Visibility; Forecast 17:00–18:00; {last_hour}"
}

test "it pairs with a nearby miss, and can be unpaired and paired by hand" {
  late = "0 1 0 0 0 0: Late Visibility; Forecast 17:00–18:00; Observed 15:00–16:00; Right, good 600; Either allowed 60; Early or late 60"
  tab = enter_shift([evening_fog], [(1500, 1600)])
  expect outcome(tab) == late
  expect tab.texts(css(".finding p"))[0].starts_with("The forecast was 2 h late for the start,")
  tab.click("Unpair visibility 15:00–18:00")
  expect outcome(tab)
    == "0 0 0 1 0 0: Miss Visibility; Still open Visibility; Observed 15:00–16:00; Forecast 17:00–18:00; Right, good 600; Either allowed 60; Missed 60"
  expect tab.texts(css(".finding p"))[0] == "Bad weather went unforecast for 1 h."
  tab.click("Visibility forecast 17:00–18:00")
  tab.click(role(:menuitemcheckbox, "Observed 15:00–16:00"))
  expect outcome(tab) == late
}

test "a spell whose fog came before the shift ended is on time" {
  expect outcome(enter_shift([evening_fog], [(1730, 1800)]))
    == "1 0 0 0 0 0: On time Visibility; Forecast 17:00–18:00; Observed 17:30–18:00; {last_hour}"
}

test "only the TAF in force in the last minute can run on" {
  (change, expected) = each(
    ("", false_alarm("15:00–17:00", "Right, good 600; Either allowed 120")),
    ("TEMPO 0817/0823 0300 FG", still_open("15:00–18:00", "Right, good 540; Either allowed 180")),
  )
  amendment = "TAF AMD EGXX 081700Z 0817/0906 GOOD {change}"
  expect outcome(enter_shift(["{morning_taf} TEMPO 0815/0823 0300 FG", amendment], [])) == expected
}

test "a TAF that takes over as the shift ends makes no difference" {
  (first, second, expected) = each(
    ("TEMPO 0817/0823 0300 FG", "GOOD", still_open("17:00–18:00", last_hour)),
    ("TEMPO 0817/0818 0300 FG", "FOG", false_alarm("17:00–18:00", last_hour)),
  )
  tab = enter_shift([], [])

  // A paste leaves out a TAF that has no minute of the shift.
  edit_shift(tab, [("Until (UTC)", "20:00")])
  add_tafs(tab, ["{morning_taf} {first}", "TAF EGXX 081700Z 0818/0918 {second}"])
  edit_shift(tab, [("Until (UTC)", "18:00")])
  expect outcome(tab) == expected and listed(tab).size == 2
}

const fog_and_wind = "{morning_taf} TEMPO 0816/0818 0300 FG TEMPO 0816/0822 24030KT"

test "each element runs on by itself" {
  expect outcome(enter_shift([fog_and_wind], []))
    == "0 0 0 0 1 0: Still open Wind; False alarm Visibility; Forecast 16:00–18:00; Forecast 16:00–18:00; Right, good 600; Either allowed 120"
}

test "both verdicts are whole on the timeline, in a wide window and a narrow one" {
  tab = enter_shift([fog_and_wind], [])
  bars = css(".predicted .bar")
  expect tab.texts(bars) == ["Still open", "False alarm"]
  for width in [1280, 390] {
    tab.resize(width, 800)
    expect not tab.overflows_horizontally(css("html, .predicted .bar, .finding"))

    // Each has room for its words, in one line or two, and stays clear of the row below.
    (boxes, rows) = (tab.bounding_boxes(bars), tab.bounding_boxes(css(".rows")))
    for i, box in boxes {
      expect box.width > 70.0 or (box.width > 36.0 and box.height > 24.0)
      expect box.y + box.height < rows[i].y + 0.6 * rows[i].height
    }
  }
}
