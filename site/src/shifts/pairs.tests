// Whole shifts, entered as a forecaster would, in which a forecast has a partner and is still
// wrong.
import test_tabs { BrowserTab, css, role }
import ../helpers {
  add_fog, add_reports, findings, minutes, open_with_taf, report_lines, scorecard, table_rows,
}

with test_tabs

// Reviews 06:00–18:00 at EGXX.
fn review_fog(taf: Str, fogs: [(Int, Int)]) -> BrowserTab {
  tab = open_with_taf("06:00", "18:00", "0806/0906 24008KT {taf}")
  add_fog(tab, fogs)
  tab
}

// Each mark's words, and then its left edge and its width in minutes, as measured on the chart.
fn marks(tab: BrowserTab) -> List<Text> {
  chart = tab.bounding_box(css(".lane-visibility .chart svg"))
  target = css(".lane-visibility .lapses .bar")
  (words, boxes) = (tab.texts(target), tab.bounding_boxes(target))
  List.filled_by(boxes.size, i => {
    lengths = [boxes[i].x - chart.x, boxes[i].width]
    "{words[i]} {lengths.map(it => (it * 720.0 / chart.width).to_fixed(0)).join(" ")}"
  })
}

// The report's lines on misses and false alarms within a pair.
fn reported(tab: BrowserTab) -> List<Text> {
  report_lines(tab).filter(line => line.contains("within a pair"))
}

const clears_and_returns = "0300 FG BKN020 BECMG 0808/0809 9999 BECMG 0816/0817 0300 FG"

test "fog that never cleared is a miss, though its pair is on time" {
  tab = review_fog(clears_and_returns, [(600, 1800)])
  expect minutes(tab) == ["Right, bad 180", "Either allowed 120", "Missed 420"]
  expect scorecard(tab) == "1 0 0 1 0 0"
  expect findings(tab) == ["On time Visibility", "Miss Visibility"]
  expect tab.texts(css(".finding p")) == [
    "The forecast was right for the start, and was right for the end. It was wrong for 7 h in between.",
    "Bad weather went unforecast for 7 h.",
  ]
  expect tab.texts(css(".finding.tone-miss .chip")) == ["Within a pair, 09:00–16:00"]
  expect marks(tab) == ["Miss 180 420"]
  expect tab.is_visible(role(:img, "Miss within a pair, 09:00–16:00"))
  expect tab.count(css(".finding.tone-miss button, .lapses button")) == 0
  expect reported(tab)
    == ["- Miss (within a pair, 09:00–16:00). Bad weather went unforecast for 7 h."]
  tab.click("All shifts")
  expect scorecard(tab) == "6 2 0 3 1 1"
  expect table_rows(tab, "archive")[0] == "8 Jan 2027 06:00–18:00 EGXX 1 0 0 1 0 0 80%"
}

test "an excluded reading shortens a miss within a pair, and doesn't split it" {
  tab = review_fog(clears_and_returns, [(600, 1800)])
  tab.click("Visibility dot at 12:00")
  expect scorecard(tab) == "1 0 0 1 0 0"
  expect reported(tab)
    == ["- Miss (within a pair, 09:00–16:00). Bad weather went unforecast for 6 h 30 min."]
  expect minutes(tab) == ["Right, bad 180", "Either allowed 120", "Missed 390", "Not scored 30"]
}

test "a break in forecast fog is only a false alarm if it's longer than the tolerance" {
  tab = review_fog("0300 FG BKN020", [(600, 1200), (1230, 1800)])
  expect scorecard(tab) == "1 0 0 0 0 0" and minutes(tab) == ["Right, bad 690", "False alarm 30"]
  expect tab.count(css(".lapses")) == 0
  add_reports(tab, "EGXX 081230Z 24008KT 9999 BKN020")
  expect scorecard(tab) == "1 0 0 0 1 0" and marks(tab) == ["False alarm 360 60"]
  expect reported(tab) == [
    "- False alarm (within a pair, 12:00–13:00). It was forecast to be bad, and was good for 1 h.",
  ]
}

test "twelve hours of forecast fog, of which 30 minutes came, are mostly false alarms" {
  tab = review_fog("0300 FG BKN020", [(1100, 1130)])
  expect minutes(tab) == ["Right, bad 30", "Early or late 360", "False alarm 330"]
  expect scorecard(tab) == "0 1 0 0 2 0"
  expect findings(tab) == ["Early Visibility", "False alarm Visibility", "False alarm Visibility"]
  expect tab.texts(css(".finding.tone-early p"))
    == ["The forecast was 5 h early for the start, and was 6 h 30 min late for the end."]
  expect marks(tab) == ["False alarm 0 120", "False alarm 510 210"]
  expect reported(tab) == [
    "- False alarm (within a pair, 06:00–08:00). It was forecast to be bad, and was good for 2 h.",
    "- False alarm (within a pair, 14:30–18:00). It was forecast to be bad, and was good for 3 h 30 min.",
  ]
}

test "a temporary spell of an hour doesn't cover ten hours of fog" {
  tab = review_fog("9999 BKN020 TEMPO 0807/0808 0300 FG", [(700, 1700)])
  expect minutes(tab) == ["Right, good 120", "Either allowed 60", "Early or late 180", "Missed 360"]
  expect scorecard(tab) == "0 1 0 1 0 1"
  expect findings(tab) == ["Early Visibility", "Miss Visibility", "Spell flagged Visibility"]
  expect reported(tab)
    == ["- Miss (within a pair, 11:00–17:00). Bad weather went unforecast for 6 h."]

  // Unscored minutes use up none of the limit.
  tab.click("Visibility dot at 09:00")
  expect minutes(tab).has("Early or late 180")
  expect reported(tab)
    == ["- Miss (within a pair, 11:30–17:00). Bad weather went unforecast for 5 h 30 min."]
}

test "the timing limit is the office's pairing distance" {
  tab = review_fog("0300 FG BKN020", [(1100, 1130)])
  tab.click("Thresholds")
  tab.type("Episodes pair when apart by up to", "400")
  expect tab.texts(css("dialog .scorecard dd")) == ["0", "1", "0", "0", "0", "0"]
  tab.click("Save")
  expect scorecard(tab) == "0 1 0 0 0 0" and minutes(tab) == ["Right, bad 30", "Early or late 690"]
}

test "fog that outlasts the limit is missed, and is a miss once that's over the tolerance" {
  tab = review_fog("0300 FG BKN020 BECMG 0808/0809 9999", [(600, 1200)])
  expect scorecard(tab) == "0 1 0 0 0 0" and minutes(tab)[3..] == ["Early or late 180"]
  add_reports(tab, "EGXX 081200Z 24008KT 0300 BKN020")
  expect scorecard(tab) == "0 1 0 0 0 0" and minutes(tab)[3..] == ["Early or late 180", "Missed 30"]
  expect tab.texts(css(".finding p"))
    == ["The forecast was right for the start, and was 3 h 30 min early for the end."]
  add_reports(tab, "EGXX 081230Z 24008KT 0300 BKN020")
  expect scorecard(tab) == "0 1 0 1 0 0"
  expect reported(tab)
    == ["- Miss (within a pair, 12:00–13:00). Bad weather went unforecast for 1 h."]
}

test "unpairing leaves one false alarm, and nothing within a pair" {
  tab = review_fog("0300 FG BKN020", [(1100, 1130)])
  tab.click("Unpair visibility 06:00–18:00")
  expect scorecard(tab) == "0 0 0 0 1 0" and reported(tab).is_empty()
  expect findings(tab) == ["False alarm Visibility", "Acceptable Visibility"]
  expect tab.is_visible("It was forecast to be bad, and was good for 11 h 30 min.")
}

test "a pair whose start can't be timed to within the tolerance isn't verified" {
  tab = review_fog("9999 BKN020 FM081000 24008KT 0300 BKN020", [(1100, 1800)])
  expect scorecard(tab) == "0 1 0 0 0 0"

  // The fog still came an hour late, for all that anyone knows.
  tab.click("Visibility dot at 10:00")
  expect findings(tab) == ["Not verified Visibility"] and scorecard(tab) == "0 0 0 0 0 0"
  expect tab.texts(css(".finding p"))
    == ["The forecast was at least 30 min early for the start, and was right for the end."]

  // Here it can't have been more than 30 minutes late.
  add_reports(tab, "EGXX 081030Z 24008KT 0300 BKN020")
  expect scorecard(tab) == "1 0 0 0 0 0"
}

test "a start that follows a gap in the observations is left out of the average" {
  tab = review_fog("9999 BKN020 FM081000 24008KT 0300 BKN020", [(1000, 1800)])
  expect tab.texts(css(".of-visibility .hint")) == ["1 start timed: on time."]
  tab.click("Visibility dot at 09:30")
  expect tab.texts(css(".of-visibility .hint")) == []
}
