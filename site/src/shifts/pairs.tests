// Whole shifts, entered as a forecaster would, in which a forecast has a partner and is still
// wrong.
import test_tabs { css, role }
import ../helpers {
  add_reports, enter_shift, findings, minutes, placed, reported, scorecard, table_rows,
}

with test_tabs

// These have no issue time, so none of them can be after the event.
const good_taf = "TAF EGXX 0806/0906 GOOD"
const foggy_taf = "TAF EGXX 0806/0906 FOG"
const clears_and_returns = "{foggy_taf} BECMG 0808/0809 9999 BECMG 0816/0817 0300 FG"

const in_pair = "within a pair"
const marks = ".lane-visibility .lapses .bar"

test "fog that never cleared is a miss, though its pair is on time" {
  tab = enter_shift([clears_and_returns], [(600, 1800)])
  expect minutes(tab) == ["Right, bad 180", "Either allowed 120", "Missed 420"]
  expect scorecard(tab) == "1 0 0 1 0 0"
  expect findings(tab) == ["On time Visibility", "Miss Visibility"]
  expect tab.texts(css(".finding p")) == [
    "The forecast was right for the start, and was right for the end. It was wrong for 7 h in between.",
    "Bad weather went unforecast for 7 h.",
  ]
  expect tab.texts(css(".finding.tone-miss .chip")) == ["Within a pair, 09:00–16:00"]
  expect tab.texts(css(marks)) == ["Miss"]
  expect placed(tab, "visibility", marks) == ["180 420"]
  expect tab.is_visible(role(:img, "Miss within a pair, 09:00–16:00"))
  expect tab.count(css(".finding.tone-miss button, .lapses button")) == 0
  expect reported(tab, about: in_pair)
    == ["- Miss (within a pair, 09:00–16:00). Bad weather went unforecast for 7 h."]
  tab.click("All shifts")
  expect scorecard(tab) == "6 2 0 3 1 1"
  expect table_rows(tab, "archive")[0] == "8 Jan 2027 06:00–18:00 EGXX 1 0 0 1 0 0 80%"
}

test "an excluded reading shortens a miss within a pair, and doesn't split it" {
  tab = enter_shift([clears_and_returns], [(600, 1800)])
  tab.click("Visibility dot at 12:00")
  expect scorecard(tab) == "1 0 0 1 0 0"
  expect reported(tab, about: in_pair)
    == ["- Miss (within a pair, 09:00–16:00). Bad weather went unforecast for 6 h 30 min."]
  expect minutes(tab) == ["Right, bad 180", "Either allowed 120", "Missed 390", "Not scored 30"]
}

test "a break in forecast fog is only a false alarm if it's longer than the tolerance" {
  tab = enter_shift([foggy_taf], [(600, 1200), (1230, 1800)])
  expect scorecard(tab) == "1 0 0 0 0 0" and minutes(tab) == ["Right, bad 690", "False alarm 30"]
  expect tab.count(css(".lapses")) == 0
  add_reports(tab, "EGXX 081230Z 24008KT 9999 BKN020")
  expect scorecard(tab) == "1 0 0 0 1 0" and tab.texts(css(marks)) == ["False alarm"]
  expect placed(tab, "visibility", marks) == ["360 60"]
  expect reported(tab, about: in_pair) == [
    "- False alarm (within a pair, 12:00–13:00). It was forecast to be bad, and was good for 1 h.",
  ]
}

test "twelve hours of forecast fog, of which 30 minutes came, are mostly false alarms" {
  tab = enter_shift([foggy_taf], [(1100, 1130)])
  expect minutes(tab) == ["Right, bad 30", "Early or late 360", "False alarm 330"]
  expect scorecard(tab) == "0 1 0 0 2 0"
  expect findings(tab) == ["Early Visibility", "False alarm Visibility", "False alarm Visibility"]
  expect tab.texts(css(".finding.tone-early p"))
    == ["The forecast was 5 h early for the start, and was 6 h 30 min late for the end."]
  expect tab.texts(css(marks)) == ["False alarm", "False alarm"]
  expect placed(tab, "visibility", marks) == ["0 120", "510 210"]
  expect reported(tab, about: in_pair) == [
    "- False alarm (within a pair, 06:00–08:00). It was forecast to be bad, and was good for 2 h.",
    "- False alarm (within a pair, 14:30–18:00). It was forecast to be bad, and was good for 3 h 30 min.",
  ]
}

test "a temporary spell of an hour doesn't cover ten hours of fog" {
  tab = enter_shift(["{good_taf} TEMPO 0807/0808 0300 FG"], [(700, 1700)])
  expect minutes(tab) == ["Right, good 120", "Either allowed 60", "Early or late 180", "Missed 360"]
  expect scorecard(tab) == "0 1 0 1 0 1"
  expect findings(tab) == ["Early Visibility", "Miss Visibility", "Spell flagged Visibility"]
  expect reported(tab, about: in_pair)
    == ["- Miss (within a pair, 11:00–17:00). Bad weather went unforecast for 6 h."]

  // Unscored minutes use up none of the limit.
  tab.click("Visibility dot at 09:00")
  expect minutes(tab).has("Early or late 180")
  expect reported(tab, about: in_pair)
    == ["- Miss (within a pair, 11:30–17:00). Bad weather went unforecast for 5 h 30 min."]
}

test "the timing limit is the office's pairing distance" {
  tab = enter_shift([foggy_taf], [(1100, 1130)])
  tab.click("Thresholds")
  tab.type("Episodes pair when apart by up to", "400")
  expect tab.texts(css("dialog .scorecard dd")) == ["0", "1", "0", "0", "0", "0"]
  tab.click("Save")
  expect scorecard(tab) == "0 1 0 0 0 0" and minutes(tab) == ["Right, bad 30", "Early or late 690"]
}

test "fog that outlasts the limit is missed, and is a miss once that's over the tolerance" {
  tab = enter_shift(["{foggy_taf} BECMG 0808/0809 9999"], [(600, 1200)])
  expect scorecard(tab) == "0 1 0 0 0 0" and minutes(tab)[3..] == ["Early or late 180"]
  add_reports(tab, "EGXX 081200Z 24008KT 0300 BKN020")
  expect scorecard(tab) == "0 1 0 0 0 0" and minutes(tab)[3..] == ["Early or late 180", "Missed 30"]
  expect tab.texts(css(".finding p"))
    == ["The forecast was right for the start, and was 3 h 30 min early for the end."]
  add_reports(tab, "EGXX 081230Z 24008KT 0300 BKN020")
  expect scorecard(tab) == "0 1 0 1 0 0"
  expect reported(tab, about: in_pair)
    == ["- Miss (within a pair, 12:00–13:00). Bad weather went unforecast for 1 h."]
}

test "unpairing leaves one false alarm, and nothing within a pair" {
  tab = enter_shift([foggy_taf], [(1100, 1130)])
  tab.click("Unpair visibility 06:00–18:00")
  expect scorecard(tab) == "0 0 0 0 1 0" and reported(tab, about: in_pair).is_empty()
  expect findings(tab) == ["False alarm Visibility", "Acceptable Visibility"]
  expect tab.is_visible("It was forecast to be bad, and was good for 11 h 30 min.")
}

test "a pair whose start can't be timed to within the tolerance isn't verified" {
  tab = enter_shift(["{good_taf} FM081000 24008KT 0300 BKN020"], [(1100, 1800)])
  expect scorecard(tab) == "0 1 0 0 0 0"

  // The fog still came an hour late, for all that anyone knows.
  tab.click("Visibility dot at 10:00")
  expect findings(tab) == ["Not verified Visibility"] and scorecard(tab) == "0 0 0 0 0 0"
  expect tab.texts(css(".finding p"))
    == ["The forecast was at least 30 min early for the start, and was right for the end."]

  // Here it can't have been more than 30 minutes late.
  add_reports(tab, "EGXX 081030Z 24008KT 0300 BKN020")
  expect scorecard(tab) == "1 0 0 0 0 0"
}

test "a start that follows a gap in the observations is left out of the average" {
  tab = enter_shift(["{good_taf} FM081000 24008KT 0300 BKN020"], [(1000, 1800)])
  expect tab.texts(css(".of-visibility .hint")) == ["1 start timed: on time."]
  tab.click("Visibility dot at 09:30")
  expect tab.texts(css(".of-visibility .hint")) == []
}
