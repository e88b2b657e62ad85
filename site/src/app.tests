import test_tabs { css, open_tab }
import ./helpers { findings, scorecard }

with test_tabs

test "the first visit reviews a sample shift" {
  tab = open_tab("/")
  expect tab.texts(css("h1")) == ["XMPL · 7 Jan 2027"]
  expect scorecard(tab) == "2 1 2 1 1"
  expect findings(tab) == [
    "Miss Wind",
    "On time Wind",
    "Spell flagged Wind",
    "Early Visibility",
    "False alarm Visibility",
    "On time Cloud base",
    "Miss Cloud base",
  ]
  expect tab.texts(css(".finding p")) == [
    "Bad weather went unforecast for 30 min.",
    "The forecast was right for the start, and was right for the end.",
    "It was bad for 120 of the 180 observed minutes. That's 67%, and 50% is allowed.",
    "The forecast was 50 min early for the start, and was 1 h 20 min early for the end.",
    "It was forecast to be bad at times, and was never seen to be.",
    "The forecast was right for the start, and was 20 min early for the end.",
    "Bad weather went unforecast for 1 h.",
  ]
  expect tab.texts(css(".finding.tone-early .chip"))
    == ["Forecast 04:00–08:00", "Observed 05:50–09:20"]
}

test "both screens fit a phone" {
  tab = open_tab("/")
  tab.resize(390, 800)
  expect not tab.overflows_horizontally(css("html"))
  tab.click("All shifts")
  expect not tab.overflows_horizontally(css("html"))
}

test "random clicks and typing never break the page" {
  set_time_limit(120s)
  open_tab("/").run_random_steps(40)
}
