import test_tabs { css, open_tab, role }
import ../helpers { findings, scorecard, strip }

with test_tabs

test "unpairing turns a timing error into a false alarm and a miss, and can be reset" {
  tab = open_tab("/")
  expect tab.attribute(css(".lane-visibility polygon"), "points") == "240,0 480,0 560,10 350,10"
  tab.click("Unpair visibility 04:00–09:20")
  expect scorecard(tab) == "2 0 0 3 2 1" and tab.count(css(".adjusted")) == 2
  expect tab.texts(css(".lane-visibility .bar")) == ["False alarm", "False alarm", "Miss"]
  expect tab.count(css(".lane-visibility polygon")) == 0
  expect strip(tab, "visibility").has("05:00–05:50 False alarm")
  expect strip(tab, "visibility").has("08:00–09:20 Missed")
  expect tab.is_visible("It was forecast to be bad, and was good for 50 min.")
  tab.click("Reset pairings")
  expect scorecard(tab) == "2 1 0 2 1 1" and tab.count(css(".adjusted")) == 0
}

test "an episode's menu pairs it with another, and unpairs it again" {
  tab = open_tab("/")
  tab.click("Wind observed 04:20–04:50")
  tab.click(role(:menuitemcheckbox, "Forecast 11:00–14:00"))
  expect findings(tab)[..2] == ["Late Wind", "Spell flagged Wind"]
  expect tab.is_visible(
    "The forecast was 6 h 40 min late for the start, and was right for the end."
  )
  tab.click(role(:menuitemcheckbox, "Forecast 11:00–14:00"))
  expect scorecard(tab) == "2 1 0 2 1 1" and tab.count(css(".adjusted")) == 0
}

test "a finding's chips have the same menu" {
  tab = open_tab("/")
  tab.click("Observed 13:20–14:20")
  tab.click(role(:menuitemcheckbox, "Forecast 04:00–08:00"))
  expect findings(tab).last() == "Early Cloud base"
}

test "a decision outlasts a change to its episodes" {
  tab = open_tab("/")
  tab.click("Unpair visibility 04:00–09:20")
  tab.click("Visibility dot at 05:50")
  tab.reload()
  expect tab.is_visible("Observed 06:20–09:20") and scorecard(tab) == "2 0 0 3 2 1"
}
