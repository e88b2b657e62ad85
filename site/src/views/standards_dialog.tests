import test_tabs { css, open_tab }
import ../helpers { fill, problem, scorecard }

with test_tabs

test "new thresholds are previewed, and change nothing until they're saved" {
  tab = open_tab("/")
  tab.click("Thresholds")
  fill(tab, [("A forecast is on time within", "80"), ("A temporary spell may take up", "67")])
  expect tab.texts(css("dialog .scorecard dd")) == ["3", "0", "0", "2", "1", "0"]
  tab.click("Cancel")
  expect scorecard(tab) == "2 1 0 2 1 1"
}

test "a higher wind threshold leaves only the strongest gusts as bad weather" {
  tab = open_tab("/")
  tab.click("Thresholds")
  tab.type("Wind from", "")
  tab.click("Save")
  expect problem(tab) == "“Wind from” has to be a whole number from 1 to 250."
  tab.type("Wind from", "35")
  tab.click("Save")
  expect tab.is_visible("Bad from 35 kt") and tab.is_visible("Observed 12:20–12:50")
  expect scorecard(tab) == "1 1 0 3 1 0"
}

test "a threshold can be typed as the page shows it" {
  tab = open_tab("/")
  tab.click("Thresholds")
  tab.type("Visibility below", "1,600")
  tab.click("Save")
  expect tab.is_visible("Bad below 1,600 m")
}

test "the two settings that have a second job say so, and a phone cuts nothing off" {
  tab = open_tab("/")
  tab.resize(390, 800)
  tab.click("Thresholds")
  jobs = ["A forecast is on time within", "Episodes pair when apart by up to"].flat_map(
    label => tab.texts(css("#{tab.attribute(label, "aria-describedby") else "none"}"))
  )
  expect jobs == [
    "It's also how many wrong minutes a stretch in a pair may have without being a finding.",
    "It's also the most minutes that count as early or late at each end of a pair.",
  ]
  expect tab.texts(css(".settings .hint")) == jobs
  expect not tab.overflows_horizontally(css("dialog, .settings, .settings > :is(label, p)"))
  expect tab.bounding_boxes(css("dialog, .settings > *"))
    .all(it => it.x >= 0.0 and it.x + it.width <= 390.0)
  tab.click("Save")
  expect tab.count(css("dialog")) == 0
}
