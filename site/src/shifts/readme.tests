// Follows the example in README.md word for word. If either changes, change the other.
import test_tabs { css, open_tab }
import ../helpers { findings, problem, scorecard, start_shift, status }

with test_tabs

const taf = """
  TAF EGXX 080500Z 0806/0812 24008KT 9999 BKN020
    TEMPO 0806/0808 24020G35KT
    FM080800 24008KT 0300 FG BKN020
  """

const metars = """
  EGXX 080600Z 24008KT 9999 BKN020
  EGXX 080700Z 24018G32KT 9999 BKN020
  EGXX 080800Z 24008KT 9999 BKN020
  EGXX 080900Z 24008KT 0300 FG BKN020
  EGXX 081000Z 24008KT 0300 FG BKN020
  EGXX 081100Z 24008KT 0300 FG BKN002
  """

test "the README's example gives no warning, and just the findings that it says" {
  tab = open_tab("/")
  start_shift(tab, "EGXX", "2027-01-08", "06:00", "12:00")
  tab.click("Paste TAF")
  tab.paste("TAF", taf)
  expect status(tab) == "Read the opening conditions and 2 changes." and problem(tab) == ""
  tab.click("Use this forecast")
  tab.click("Paste METARs")
  tab.paste("METARs", metars)
  expect status(tab) == "Read 6 observations." and problem(tab) == ""
  tab.click("Add them")
  expect tab.count(css(".alert, .findings .coverage")) == 0
  expect scorecard(tab) == "1 1 0 1 0 0"
  expect findings(tab) == ["On time Wind", "Early Visibility", "Miss Cloud base"]
  expect tab.texts(css(".finding p")) == [
    "The forecast was right for the start, and was right for the end.",
    "The forecast was 1 h early for the start, and was right for the end.",
    "Bad weather went unforecast for 1 h.",
  ]
  expect tab.texts(css(".finding .chip")) == [
    "Forecast 06:00–08:00",
    "Observed 07:00–08:00",
    "Forecast 08:00–12:00",
    "Observed 09:00–12:00",
    "Observed 11:00–12:00",
  ]
}
