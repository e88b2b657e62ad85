import test_tabs { BrowserTab, css, open_tab, wait }
import ../helpers { strip }

with test_tabs

// Each box's left, top, width and height, as percentages of the inside of its chart.
fn boxes(tab: BrowserTab, element: Str, selector: Str) -> List<Text> {
  chart = tab.bounding_box(css(".lane-{element} .chart svg"))
  tab.bounding_boxes(css(".lane-{element} {selector}")).map(box => {
    shares = [
      (box.x - chart.x) / chart.width,
      (box.y - chart.y) / chart.height,
      box.width / chart.width,
      box.height / chart.height,
    ]
    shares.map(share => (share * 100.0).to_fixed(0)).join(" ")
  })
}

test "the strip shows the class of every minute" {
  tab = open_tab("/")
  expect strip(tab, "visibility") == [
    "03:00–04:00 Right, good",
    "04:00–05:00 Either allowed",
    "05:00–05:50 Early or late",
    "05:50–07:00 Right, bad",
    "07:00–08:00 Either allowed",
    "08:00–09:20 Early or late",
    "09:20–10:50 Right, good",
    "10:50–11:20 Not scored",
    "11:20–13:00 Right, good",
    "13:00–15:00 Either allowed",
  ]

  // These are 690 of 720, 560 of 690, and 640 of 720.
  expect tab.texts(css(".score strong")) == ["95%", "81%", "88%"]
}

test "the wind's chart draws the forecast and the readings to scale" {
  tab = open_tab("/")

  // The top is 70 kt. So 5 kt is 92.9% of the way down, 15 kt is 78.6%, and 68 kt is 2.9%.
  expect tab.texts(css(".lane-wind .scale span")) == ["70", "25"]
  expect tab.attribute(css(".lane-wind .forecast-line"), "d") == "M0 92.9H360M480 78.6H720"
  observed = tab.attribute(css(".lane-wind .observed-line"), "d") else ""
  expect observed.starts_with("M0 94.3H50V95.7H80V2.9H110V97.1H170")
  expect tab.count(css(".lane-wind .dot")) == 24
}

test "changes are drawn as bands, and an excluded reading breaks the line" {
  tab = open_tab("/")
  expect boxes(tab, "wind", ".band.gradual.rising") == ["50 79 17 14"]
  expect boxes(tab, "wind", ".band.temporary") == ["67 51 25 27"]
  expect boxes(tab, "wind", ".bad-zone") == ["0 0 100 64"]
  expect boxes(tab, "visibility", ".band.gradual:not(.rising)") == ["8 37 8 39"]
  expect boxes(tab, "visibility", ".bad-zone") == ["0 61 100 39"]
  observed = tab.attribute(css(".lane-visibility .observed-line"), "d") else ""
  expect observed.contains("H470M500 0.0")
  expect tab.count(css(".lane-visibility .dot.excluded")) == 1
}

test "each episode is a bar over its own minutes, with its verdict or its worst reading" {
  tab = open_tab("/")
  expect tab.texts(css(".lane-wind .bar")) == ["On time", "Miss", "Up to 37 kt"]
  expect tab.texts(css(".lane-visibility .bar")) == ["Early", "False alarm", "Down to 200 m"]
  bars = boxes(tab, "visibility", ".bar").map(box => box.words().list().map(it => copy it))
  expect bars.map(it => "{it[0]} {it[2]}") == ["8 33", "83 17", "24 29"]
}

// Where the middle of each element is, as a percentage of the way across the wind's chart.
fn middles(tab: BrowserTab, target: Str) -> List<Text> {
  chart = tab.bounding_box(css(".lane-wind .chart svg"))
  tab.bounding_boxes(target)
    .map(box => ((box.x + box.width / 2.0 - chart.x) * 100.0 / chart.width).to_fixed(0))
}

test "the dots, the strip and the hours all line up with the chart" {
  tab = open_tab("/")

  // The shift is 03:00 to 15:00, so 04:20 is 11% of the way across, and 04:35 is 13%.
  expect middles(tab, "Wind dot at 04:20") == ["11"]
  expect middles(tab, css(".lane-wind .stretch")) == ["6", "13", "41", "79", "96"]
  expect middles(tab, css(".lane-wind .axis span", text: "06:00")) == ["25"]
}

test "excluding a wild gust brings the wind's scale back down" {
  tab = open_tab("/")
  tab.click("Wind dot at 04:20")
  expect tab.texts(css(".lane-wind .scale span")) == ["40", "25"]
}

test "the keyboard can reach what a class of minute means" {
  tab = open_tab("/")
  tab.focus("Minute to inspect")
  tab.press("tab")
  wait(1s)
  expect tab.is_visible("Good weather was forecast and observed.")
}

test "every tooltip can take the focus, or repeats something that the page also has" {
  tab = open_tab("/")

  // A dot has its button in the table of observations, and a lapse has its card.
  unreachable = css(`[data-tip]:not(button:not([tabindex="-1"]), [tabindex="0"], .dot, .lapses *)`)
  expect tab.count(css("[data-tip]")) > 0 and tab.texts(unreachable) == []
}
