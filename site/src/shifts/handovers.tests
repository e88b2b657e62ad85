// What the timeline draws of a shift that has several TAFs, and whether a busy one can be read.
import test_tabs { BrowserTab, css }
import ../helpers { cut_kinds, enter_shift, listed, morning_taf, outcome, placed }

with test_tabs

fn readout(tab: BrowserTab, at: Int) -> List<Text> {
  tab.type("Minute to inspect", "{at}")
  tab.texts(css(".lane-wind .readout > *"))
}

test "the timeline draws only what was in force, marks each handover and names the TAF" {
  tab = enter_shift(
    [
      "TAF EGXX 072300Z 0800/0900 24090KT CAVOK",
      "TAF EGXX 080500Z 0806/0906 24010KT CAVOK TEMPO 0810/0814 24030KT BECMG 0815/0816 24020KT",
      "TAF EGXX 081100Z 0812/0912 24020KT CAVOK",
      "TAF AMD EGXX 081600Z 0816/0912 CNL",
    ],
    [],
  )
  expect tab.texts(css(".lane-wind .scale span")) == ["40", "25"]
  expect tab.attribute(css(".lane-wind .forecast-line"), "d") == "M0 75.0H360V50.0H600"
  expect placed(tab, "wind", ".lane-wind .band") == ["240 120"]
  expect placed(tab, "wind", ".lane-wind .handover") == ["360 1", "600 1"]
  expect placed(tab, "wind", ".mark") == ["360 1", "600 1"]
    and tab.texts(css(".mark")) == ["12:00", "16:00"]
  expect tab.is_visible(test_tabs.role(:img, "The TAF of 11:00 takes over at 12:00."))

  expect readout(tab, 719)[1..3] == ["TAF of 05:00", "Forecast 10 kt, at times 30 kt"]
  expect readout(tab, 720)[1..3] == ["TAF of 11:00", "Forecast 20 kt"]
  expect readout(tab, 960)
    == ["16:00", "After the cancellation of 16:00", "Observed 8 kt", "Not scored"]
}

// Whether these elements are all within the window's width, and none covers another.
fn are_clear(tab: BrowserTab, selector: Str, width: Int) -> Bool {
  boxes = tab.bounding_boxes(css(selector))
  for i, box in boxes {
    if box.x < 0.0 or box.x + box.width > F64(width) { return false }
    for other in boxes[..i] {
      across = min(box.x + box.width, other.x + other.width) - max(box.x, other.x)
      down = min(box.y + box.height, other.y + other.height) - max(box.y, other.y)
      if across > 0.5 and down > 0.5 { return false }
    }
  }

  not boxes.is_empty()
}

test "thirteen TAFs are all listed, and can be read on a desk and on a phone" {
  hours = List.filled_by(11, i => (6 + i).zero_pad(2))
  amendments = hours.map(hour => "TAF AMD EGXX 08{hour}20Z 08{hour}/0906 GOOD").join("\n")
  tab = enter_shift([morning_taf, amendments, "TAF EGXX 072300Z 0800/0900 FOG"], [])
  expect outcome(tab) == "0 0 0 0 0 0: Right, good 720" and listed(tab).size == 13
  expect listed(tab)[0]
    == "TAF issued 7 Jan 23:00. Its period is 8 Jan 00:00–9 Jan 00:00. It was in force in none of the shift."
  expect tab.texts(css(".mark")) == hours.map(hour => "{hour}:20")
  for width in [1280, 390] {
    tab.resize(width, 800)
    expect are_clear(tab, ".handovers span", width)
      and are_clear(tab, ".scorecard :is(dt, dd)", width)
    expect are_clear(tab, ".bulletin :is(header > *, .coverage, table)", width)
    parts = [
      "html", ".scorecard dt", ".bulletin > header", ".bulletin h3", ".coverage", ".forecast td",
    ]
    expect parts.filter(it => tab.overflows_horizontally(css(it))) == [] and cut_kinds(tab) == []
  }
}

test "a phone has room for all that the cursor says" {
  tab = enter_shift(["{morning_taf} BECMG 0811/0813 1200"], [])
  tab.resize(390, 800)
  tab.type("Minute to inspect", "720")
  room = tab.bounding_box(css(".lane-visibility .readout"))
  parts = tab.bounding_boxes(css(".lane-visibility .readout > *"))
  expect parts.size == 5
  expect parts.all(it => room.y <= it.y and it.y + it.height <= room.y + room.height)
}
