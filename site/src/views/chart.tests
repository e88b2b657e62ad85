import random
import test_tabs { BrowserTab, css, open_blank_tab, role, wait }
import ../helpers { add_reports, add_tafs, enter_shift, morning_taf, start_shift }

with test_tabs

// In a window this tall no step has to scroll to a dot, which can put its tooltip away.
const tall = 2000

// Where the middle of each match is, in pixels from the top left corner of its lane.
fn middles(tab: BrowserTab, lane: Str, target: Str) -> List<(F64, F64)> {
  frame = tab.bounding_box(lane)
  tab.bounding_boxes(target)
    .map(box => (box.x + box.width / 2.0 - frame.x, box.y + box.height / 2.0 - frame.y))
}

// These go by the place, as a hand does, and so press whatever is there.
fn click_at(tab: BrowserTab, lane: Str, place: (F64, F64)) {
  tab.point_at(lane, place.0, place.1)
  tab.pointer_down()
  tab.pointer_up()
}

fn tap_at(tab: BrowserTab, lane: Str, place: (F64, F64)) {
  tab.finger_down(lane, place.0, place.1)
  tab.finger_up()
}

// The name of the one dot that's excluded, if there's one.
fn excluded(tab: BrowserTab) -> Text? {
  if tab.count(css(".dot.excluded")) == 0 { none } else { tab.name_of(css(".dot.excluded")) }
}

fn miss(tab: BrowserTab) -> Text {
  (tab.texts(css(".finding .chip")) + tab.texts(css(".finding p"))).join(". ")
}

test "a click on a dot excludes its own reading, though another follows closely" {
  tab = enter_shift([morning_taf], [(1000, 1030)])
  tab.resize(1280, tall)
  add_reports(tab, "EGXX 080952Z 24008KT 0300 FG BKN020")
  lane = css(".lane-visibility")
  faulty = middles(tab, lane, "Visibility dot at 09:52")[0]
  tab.point_at(lane, faulty.0, faulty.1)
  wait(1s)
  expect tab.is_visible("09:52, 300 m. Click to exclude it.")
  click_at(tab, lane, faulty)
  expect excluded(tab) == "Visibility dot at 09:52"
  expect miss(tab) == "Observed 10:00–10:30. Bad weather went unforecast for 30 min."
  click_at(tab, lane, faulty)
  expect excluded(tab) is none
  click_at(tab, lane, middles(tab, lane, "Visibility dot at 10:00")[0])
  expect miss(tab) == "Observed 09:52–10:00. Bad weather went unforecast for 8 min."
}

test "a tap on a phone takes its own dot from a whole day of them" {
  tab = open_blank_tab()
  tab.add_touch_screen()
  tab.visit("/")
  tab.resize(390, 800)
  start_shift(tab, "EGXX", "2027-01-08", "06:00", "06:00")
  add_tafs(tab, [morning_taf])
  stamps =
    List.filled_by(48, i => (8 + (i + 12) / 48) * 10_000 + (i + 12) % 48 / 2 * 100 + i % 2 * 30)
  add_reports(tab, stamps.map(it => "EGXX {it.zero_pad(6)}Z 24008KT 9999 BKN020").join("\n"))
  lane = css(".lane-wind")
  tap_at(tab, lane, middles(tab, lane, "Wind dot at 10:00")[0])
  expect excluded(tab) == "Wind dot at 10:00"
}

fn distance(one: (F64, F64), other: (F64, F64)) -> F64 {
  ((one.0 - other.0) * (one.0 - other.0) + (one.1 - other.1) * (one.1 - other.1)).sqrt()
}

test "a click, a tap and the tooltip take the nearest dot of a crowd, at any width" {
  set_time_limit(240s)  // It tries eighteen places, each in three ways.
  var rng = random.new(29)
  tab = enter_shift([], [])
  crowd = List.filled_by(20, i => {
    (at, visibility) = (901 + 2 * i + i / 2 + rng.below(2), 200 + rng.below(900))
    "EGXX 08{at.zero_pad(4)}Z 24008KT {visibility.zero_pad(4)} BKN020"
  })

  add_reports(tab, crowd.join("\n"))
  (lane, dots) = (css(".lane-visibility"), ".lane-visibility .dot")
  for width in [1280, 390, 800] {
    tab.resize(width, tall)
    places = middles(tab, lane, css(dots))
    var tried = 0
    while tried < 6 {
      // The crowd comes after the seven steady reports up to 09:00.
      near = places[7 + rng.below(20)]
      place = (near.0.round() + F64(rng.below(11) - 5), near.1.round() + F64(rng.below(11) - 5))
      ranked = List.filled_by(places.size, i => i).sorted_by(i => distance(places[i], place))

      // A browser rounds the pointer to a pixel, so a place that's all but a tie has no answer.
      if distance(places[ranked[1]], place) - distance(places[ranked[0]], place) < 1.5 { continue }
      nearest = css("{dots}:nth-of-type({ranked[0] + 1})")

      // A click puts a tooltip away until the pointer has left its dot. The last dot has to lose
      // the focus too, or its tooltip can come back while other tests are running.
      tab.click(css(".lane-visibility h3"))
      wait(1s)
      expect tab.count(role(:tooltip)) == 0 and tab.count(css(".dot:focus")) == 0
      tab.point_at(lane, place.0, place.1)
      wait(1s)
      expect tab.texts(role(:tooltip)).first() == tab.attribute(nearest, "data-tip")
      click_at(tab, lane, place)
      expect excluded(tab) == tab.name_of(nearest)
      tap_at(tab, lane, place)
      expect excluded(tab) is none
      tried += 1
    }
  }
}
