import time
import ./classes { tally }
import ./clock { Time }
import ./forecast { Change }
import ./helpers { change, forecast_of, logbook_of, span }
import ./pairing { Decision }
import ./series { Series }
import ./weather { Amount }

const strict = Standards { hold: 400, lull: 10, tolerance: 10, reach: 100 }

fn reviewed(
  changes: List<Change>,
  readings: [(Time, Amount)],
  take decisions: List<Decision> = [],
) -> Review {
  shift = Shift {
    airfield: "XMPL",
    date: time.Date { year: 2027, month: 1, day: 7 },
    hours: span(0, 400),
    series: Series.of(forecast_of(9999, changes)),
    logbook: logbook_of(readings),
    decisions,
  }

  review(shift, :visibility, strict)
}

fn fog(from: Time, to: Time) -> List<Change> {
  [change(:sudden, from, from, 400), change(:sudden, to, to, 9999)]
}

// The verdicts, and then the minutes that were mistimed, missed and a false alarm.
fn outcome(review: Review) -> Text {
  verdicts = review.findings.map(it => it.verdict.name).join(" ")
  counts = [Class.mistimed, :missed, :false_alarm].map(class => "{tally(review.classes, class)}")
  "{verdicts}: {counts.join(" ")}"
}

fn decision(predicted: Span, observed: Span, is_paired: Bool) -> Decision {
  Decision { element: :visibility, link: Link { predicted, observed }, is_paired }
}

test "fog that comes an hour after its forecast is a timing error, until it's unpaired" {
  readings: List<(Time, Amount)> = [(0, 9999), (160, 400), (260, 9999)]
  expect outcome(reviewed(fog(100, 200), readings)) == "early: 120 0 0"
  parted = decision(span(100, 200), span(160, 260), false)
  expect outcome(reviewed(fog(100, 200), readings, decisions: [parted]))
    == "false_alarm miss: 0 60 60"
}

test "fog that's out of reach is a false alarm and a miss, until it's paired" {
  readings: List<(Time, Amount)> = [(0, 9999), (10, 400), (40, 9999)]
  expect outcome(reviewed(fog(141, 200), readings)) == "false_alarm miss: 0 30 59"
  expect outcome(reviewed(fog(140, 200), readings)) == "late: 90 0 0"
  paired = decision(span(141, 200), span(10, 40), true)
  expect outcome(reviewed(fog(141, 200), readings, decisions: [paired])) == "late: 89 0 0"
}

test "several showers in one temporary spell are all on time" {
  found = reviewed(
    [change(:temporary, 100, 300, 400)],
    [(0, 9999), (110, 400), (130, 9999), (250, 400), (270, 9999)],
  )
  expect outcome(found) == "on_time: 0 0 0" and found.findings[0].group.observed.size == 2
}

test "a long break in the midst of paired fog is still a false alarm" {
  readings: List<(Time, Amount)> = [(0, 9999), (100, 400), (150, 9999), (250, 400), (300, 9999)]
  found = reviewed(fog(100, 300), readings)
  expect outcome(found) == "on_time: 0 0 100"
  expect found.lapses == [Lapse { side: :predicted, span: span(150, 250), wrong: 100 }]
}

test "a forecast that runs on is still open, until it's wrong for longer than the tolerance" {
  expect outcome(reviewed(fog(390, 401), [(0, 9999)])) == "still_open: 0 0 10"
  expect outcome(reviewed(fog(390, 400), [(0, 9999)])) == "false_alarm: 0 0 10"
  expect outcome(reviewed(fog(389, 401), [(0, 9999)])) == "false_alarm: 0 0 11"

  // The long error may be anywhere in the episode, and has to be unbroken.
  spell: List<Change> = [change(:temporary, 300, 500, 400)]
  expect outcome(reviewed(fog(289, 300) + spell, [(0, 9999)])) == "false_alarm: 0 0 11"
  expect outcome(reviewed(fog(279, 289) + fog(290, 300) + spell, [(0, 9999)]))
    == "still_open: 0 0 20"
}

test "only the episode that lasts to the end of the shift is still open" {
  spells: List<Change> = [change(:temporary, 100, 200, 400), change(:temporary, 300, 500, 400)]
  expect outcome(reviewed(spells, [(0, 9999)])) == "false_alarm still_open: 0 0 0"

  // A break in the shift's last minute ends it, though a longer shift would bridge that.
  broken: List<Change> = [change(:temporary, 300, 399, 400), change(:temporary, 400, 500, 400)]
  expect outcome(reviewed(broken, [(0, 9999)])) == "false_alarm: 0 0 0"
}

test "a forecast that runs on and wouldn't be a false alarm keeps its verdict" {
  expect outcome(reviewed(fog(390, 500), [])) == "unverified: 0 0 0"
  expect outcome(reviewed([change(:gradual, 350, 450, 400)], [(0, 9999)])) == "acceptable: 0 0 0"
}

test "a forecast that nobody observed isn't paired with later fog" {
  expect outcome(reviewed(fog(20, 80), [(100, 400), (150, 9999)])) == "unverified miss: 0 50 0"
}

test "a shift with no observations scores nothing" {
  found = reviewed(fog(100, 200), [])
  expect outcome(found) == "unverified: 0 0 0" and tally(found.classes, :unscored) == 400
}

test "a pair made by hand has the same limit at each end, and a lapse is listed by its start" {
  paired = decision(span(250, 400), span(0, 130), true)
  found = reviewed(fog(250, 400), [(0, 400), (130, 9999)], decisions: [paired])
  expect outcome(found) == "late: 200 30 50"
  expect found.in_order() == [
    :finding(found.findings[0]),
    :lapse(Lapse { side: :observed, span: span(0, 30), wrong: 30 }),
    :lapse(Lapse { side: :predicted, span: span(350, 400), wrong: 50 }),
  ]
}

test "only a pair's wrong minutes that aren't at its ends are in between" {
  found = reviewed(fog(0, 400), [(0, 9999), (150, 400), (160, 9999), (180, 400), (200, 9999)])
  expect outcome(found) == "early: 200 0 170" and found.wrong_minutes(found.findings[0]) == 20
}

test "a lone miss in the gap between a pair's forecasts isn't counted again within the pair" {
  readings: List<(Time, Amount)> = [(0, 400), (100, 9999), (150, 400), (250, 9999), (300, 400)]
  joined = decision(span(0, 100), span(300, 400), true)
  found = reviewed(fog(0, 100) + fog(300, 400), readings, decisions: [joined])
  expect outcome(found) == "on_time miss: 0 100 0" and found.lapses.is_empty()
}

test "a pair isn't on time for minutes that nobody observed" {
  // Fog was due from 20 to 30, and came at 130. Nothing was observed in between.
  readings: List<(Time, Amount)> = [(0, 9999), (30, 9999), (130, 400), (140, 9999)]
  var shift = Shift {
    airfield: "XMPL",
    date: time.Date { year: 2027, month: 1, day: 7 },
    hours: span(0, 400),
    series: Series.of(forecast_of(9999, fog(20, 30))),
    logbook: logbook_of(readings),
  }

  expect outcome(review(shift, :visibility, strict)) == "early: 20 0 0"
  shift.logbook.set_excluded(30, :visibility, true)
  expect outcome(review(shift, :visibility, strict)) == "unverified: 20 0 0"
}
