import time
import ./classes { tally }
import ./clock { Time }
import ./forecast { Change }
import ./helpers { change, forecast_of, logbook_of, span }
import ./pairing { Decision }
import ./weather { Amount }

const strict = Standards { hold: 400, lull: 10, tolerance: 10, reach: 100 }

fn reviewed(
  changes: List<Change>,
  readings: [(Time, Amount)],
  take decisions: List<Decision> = [],
) -> Review {
  shift = Shift {
    airfield: "XMPL",
    date: time.Date { year: 2027, month: 1, day: 7 },
    hours: span(0, 400),
    logbook: logbook_of(readings),
    decisions,
  }

  review(shift, forecast_of(9999, changes), :visibility, strict)
}

fn fog(from: Time, to: Time) -> List<Change> {
  [change(:sudden, from, from, 400), change(:sudden, to, to, 9999)]
}

// The verdicts, and then the minutes that were mistimed, missed and a false alarm.
fn outcome(review: Review) -> Text {
  verdicts = review.findings.map(it => it.verdict.name).join(" ")
  counts = [Class.mistimed, :missed, :false_alarm].map(class => "{tally(review.classes, class)}")
  "{verdicts}: {counts.join(" ")}"
}

fn decision(predicted: Span, observed: Span, is_paired: Bool) -> Decision {
  Decision { element: :visibility, link: Link { predicted, observed }, is_paired }
}

test "fog that comes an hour after its forecast is a timing error, until it's unpaired" {
  readings: List<(Time, Amount)> = [(0, 9999), (160, 400), (260, 9999)]
  expect outcome(reviewed(fog(100, 200), readings)) == "early: 120 0 0"
  parted = decision(span(100, 200), span(160, 260), false)
  expect outcome(reviewed(fog(100, 200), readings, decisions: [parted]))
    == "false_alarm miss: 0 60 60"
}

test "fog that's out of reach is a false alarm and a miss, until it's paired" {
  readings: List<(Time, Amount)> = [(0, 9999), (10, 400), (40, 9999)]
  expect outcome(reviewed(fog(141, 200), readings)) == "false_alarm miss: 0 30 59"
  expect outcome(reviewed(fog(140, 200), readings)) == "late: 90 0 0"
  paired = decision(span(141, 200), span(10, 40), true)
  expect outcome(reviewed(fog(141, 200), readings, decisions: [paired])) == "late: 89 0 0"
}

test "several showers in one temporary spell are all on time" {
  found = reviewed(
    [change(:temporary, 100, 300, 400)],
    [(0, 9999), (110, 400), (130, 9999), (250, 400), (270, 9999)],
  )
  expect outcome(found) == "on_time: 0 0 0" and found.findings[0].group.observed.size == 2
}

test "a long break in the midst of paired fog is still a false alarm" {
  readings: List<(Time, Amount)> = [(0, 9999), (100, 400), (150, 9999), (250, 400), (300, 9999)]
  found = reviewed(fog(100, 300), readings)
  expect outcome(found) == "on_time: 0 0 100"
  expect found.lapses == [Lapse { side: :predicted, span: span(150, 250), wrong: 100 }]
}

test "a forecast that nobody observed isn't paired with later fog" {
  expect outcome(reviewed(fog(20, 80), [(100, 400), (150, 9999)])) == "unverified miss: 0 50 0"
}

test "a shift with no observations scores nothing" {
  found = reviewed(fog(100, 200), [])
  expect outcome(found) == "unverified: 0 0 0" and tally(found.classes, :unscored) == 400
}
