import ./clock { Time }
import ./forecast { Change }
import ./helpers { change, fog_limit, forecast_of, logbook_of, span }
import ./minutes { compare }
import ./series { Series }
import ./timing { Offset }
import ./weather { Amount }

// Each reading stands for up to 200 minutes, in a shift of 400.
fn minutes_of(changes: List<Change>, readings: [(Time, Amount)]) -> List<Minute> {
  compare(span(0, 400), Series.of(forecast_of(9999, changes)), logbook_of(readings), fog_limit, 200)
}

// Fog is forecast to form between 100 and 150, and to clear between 250 and 300.
const foggy: List<Change> = [change(:gradual, 100, 150, 400), change(:gradual, 250, 300, 9999)]

fn timed(changes: List<Change>, from: Time, to: Time) -> (Verdict, Int, Int) {
  minutes = minutes_of(changes, [(0, 9999), (from, 400), (to, 9999)])
  finding = judge(
    Group { predicted: [span(100, 300)], observed: [span(from, to)] },
    minutes,
    Standards { tolerance: 10 },
    false,
  )
  timing = finding.timing else panic("they're paired")
  (finding.verdict, timing.start.late_by, timing.end.late_by)
}

test "weather that changes at any time in a gradual change has no timing error" {
  expect timed(foggy, 100, 300) == (:on_time, 0, 0)
  expect timed(foggy, 150, 250) == (:on_time, 0, 0)
}

test "an error is measured from the nearer end of the gradual change" {
  expect timed(foggy, 160, 310) == (:on_time, -10, -10)
  expect timed(foggy, 161, 300) == (:early, -11, 0)
  expect timed(foggy, 80, 230) == (:late, 20, 20)
  expect timed(foggy, 140, 340) == (:early, 0, -40)
  expect timed(foggy, 180, 200) == (:early, -30, 50)
}

test "weather may come and go at any time in a temporary spell" {
  showers: List<Change> = [change(:temporary, 100, 300, 400)]
  expect timed(showers, 180, 200) == (:on_time, 0, 0)
  expect timed(showers, 40, 60) == (:late, 60, 40)
}

test "unobserved minutes are no part of a timing error" {
  minutes = minutes_of(foggy, [(-40, 9999), (220, 400), (260, 9999)])
  expect measure(span(100, 300), span(220, 260), minutes).start
    == Offset { late_by: -10, unobserved: 60 }
}

test "a predicted episode with no partner is a false alarm only if the observations show it" {
  clear: List<(Time, Amount)> = [(0, 9999), (200, 9999)]
  expect judge_predicted(span(100, 300), minutes_of(foggy, clear)) == :false_alarm
  expect judge_predicted(span(100, 300), minutes_of([change(:temporary, 100, 300, 400)], clear))
    == :false_alarm
  expect judge_predicted(span(100, 300), minutes_of(foggy, [])) == :unverified
  expect judge_predicted(span(100, 300), minutes_of(foggy, [(-50, 9999), (250, 9999)]))
    == :unverified
  expect judge_predicted(span(350, 400), minutes_of([change(:gradual, 350, 450, 400)], clear))
    == :acceptable
}

test "an observed episode with no partner is a miss unless the forecast allowed all of it" {
  expect judge_observed(span(99, 120), minutes_of(foggy, [(99, 400), (120, 9999)])) == :miss
  expect judge_observed(span(100, 120), minutes_of(foggy, [(100, 400), (120, 9999)])) == :acceptable
}

test "a break that a temporary spell allows isn't a timing error" {
  changes: List<Change> = [change(:sudden, 100, 100, 400), change(:temporary, 100, 200, 9999)]
  observed = minutes_of(changes, [(100, 400), (150, 9999)])
  minutes = observed.map(it => if it.at < 200 { it } else { Minute { ..it, observed: none } })
  expect measure(span(100, 400), span(100, 150), minutes).end
    == Offset { late_by: 0, unobserved: 200 }
}
