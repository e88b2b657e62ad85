import ./helpers { logbook_of }

test "a reading stands until the next one, or until it's too old" {
  logbook = logbook_of([(30, 400), (0, 9999)])
  expect logbook.amount_at(:visibility, -1, 60) is none
  expect logbook.amount_at(:visibility, 29, 60) == 9999
  expect logbook.amount_at(:visibility, 30, 60) == 400
  expect logbook.amount_at(:visibility, 89, 60) == 400
  expect logbook.amount_at(:visibility, 90, 60) is none
  expect logbook.amount_at(:wind, 30, 60) is none
}

test "an excluded reading leaves a gap, until it's put back" {
  var logbook = logbook_of([(0, 9999), (30, 50), (60, 8000)])
  logbook.set_excluded(30, :visibility, true)
  expect [29, 30, 59, 60].map(at => logbook.amount_at(:visibility, at, 60))
    == [some(9999), none, none, some(8000)]
  logbook.set_excluded(30, :visibility, false)
  expect logbook == logbook_of([(0, 9999), (30, 50), (60, 8000)])
}

test "an observation of one element doesn't end the reading of another" {
  var logbook = logbook_of([(0, 9999)])
  logbook.put(Observation {
    at: 10,
    readings: PerElement { wind: Reading { amount: 30 }, visibility: none, cloud: none },
  })

  expect logbook.amount_at(:visibility, 20, 60) == 9999 and logbook.amount_at(:wind, 20, 60) == 30
}

test "a second observation at the same time replaces the first" {
  var logbook = logbook_of([(0, 9999), (30, 400), (0, 700)])
  expect logbook == logbook_of([(0, 700), (30, 400)])
  logbook.remove(0)
  logbook.remove(15)
  expect logbook == logbook_of([(30, 400)])
}
