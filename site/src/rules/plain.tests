// A plain model of episodes, pairings and verdicts, written from the README. It uses none of the
// rules' code, so that a slip there can't be in both.

// What the forecast said of one minute's fog, when it was issued, and what was seen. Fog may be
// reported in a minute that has no forecast, and so isn't seen.
pub data Fact {
  prevails: Bool,
  is_changing: Bool,
  is_patchy: Bool,
  seen: Bool?,
  is_reported: Bool = false,
  issued: Int? = none,
}

pub data Run { from: Int, to: Int }
pub data Choice { forecast: Run, seen: Run, is_paired: Bool }
pub data Office { lull: Int, reach: Int, tolerance: Int }

// `errors` has a pair's timing errors, and `lasts` the wrong minutes of a lone episode. `delay` is
// how long after its fog began a pair was forecast.
pub data Case {
  forecast: List<Run>,
  seen: List<Run>,
  verdict: Text,
  errors: (Int, Int)? = none,
  lasts: Int? = none,
  delay: Int = 0,
}

pub fn Run.has(self, now: Int) -> Bool { @from <= now and now < @to }

fn Run.meets(self, other: Run) -> Bool { max(@from, other.from) < min(@to, other.to) }

fn Fact.is_open(self) -> Bool { @is_changing or @is_patchy }

fn Fact.is_wrong(self) -> Bool { not @is_open() and @seen == not @prevails }

// Fills in the short breaks, and then takes the runs.
fn episodes(foggy: [Bool], lull: Int) -> List<Run> {
  var filled = foggy.list(), runs = List<Run>()
  for from in 0..foggy.size {
    for to in from..min(foggy.size, from + lull + 2) {
      if foggy[from] and foggy[to] { filled[from..to].fill(true) }
    }
  }

  for now, is_foggy in filled {
    if not is_foggy { continue }
    if now == 0 or not filled[now - 1] { runs.push(Run { from: now, to: now }) }
    runs[runs.size - 1].to += 1
  }

  runs
}

fn lone_forecast(run: Run, facts: [Fact]) -> Case {
  own = facts[run.from..run.to]
  lasts = own.count(it => it.is_wrong() and it.prevails)
  due = own.filter(it => not it.is_changing and (it.prevails or it.is_patchy))
  came = own.any(it => it.seen == true)
  verdict = if lasts > 0 or (not came and due.any(it => it.seen == false)) {
    "false_alarm"
  } else if came or (due.is_empty() and own.any(it => it.seen == false)) {
    "acceptable"
  } else {
    "unverified"
  }

  Case { forecast: [run], seen: [], verdict, lasts }
}

// A false alarm at the end of the shift is still open if its forecast runs on, and it was never
// wrong for longer than the tolerance without a break.
fn left_alone(run: Run, facts: [Fact], runs_on: Bool, tolerance: Int) -> Case {
  case = lone_forecast(run, facts)
  marks = facts[run.from..run.to].map(it => if it.is_wrong() and it.prevails { "x" } else { "." })
  is_open = case.verdict == "false_alarm"
    and run.to == facts.size
    and runs_on
    and not marks.join("").contains("x".repeat(tolerance + 1))
  if is_open { Case { ..case, verdict: "still_open" } } else { case }
}

fn lone_sighting(run: Run, facts: [Fact]) -> Case {
  lasts = facts[run.from..run.to].count(it => it.is_wrong() and not it.prevails)
  Case { forecast: [], seen: [run], verdict: if lasts > 0 { "miss" } else { "acceptable" }, lasts }
}

// Overlaps pair, then leftovers pair one distance at a time, and then the choices are replayed.
fn pairs(
  forecast: [Run],
  seen: [Run],
  facts: [Fact],
  choices: [Choice],
  reach: Int,
) -> List<(Run, Run)> {
  possible = forecast.flat_map(one => seen.map(other => (one, other)))
  var taken = possible.filter(((one, other)) => one.meets(other))
  for distance in 0..=reach {
    for (one, other) in possible {
      if (one.to + distance == other.from or other.to + distance == one.from)
          and taken.all(it => it.0 != one and it.1 != other)
          and lone_forecast(one, facts).verdict == "false_alarm"
          and lone_sighting(other, facts).verdict == "miss" {
        taken.push((one, other))
      }
    }
  }

  for choice in choices {
    for pair in possible.filter(it => it.0.meets(choice.forecast) and it.1.meets(choice.seen)) {
      taken.retain(it => it != pair)
      if choice.is_paired { taken.push(pair) }
    }
  }

  taken
}

// Tries every time at which the fog could start, or end, without leaving out a minute that has to
// be foggy. Then it walks from the real time to the nearest of those. It gives the error, and the
// minutes on the way that nobody saw.
fn error(facts: [Fact], forecast: Run, seen: Run, is_start: Bool) -> (Int, Int) {
  var allowed = List<Int>()
  for now in forecast.from..=forecast.to {
    left_out = if is_start { facts[forecast.from..now] } else { facts[now..forecast.to] }
    if left_out.all(it => it.is_open() or not it.prevails) { allowed.push(now) }
  }

  real = if is_start { seen.from } else { seen.to }
  nearest = allowed.min_by(now => (now - real).abs()) else panic("its own edge is allowed")
  between = facts[min(real, nearest)..max(real, nearest)]
  unseen = between.count(it => it.seen is none)
  if forecast.meets(seen) and not between.any(it => it.is_wrong()) { return (0, unseen) }
  observed = between.size - unseen
  (if nearest > real { observed } else { -observed }, unseen)
}

// Goes back through the reports to when some fog came. If it was allowed then, it's only dated from
// when it was seen.
fn beginning(seen: Run, facts: [Fact], lull: Int) -> Int {
  var began = seen.from
  for now in reverse 0..seen.from {
    if facts[now].is_reported and began - now - 1 <= lull { began = now }
  }

  if facts[began].prevails or facts[began].is_open() { seen.from } else { began }
}

fn timed(forecast: List<Run>, seen: List<Run>, facts: [Fact], office: Office) -> Case {
  tolerance = office.tolerance
  all_forecast = Run { from: forecast[0].from, to: forecast[forecast.size - 1].to }
  all_seen = Run { from: seen[0].from, to: seen[seen.size - 1].to }
  (start, unseen_start) = error(facts, all_forecast, all_seen, true)
  (end, unseen_end) = error(facts, all_forecast, all_seen, false)
  deciding = if start.abs() > tolerance { start } else { end }
  delay =
    facts[all_forecast.from].issued.map(it => it - beginning(all_seen, facts, office.lull)) else 0
  verdict = if delay > 0 {
    "after_event"
  } else if max(start.abs() + unseen_start, end.abs() + unseen_end) <= tolerance {
    "on_time"
  } else if deciding.abs() <= tolerance {
    "unverified"
  } else if deciding > 0 {
    "late"
  } else {
    "early"
  }

  Case { forecast, seen, verdict, errors: (start, end), delay: max(0, delay) }
}

// The pairings that a chain leads to from one predicted episode.
fn chained_to(first: Run, taken: [(Run, Run)]) -> List<(Run, Run)> {
  var chain = taken.filter(it => it.0 == first)
  for _ in taken {
    chain = taken.filter(pair => chain.any(it => it.0 == pair.0 or it.1 == pair.1))
  }

  chain
}

// The cases with a forecast come first, and each kind is in order of time.
pub fn cases_of(facts: [Fact], runs_on: Bool, choices: [Choice], office: Office) -> List<Case> {
  forecast = episodes(facts.map(it => it.prevails or it.is_open()), office.lull)
  seen = episodes(facts.map(it => it.seen == true), office.lull)
  taken = pairs(forecast, seen, facts, choices, office.reach)
  var cases = List<Case>()
  for run in forecast {
    chain = chained_to(run, taken)
    if chain.is_empty() {
      cases.push(left_alone(run, facts, runs_on, office.tolerance))
    } else if not cases.any(it => it.forecast.has(run)) {
      own = forecast.filter(one => chain.any(it => it.0 == one))
      partners = seen.filter(other => chain.any(it => it.1 == other))
      cases.push(timed(own, partners, facts, office))
    }
  }

  for run in seen.filter(other => taken.all(it => it.1 != other)) {
    cases.push(lone_sighting(run, facts))
  }

  cases
}
