// A plain model of a scene's review, written from the README. It uses none of the rules' code, so
// that a slip there can't be in both. It goes from the TAF in force and each minute's facts,
// through episodes, pairings and verdicts, to what the scorecard counts.
import ./scenes { Draft, Scene, Sighting, length }

// What the forecast said of one minute's fog, when it was issued, and what was seen. Fog may be
// reported in a minute that has no forecast, and so isn't seen.
pub data Fact {
  prevails: Bool,
  is_changing: Bool,
  is_patchy: Bool,
  seen: Bool?,
  is_reported: Bool = false,
  issued: Int? = none,
}

pub data Run { from: Int, to: Int }
data Choice { forecast: Run, seen: Run, is_paired: Bool }
data Office { lull: Int, reach: Int, tolerance: Int }

// `errors` has a pair's timing errors, and `lasts` the wrong minutes of a lone episode. `delay` is
// how long after its fog began a pair was forecast.
pub data Case {
  forecast: List<Run>,
  seen: List<Run>,
  verdict: Text,
  errors: (Int, Int)? = none,
  lasts: Int? = none,
  delay: Int = 0,
}

fn Run.has(self, now: Int) -> Bool { @from <= now and now < @to }

fn Run.meets(self, other: Run) -> Bool { max(@from, other.from) < min(@to, other.to) }

fn Fact.is_open(self) -> Bool { @is_changing or @is_patchy }

fn Fact.is_wrong(self) -> Bool { not @is_open() and @seen == not @prevails }

// In order of issue, without those that a later paste replaced.
pub fn drafts_of(scene: Scene) -> List<Draft> {
  var drafts = List<Draft>()
  for draft in scene.pasted() {
    drafts.retain(it => it.issued != draft.issued)
    drafts.push(draft)
  }

  drafts.sorted_by(it => it.issued else -100)
}

fn covers(draft: Draft, now: Int) -> Bool {
  draft.validity.map(it => it.at <= now < it.at + it.lasts) else true
}

// What a TAF says of a minute by itself, or none if it says nothing.
fn says(draft: Draft, now: Int) -> Fact? {
  var is_foggy = try draft.opens_foggy
  if not covers(draft, now) { return none }
  for step in draft.steps.sorted_by(it => (it.end(), it.at)) {
    if step.kind != :temporary and step.end() <= now { is_foggy = step.is_foggy }
  }

  open = draft.steps.filter(it => it.at <= now < it.end() and it.is_foggy != is_foggy)
  Fact {
    prevails: is_foggy,
    is_changing: open.any(it => it.kind == :gradual),
    is_patchy: open.any(it => it.kind == :temporary),
    seen: none,
    issued: draft.issued,
  }
}

fn foresees(draft: Draft, now: Int, reach: Int) -> Bool {
  List
    .filled_by(reach, i => says(draft, now + 1 + i))
    .any(said => said is some(it) and (it.prevails or it.is_changing or it.is_patchy))
}

// The model lets the clock run, and hands over to each TAF as its moment comes. This gives the one
// that's in force in each minute.
fn rulers_of(scene: Scene) -> List<Draft?> {
  drafts = drafts_of(scene)
  var current = -1, rulers = List<Draft?>()
  for now in -3..length {
    for i, draft in drafts {
      if i > current and now == max(draft.issued else -3, draft.validity?.at else -3) {
        current = i
      }
    }

    is_live = current >= 0 and says(drafts[current], now) is not none
    if now >= 0 {
      rulers.push(if is_live { drafts[current] } else { none })
    }
  }

  rulers
}

pub fn facts_of(scene: Scene) -> List<Fact> {
  rulers = rulers_of(scene)
  var latest: Sighting? = none, facts = List<Fact>()
  for now in -3..length {
    for sighting in scene.sightings {
      if sighting.at == now { latest = sighting }
    }

    if now < 0 { continue }
    seen: Bool? = match latest {
      some(it) if not it.is_excluded and now - it.at < scene.hold => it.is_foggy
      else => none
    }

    silent = Fact { prevails: false, is_changing: false, is_patchy: false, seen: none }
    fact = if rulers[now] is some(ruler) and says(ruler, now) is some(said) {
      Fact { ..said, seen }
    } else {
      silent
    }

    facts.push(Fact { ..fact, is_reported: seen == true })
  }

  facts
}

pub fn classes_of(scene: Scene) -> List<Text> {
  facts_of(scene).map(fact => match fact.seen {
    none => "unscored"
    some(_) if fact.is_changing or fact.is_patchy => "either"
    some(is_foggy) if is_foggy != fact.prevails => "error"
    some(is_foggy) => if is_foggy { "bad" } else { "good" }
  })
}

// Fills in the short breaks, and then takes the runs.
fn episodes(foggy: [Bool], lull: Int) -> List<Run> {
  var filled = foggy.list(), runs = List<Run>()
  for from in 0..foggy.size {
    for to in from..min(foggy.size, from + lull + 2) {
      if foggy[from] and foggy[to] { filled[from..to].fill(true) }
    }
  }

  for now, is_foggy in filled {
    if not is_foggy { continue }
    if now == 0 or not filled[now - 1] { runs.push(Run { from: now, to: now }) }
    runs[runs.size - 1].to += 1
  }

  runs
}

fn lone_forecast(run: Run, facts: [Fact]) -> Case {
  own = facts[run.from..run.to]
  lasts = own.count(it => it.is_wrong() and it.prevails)
  due = own.filter(it => not it.is_changing and (it.prevails or it.is_patchy))
  came = own.any(it => it.seen == true)
  verdict = if lasts > 0 or (not came and due.any(it => it.seen == false)) {
    "false_alarm"
  } else if came or (due.is_empty() and own.any(it => it.seen == false)) {
    "acceptable"
  } else {
    "unverified"
  }

  Case { forecast: [run], seen: [], verdict, lasts }
}

// A false alarm at the end of the shift is still open if its forecast runs on, and it was never
// wrong for longer than the tolerance without a break.
fn left_alone(run: Run, facts: [Fact], runs_on: Bool, tolerance: Int) -> Case {
  case = lone_forecast(run, facts)
  marks = facts[run.from..run.to].map(it => if it.is_wrong() and it.prevails { "x" } else { "." })
  is_open = case.verdict == "false_alarm"
    and run.to == facts.size
    and runs_on
    and not marks.join("").contains("x".repeat(tolerance + 1))
  if is_open { Case { ..case, verdict: "still_open" } } else { case }
}

fn lone_sighting(run: Run, facts: [Fact]) -> Case {
  lasts = facts[run.from..run.to].count(it => it.is_wrong() and not it.prevails)
  Case { forecast: [], seen: [run], verdict: if lasts > 0 { "miss" } else { "acceptable" }, lasts }
}

// Overlaps pair, then leftovers pair one distance at a time, and then the choices are replayed.
fn pairs(
  forecast: [Run],
  seen: [Run],
  facts: [Fact],
  choices: [Choice],
  reach: Int,
) -> List<(Run, Run)> {
  possible = forecast.flat_map(one => seen.map(other => (one, other)))
  var taken = possible.filter(((one, other)) => one.meets(other))
  for distance in 0..=reach {
    for (one, other) in possible {
      if (one.to + distance == other.from or other.to + distance == one.from)
          and taken.all(it => it.0 != one and it.1 != other)
          and lone_forecast(one, facts).verdict == "false_alarm"
          and lone_sighting(other, facts).verdict == "miss" {
        taken.push((one, other))
      }
    }
  }

  for choice in choices {
    for pair in possible.filter(it => it.0.meets(choice.forecast) and it.1.meets(choice.seen)) {
      taken.retain(it => it != pair)
      if choice.is_paired { taken.push(pair) }
    }
  }

  taken
}

// Tries every time at which the fog could start, or end, without leaving out a minute that has to
// be foggy. Then it walks from the real time to the nearest of those. It gives the error, and the
// minutes on the way that nobody saw.
fn error(facts: [Fact], forecast: Run, seen: Run, is_start: Bool) -> (Int, Int) {
  var allowed = List<Int>()
  for now in forecast.from..=forecast.to {
    left_out = if is_start { facts[forecast.from..now] } else { facts[now..forecast.to] }
    if left_out.all(it => it.is_open() or not it.prevails) { allowed.push(now) }
  }

  real = if is_start { seen.from } else { seen.to }
  nearest = allowed.min_by(now => (now - real).abs()) else panic("its own edge is allowed")
  between = facts[min(real, nearest)..max(real, nearest)]
  unseen = between.count(it => it.seen is none)
  if forecast.meets(seen) and not between.any(it => it.is_wrong()) { return (0, unseen) }
  observed = between.size - unseen
  (if nearest > real { observed } else { -observed }, unseen)
}

// Goes back through the reports to when some fog came. If it was allowed then, it's only dated from
// when it was seen.
fn beginning(seen: Run, facts: [Fact], lull: Int) -> Int {
  var began = seen.from
  for now in reverse 0..seen.from {
    if facts[now].is_reported and began - now - 1 <= lull { began = now }
  }

  if facts[began].prevails or facts[began].is_open() { seen.from } else { began }
}

fn timed(forecast: List<Run>, seen: List<Run>, facts: [Fact], office: Office) -> Case {
  tolerance = office.tolerance
  all_forecast = Run { from: forecast[0].from, to: forecast[forecast.size - 1].to }
  all_seen = Run { from: seen[0].from, to: seen[seen.size - 1].to }
  (start, unseen_start) = error(facts, all_forecast, all_seen, true)
  (end, unseen_end) = error(facts, all_forecast, all_seen, false)
  deciding = if start.abs() > tolerance { start } else { end }
  delay =
    facts[all_forecast.from].issued.map(it => it - beginning(all_seen, facts, office.lull)) else 0
  verdict = if delay > 0 {
    "after_event"
  } else if max(start.abs() + unseen_start, end.abs() + unseen_end) <= tolerance {
    "on_time"
  } else if deciding.abs() <= tolerance {
    "unverified"
  } else if deciding > 0 {
    "late"
  } else {
    "early"
  }

  Case { forecast, seen, verdict, errors: (start, end), delay: max(0, delay) }
}

// The pairings that a chain leads to from one predicted episode.
fn chained_to(first: Run, taken: [(Run, Run)]) -> List<(Run, Run)> {
  var chain = taken.filter(it => it.0 == first)
  for _ in taken {
    chain = taken.filter(pair => chain.any(it => it.0 == pair.0 or it.1 == pair.1))
  }

  chain
}

// The cases with a forecast come first, and each kind is in order of time.
fn find_cases(facts: [Fact], runs_on: Bool, choices: [Choice], office: Office) -> List<Case> {
  forecast = episodes(facts.map(it => it.prevails or it.is_open()), office.lull)
  seen = episodes(facts.map(it => it.seen == true), office.lull)
  taken = pairs(forecast, seen, facts, choices, office.reach)
  var cases = List<Case>()
  for run in forecast {
    chain = chained_to(run, taken)
    if chain.is_empty() {
      cases.push(left_alone(run, facts, runs_on, office.tolerance))
    } else if not cases.any(it => it.forecast.has(run)) {
      own = forecast.filter(one => chain.any(it => it.0 == one))
      partners = seen.filter(other => chain.any(it => it.1 == other))
      cases.push(timed(own, partners, facts, office))
    }
  }

  for run in seen.filter(other => taken.all(it => it.1 != other)) {
    cases.push(lone_sighting(run, facts))
  }

  cases
}

pub fn cases_of(scene: Scene) -> List<Case> {
  choices = scene.rulings.map(it => Choice {
    forecast: Run { from: it.predicted, to: it.predicted + 3 },
    seen: Run { from: it.observed, to: it.observed + 3 },
    is_paired: it.is_paired,
  })

  runs_on = rulers_of(scene)[length - 1] is some(last) and foresees(last, length - 1, 1)
  find_cases(facts_of(scene), runs_on, choices, Office {
    lull: scene.lull,
    reach: scene.reach,
    tolerance: scene.tolerance,
  })
}

// The model walks away from each end of a partner, and spends the limit on the errors that it
// meets. Before a forecast that came after the event, it only excuses fog that had been foreseen.
pub fn mistimed_of(scene: Scene) -> List<Int> {
  (facts, names, rulers) = (facts_of(scene), classes_of(scene), rulers_of(scene))
  var mistimed = List<Int>()
  for case in cases_of(scene).filter(it => it.errors is not none) {
    for (own, partners, is_foggy) in [
      (case.seen[..], case.forecast[..], true),
      (case.forecast[..], case.seen[..], false),
    ] {
      for (first, step) in [(partners[0].from - 1, -1), (partners[partners.size - 1].to, 1)] {
        var now: Int = first, left: Int = scene.reach
        while 0 <= now < length and left > 0 {
          if names[now] == "error" and facts[now].seen == is_foggy and own.any(it => it.has(now)) {
            is_chased = case.verdict == "after_event" and is_foggy and step == -1
            if not is_chased or (rulers[now] is some(ruler) and foresees(ruler, now, scene.reach)) {
              mistimed.push(now)
            }

            left -= 1
          }

          now += step
        }
      }
    }
  }

  mistimed
}

// The model's misses, or its false alarms: one for each lone episode with that verdict, and one for
// each long stretch of such minutes in a pair's episodes.
pub fn count_of(scene: Scene, is_miss: Bool) -> Int {
  (facts, names, mistimed) = (facts_of(scene), classes_of(scene), mistimed_of(scene))
  var count = 0
  for case in cases_of(scene) {
    if case.errors is none {
      if case.verdict == if is_miss { "miss" } else { "false_alarm" } { count += 1 }
      continue
    }

    own = if is_miss { case.seen } else { case.forecast }
    var wrong = 0, quiet = 0
    for now in 0..length {
      if names[now] == "error"
          and facts[now].seen == is_miss
          and not mistimed.has(now)
          and own.any(it => it.has(now)) {
        (wrong, quiet) = (wrong + 1, 0)
        if wrong == scene.tolerance + 1 { count += 1 }
      } else {
        quiet += 1
        if quiet > scene.lull { wrong = 0 }
      }
    }
  }

  count
}

// The spells that are over their share of the observed minutes, and whether each is flagged.
pub fn spells_of(scene: Scene) -> List<(Run, Bool)> {
  (facts, rulers) = (facts_of(scene), rulers_of(scene))
  drafts_of(scene).flat_map(draft => draft.steps.filter_map(step => {
    var during = List<Fact>(), outside = 0
    for now in step.at..step.end() {
      if 0 <= now < length and rulers[now] == draft {
        during.push(facts[now])
      } else {
        outside += 1
      }
    }

    used = during.count(
      it => it.seen == step.is_foggy and it.prevails != step.is_foggy and not it.is_changing
    )
    seen = during.count(it => it.seen is not none)
    if step.kind != :temporary or used * 100 <= scene.share * seen { return none }
    (Run { from: step.at, to: step.end() }, used * 100 > scene.share * (seen + outside))
  }))
}
