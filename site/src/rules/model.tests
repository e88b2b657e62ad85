// Tries the review on generated shifts, against a plain model and against harms that it mustn't do.
import time
import ./classes { Class }
import ./clock { Span, Time }
import ./findings { Finding }
import ./forecast { Forecast, Kind }
import ./helpers { change, forecast_of, logbook_of, series_of, span }
import ./pairing { Decision, Link }
import ./plain { Case, Choice, Fact, Office, Run, cases_of }
import ./review { Review, review }
import ./series { Bulletin }
import ./shift { Shift }
import ./standards { Percent, Standards }
import ./summary { Summary, summarize }
import ./totals { Totals }
import ./weather { Amount }

// A short shift makes the changes and the readings meet often.
const length = 30

type Tick = Int where -3 <= it <= length + 3
type Short = Int where 0 <= it <= 8

// A TAF's period may begin and end inside the shift or outside it, and may miss it altogether.
data Validity { at: Tick, lasts: Tick } where lasts > 0

data Step { kind: Kind, at: Tick, lasts: Short, is_foggy: Bool }
data Sighting { at: Tick, is_foggy: Bool, is_excluded: Bool }
data Ruling { predicted: Tick, observed: Tick, is_paired: Bool }

// A TAF or a cancellation, as it's pasted after the scene's first forecast.
data Reissue { issued: Tick, validity: Validity, opens_foggy: Bool?, steps: List<Step> }

// Either of those. `opens_foggy` is none for a cancellation.
data Draft { issued: Int?, validity: Validity?, opens_foggy: Bool?, steps: List<Step> }

data Scene {
  opens_foggy: Bool,
  validity: Validity?,
  steps: List<Step>,
  reissues: List<Reissue>,
  sightings: List<Sighting>,
  rulings: List<Ruling>,
  hold: Short,
  lull: Short,
  reach: Short,
  tolerance: Short,
  share: Percent,
}

fn visibility(is_foggy: Bool) -> Amount {
  if is_foggy { 1499 } else { 1500 }
}

fn Step.end(self) -> Int {
  if @kind == :sudden { @at } else { @at + @lasts + 1 }
}

fn Draft.covers(self, now: Int) -> Bool {
  @validity.map(it => it.at <= now < it.at + it.lasts) else true
}

fn Scene.pasted(self) -> List<Draft> {
  [Draft { issued: none, validity: @validity, opens_foggy: @opens_foggy, steps: @steps }].list()
    + @reissues.map(it => Draft {
      issued: it.issued,
      validity: it.validity,
      opens_foggy: it.opens_foggy,
      steps: it.steps,
    })
}

fn Draft.bulletin(self) -> Bulletin {
  issued = @issued.map(it => Time.of(it) else panic("it's a tick"))
  period = @validity.map(it => span(it.at, it.at + it.lasts))
  is_foggy = @opens_foggy
    else return Bulletin { issued, content: :cancellation(period else panic("it has a period")) }
  changes = @steps.map(it => change(it.kind, it.at, it.end(), visibility(it.is_foggy)))
  forecast = Forecast { ..forecast_of(visibility(is_foggy), changes), period: period.map(it => it) }
  Bulletin { issued, content: :forecast(forecast) }
}

fn Scene.reviewed(self, hours: Span = span(0, length)) -> Review {
  series = series_of(@pasted().map(it => it.bulletin()))
  var logbook = logbook_of(@sightings.map(it => (it.at, visibility(it.is_foggy))))
  for sighting in @sightings {
    logbook.set_excluded(sighting.at, :visibility, sighting.is_excluded)
  }

  decisions = @rulings.map(it => {
    link = Link {
      predicted: span(it.predicted, it.predicted + 3),
      observed: span(it.observed, it.observed + 3),
    }

    Decision { element: :visibility, link, is_paired: it.is_paired }
  })

  date = time.Date { year: 2027, month: 1, day: 7 }
  shift = Shift { airfield: "XMPL", date, hours, series, logbook, decisions }
  office = Standards {
    hold: @hold,
    lull: @lull,
    reach: @reach,
    tolerance: @tolerance,
    spell_share: @share,
  }

  review(shift, :visibility, office)
}

// In order of issue, without those that a later paste replaced.
fn Scene.drafts(self) -> List<Draft> {
  var drafts = List<Draft>()
  for draft in @pasted() {
    drafts.retain(it => it.issued != draft.issued)
    drafts.push(draft)
  }

  drafts.sorted_by(it => it.issued else -100)
}

// What a TAF says of a minute by itself, or none if it says nothing.
fn Draft.says(self, now: Int) -> Fact? {
  var is_foggy = try @opens_foggy
  if not @covers(now) { return none }
  for step in @steps.sorted_by(it => (it.end(), it.at)) {
    if step.kind != :temporary and step.end() <= now { is_foggy = step.is_foggy }
  }

  open = @steps.filter(it => it.at <= now < it.end() and it.is_foggy != is_foggy)
  Fact {
    prevails: is_foggy,
    is_changing: open.any(it => it.kind == :gradual),
    is_patchy: open.any(it => it.kind == :temporary),
    seen: none,
    issued: @issued,
  }
}

fn Draft.foresees(self, now: Int, reach: Int) -> Bool {
  List
    .filled_by(reach, i => @says(now + 1 + i))
    .any(said => said is some(it) and (it.prevails or it.is_changing or it.is_patchy))
}

// The model lets the clock run, and hands over to each TAF as its moment comes. This gives the one
// that's in force in each minute.
fn Scene.rulers(self) -> List<Draft?> {
  drafts = @drafts()
  var current = -1, rulers = List<Draft?>()
  for now in -3..length {
    for i, draft in drafts {
      if i > current and now == max(draft.issued else -3, draft.validity?.at else -3) {
        current = i
      }
    }

    is_live = current >= 0 and drafts[current].says(now) is not none
    if now >= 0 {
      rulers.push(if is_live { drafts[current] } else { none })
    }
  }

  rulers
}

fn Scene.facts(self) -> List<Fact> {
  rulers = @rulers()
  var latest: Sighting? = none, facts = List<Fact>()
  for now in -3..length {
    for sighting in @sightings {
      if sighting.at == now { latest = sighting }
    }

    if now < 0 { continue }
    seen: Bool? = match latest {
      some(it) if not it.is_excluded and now - it.at < @hold => it.is_foggy
      else => none
    }

    silent = Fact { prevails: false, is_changing: false, is_patchy: false, seen: none }
    fact = rulers[now]?.says(now).map(said => Fact { ..said, seen }) else silent
    facts.push(Fact { ..fact, is_reported: seen == true })
  }

  facts
}

fn Scene.modeled(self) -> List<Text> {
  @facts().map(fact => match fact.seen {
    none => "unscored"
    some(_) if fact.is_changing or fact.is_patchy => "either"
    some(is_foggy) if is_foggy != fact.prevails => "error"
    some(is_foggy) => if is_foggy { "bad" } else { "good" }
  })
}

fn Scene.cases(self) -> List<Case> {
  choices = @rulings.map(it => Choice {
    forecast: Run { from: it.predicted, to: it.predicted + 3 },
    seen: Run { from: it.observed, to: it.observed + 3 },
    is_paired: it.is_paired,
  })

  runs_on = @rulers()[length - 1]?.foresees(length - 1, 1) else false
  cases_of(@facts(), runs_on, choices, Office { lull: @lull, reach: @reach, tolerance: @tolerance })
}

test "each minute's class agrees with the model" (busy: Busy) {
  for scene in busy.scenes() {
    names: List<Text> = scene.reviewed().classes
      .map(class => if class.is_wrong() or class == :mistimed { "error" } else { class.name })
    expect names == scene.modeled()
  }
}

test "the order of pasting makes no difference to the review" (scene: Scene) {
  reissues = scene.reissues.filter(one => scene.reissues.count(it => it.issued == one.issued) == 1)
  expect Scene { ..scene, reissues }.reviewed()
    == Scene { ..scene, reissues: reissues.reversed() }.reviewed()
}

test "no TAF changes whether a minute before its issue was right" (busy: Busy, added: Reissue) {
  before = added.issued.clamp(0, length)
  for scene in busy.scenes() {
    (plain, more) =
      (scene.reviewed(), Scene { ..scene, reissues: scene.reissues + [added] }.reviewed())
    expect plain.classes[..before].map(it => (it.is_right(), it == :unscored))
      == more.classes[..before].map(it => (it.is_right(), it == :unscored))
  }
}

test "what an excluded reading says makes no difference to the review" (scene: Scene) {
  sightings = scene.sightings.map(it => Sighting { ..it, is_foggy: it.is_foggy != it.is_excluded })
  expect Scene { ..scene, sightings }.reviewed() == scene.reviewed()
}

test "a forecast with no wrong minute gets no miss and no timing error by itself" (scene: Scene) {
  found = Scene { ..scene, rulings: [] }.reviewed()
  if found.classes.all(class => class.is_right() or class == :unscored) {
    expect found.findings.all(it => it.verdict is not :miss | :early | :late)
  }
}

test "every error shows in a finding, and no miss is without a missed minute" (scene: Scene) {
  found = scene.reviewed()
  for at, class in found.classes {
    if class.is_right() or class == :unscored { continue }
    spans = found.findings
      .filter(it => it.timing is not none or it.verdict is :miss | :false_alarm | :still_open)
      .map(it => it.span())
    expect spans.any(it => it.has(at))
  }

  for finding in found.findings.filter(it => it.verdict == :miss) {
    expect found.classes[finding.span().from..finding.span().to].has(Class.missed)
  }
}

test "two episodes share a finding if they're paired, and never without a pairing" (scene: Scene) {
  found = scene.reviewed()
  for link in found.links {
    expect found.findings.any(
      it => it.group.predicted.has(link.predicted) and it.group.observed.has(link.observed)
    )
  }

  for finding in found.findings.filter(it => it.group.predicted.size + it.group.observed.size > 1) {
    expect finding.group.predicted.all(episode => found.links.any(it => it.predicted == episode))
    expect finding.group.observed.all(episode => found.links.any(it => it.observed == episode))
  }
}

// A scene with a forecast for every three minutes and a sighting for every two. Few generated
// scenes have a long pair by themselves, and most of these do.
data Busy { scene: Scene, periods: [Period; 10], skies: [Sky; 15], amendments: [Amendment; 3] }
type Period = clear | foggy | patchy
type Sky = clear | foggy | faulty

// It's issued in its own third of the shift, and turns the other way some time later.
data Amendment { wait: Short, opens_foggy: Bool, turns_after: Short }

fn Busy.filled(self) -> Scene {
  var steps = List<Step>(), sightings = List<Sighting>()
  for i, period in @periods {
    steps.push(Step { kind: :sudden, at: 3 * i, lasts: 0, is_foggy: period == :foggy })
    if period == :patchy {
      steps.push(Step { kind: :temporary, at: 3 * i, lasts: 2, is_foggy: true })
    }
  }

  for i, sky in @skies {
    sightings.push(Sighting { at: 2 * i, is_foggy: sky == :foggy, is_excluded: sky == :faulty })
  }

  Scene { ..@scene, steps, reissues: [], sightings, hold: 2, tolerance: @scene.tolerance / 2 }
}

fn Busy.amended(self) -> Scene {
  reissues = List.filled_by(3, i => {
    (it, issued) = (@amendments[i], 2 + 9 * i + @amendments[i].wait)
    at = min(length, issued + 2 * it.turns_after)
    turn = Step { kind: :sudden, at, lasts: 0, is_foggy: not it.opens_foggy }
    Reissue {
      issued,
      validity: Validity { at: 0, lasts: length + 3 },
      opens_foggy: it.opens_foggy,
      steps: [turn],
    }
  })

  Scene { ..@filled(), reissues }
}

// The middle amendment is a cancellation, so fog often comes while no TAF is in force.
fn Busy.interrupted(self) -> Scene {
  var scene = @amended()
  scene.reissues[1].opens_foggy = none
  scene.reissues[1].steps = []
  scene
}

fn Busy.scenes(self) -> List<Scene> {
  [@scene, @filled(), @amended(), @interrupted(), Scene { ..@filled(), reissues: @scene.reissues }]
}

fn runs_of(spans: [Span]) -> List<Run> { spans.map(it => Run { from: it.from, to: it.to }) }

test "the episodes, pairings, verdicts and errors agree with the model" (busy: Busy) {
  for scene in busy.scenes() {
    found = scene.reviewed()
    cases = found.findings.map(finding => Case {
      forecast: runs_of(finding.group.predicted),
      seen: runs_of(finding.group.observed),
      verdict: finding.verdict.name,
      errors: finding.timing.map(it => (it.start.late_by, it.end.late_by)),
      lasts: if finding.timing is none { found.wrong_minutes(finding) } else { none },
      delay: finding.issued_after,
    })

    expect cases.sorted_by(it => (it.forecast.is_empty(), (it.forecast + it.seen)[0].from))
      == scene.cases()
  }
}

test "hours that a lone TAF doesn't cover add nothing to its review" (
  busy: Busy,
  validity: Validity,
) {
  covered = span(validity.at, validity.at + validity.lasts).within(span(0, length)) else return
  for given in [Scene { ..busy.scene, reissues: [] }, busy.filled()] {
    whole = Scene { ..given, validity }.reviewed()
    part = Scene { ..given, validity: none }.reviewed(hours: covered)

    // A forecast with no period may run on where this one has run out. That changes nothing else.
    has_run_out = validity.at + validity.lasts <= length
    findings = part.findings.map(it => if has_run_out and it.verdict == :still_open {
      Finding { ..it, verdict: :false_alarm }
    } else {
      it
    })

    expect (whole.findings, whole.lapses, whole.spells) == (findings, part.lapses, part.spells)
    expect whole.links == part.links
    expect whole.classes[covered.from..covered.to] == part.classes
  }
}

test "what's still open would go on if the shift were longer and no TAF replaced it" (busy: Busy) {
  for scene in busy.scenes() {
    kept = scene.drafts().filter(it => max(it.issued else 0, it.validity?.at else 0) < length)
    reissues = scene.reissues.filter(one => kept.any(it => it.issued == one.issued))
    longer = Scene { ..scene, reissues }.reviewed(hours: span(0, length + 1))
    for finding in scene.reviewed().findings.filter(it => it.verdict == :still_open) {
      expect finding.span().to == length
      expect longer.episodes.predicted.has(span(finding.span().from, length + 1))
    }
  }
}

// The model's misses, or its false alarms: one for each lone episode with that verdict, and one for
// each long stretch of such minutes in a pair's episodes.
fn Scene.modeled_count(self, is_miss: Bool) -> Int {
  (facts, names, mistimed) = (@facts(), @modeled(), @modeled_mistimed())
  var count = 0
  for case in @cases() {
    if case.errors is none {
      if case.verdict == if is_miss { "miss" } else { "false_alarm" } { count += 1 }
      continue
    }

    own = if is_miss { case.seen } else { case.forecast }
    var wrong = 0, quiet = 0
    for now in 0..length {
      if names[now] == "error"
          and facts[now].seen == is_miss
          and not mistimed.has(now)
          and own.any(it => it.has(now)) {
        (wrong, quiet) = (wrong + 1, 0)
        if wrong == @tolerance + 1 { count += 1 }
      } else {
        quiet += 1
        if quiet > @lull { wrong = 0 }
      }
    }
  }

  count
}

// The spells that are over their share of the observed minutes, and whether each is flagged.
fn Scene.modeled_spells(self) -> List<(Span, Bool)> {
  (facts, rulers) = (@facts(), @rulers())
  @drafts().flat_map(draft => draft.steps.filter_map(step => {
    var during = List<Fact>(), outside = 0
    for now in step.at..step.end() {
      if 0 <= now < length and rulers[now] == draft {
        during.push(facts[now])
      } else {
        outside += 1
      }
    }

    used = during.count(
      it => it.seen == step.is_foggy and it.prevails != step.is_foggy and not it.is_changing
    )
    seen = during.count(it => it.seen is not none)
    if step.kind != :temporary or used * 100 <= @share * seen { return none }
    (span(step.at, step.end()), used * 100 > @share * (seen + outside))
  }))
}

test "the spells that are flagged or in doubt agree with the model" (busy: Busy) {
  for scene in busy.scenes() {
    shown = scene.reviewed().spells.filter(it => it.standing != :allowed)
    expect shown.map(it => (it.span, it.standing == :flagged)) == scene.modeled_spells()
  }
}

test "the scorecard agrees with the model" (busy: Busy) {
  for scene in busy.scenes() {
    cases = scene.cases()
    expect summarize([scene.reviewed()]) == Summary {
      on_time: cases.count(it => it.verdict == "on_time"),
      mistimed: cases.count(it => it.verdict is "early" | "late"),
      after_event: cases.count(it => it.verdict == "after_event"),
      misses: scene.modeled_count(true),
      false_alarms: scene.modeled_count(false),
      flagged: scene.modeled_spells().count(it => it.1),
    }
  }
}

test "a spell that's flagged on part of a shift is flagged on all of it" (
  busy: Busy,
  part: Validity,
) {
  hours = span(part.at, part.at + part.lasts).within(span(0, length)) else return
  for scene in busy.scenes() {
    whole = scene.reviewed().spells.filter(it => it.standing == :flagged)
    for spell in scene.reviewed(hours: hours).spells.filter(it => it.standing == :flagged) {
      expect whole.any(it => it.span == spell.span and it.brings == spell.brings)
    }
  }
}

test "a start is only averaged if good weather was seen to turn bad, and its TAF came first" (
  busy: Busy,
) {
  for scene in busy.scenes() {
    (facts, found) = (scene.facts(), scene.reviewed())
    watched = found.findings.filter(
      it => it.group.observed.first() is some(first) and facts.get(first.from - 1)?.seen == false
    )
    chased = scene.cases().filter(it => it.verdict == "after_event").map(it => it.seen)
    starts = watched
      .filter(it => not chased.has(runs_of(it.group.observed)))
      .filter_map(it => it.timing?.start)
      .filter(it => it.unobserved == 0)
    expect Totals.of(found).start_errors == starts.map(it => it.late_by)
  }
}

fn has_run<T>(items: [T], size: Int, is_member: fn(T) -> Bool) -> Bool {
  for from in 0..=items.size - size {
    if items[from..from + size].all(is_member) { return true }
  }

  false
}

test "a long run of missed or false alarm minutes is counted, paired or not" (busy: Busy) {
  for scene in busy.scenes() {
    found = scene.reviewed()
    (summary, long) = (summarize([found]), scene.tolerance + 1)
    if has_run(found.classes, long, it => it == :missed) { expect summary.misses > 0 }
    if has_run(found.classes, long, it => it == :false_alarm) { expect summary.false_alarms > 0 }
  }
}

// The model walks away from each end of a partner, and spends the limit on the errors that it
// meets. Before a forecast that came after the event, it only excuses fog that had been foreseen.
fn Scene.modeled_mistimed(self) -> List<Int> {
  (facts, names, rulers) = (@facts(), @modeled(), @rulers())
  var mistimed = List<Int>()
  for case in @cases().filter(it => it.errors is not none) {
    for (own, partners, is_foggy) in [
      (case.seen[..], case.forecast[..], true),
      (case.forecast[..], case.seen[..], false),
    ] {
      for (first, step) in [(partners[0].from - 1, -1), (partners[partners.size - 1].to, 1)] {
        var now: Int = first, left: Int = @reach
        while 0 <= now < length and left > 0 {
          if names[now] == "error" and facts[now].seen == is_foggy and own.any(it => it.has(now)) {
            is_chased = case.verdict == "after_event" and is_foggy and step == -1
            if not is_chased or (rulers[now]?.foresees(now, @reach) else false) {
              mistimed.push(now)
            }

            left -= 1
          }

          now += step
        }
      }
    }
  }

  mistimed
}

test "the minutes that are put down to timing agree with the model" (busy: Busy) {
  for scene in busy.scenes() {
    found = scene.reviewed()
    mistimed = scene.modeled_mistimed()
    for at, class in found.classes { expect (class == :mistimed) == mistimed.has(at) }
  }
}

test "a forecast that's wrong for longer than timing can excuse is counted as wrong" (busy: Busy) {
  for scene in busy.scenes() {
    found = scene.reviewed()
    (summary, long) = (summarize([found]), scene.reach + scene.tolerance + 1)
    if has_run(found.minutes, long, it => it.is_missed()) { expect summary.misses > 0 }
    if has_run(found.minutes, long, it => it.is_false_alarm()) { expect summary.false_alarms > 0 }
  }
}
