// Compares the review of each generated scene with the model's.
import ../clock { Span }
import ../summary { Summary, summarize }
import ../totals { Totals }
import ./model { Case, Run }
import ./scenes { Busy }

fn run_of(span: Span) -> Run { Run { from: span.from, to: span.to } }

fn runs_of(spans: [Span]) -> List<Run> { spans.map(it => run_of(it)) }

test "each minute's class agrees with the model" (busy: Busy) {
  for scene in busy.scenes() {
    names: List<Text> = scene.reviewed().classes
      .map(class => if class.is_wrong() or class == :mistimed { "error" } else { class.name })
    expect names == model.classes_of(scene)
  }
}

test "the episodes, pairings, verdicts and errors agree with the model" (busy: Busy) {
  for scene in busy.scenes() {
    found = scene.reviewed()
    cases = found.findings.map(finding => Case {
      forecast: runs_of(finding.group.predicted),
      seen: runs_of(finding.group.observed),
      verdict: finding.verdict.name,
      errors: finding.timing.map(it => (it.start.late_by, it.end.late_by)),
      lasts: if finding.timing is none { found.wrong_minutes(finding) } else { none },
      delay: finding.issued_after,
    })

    expect cases.sorted_by(it => (it.forecast.is_empty(), (it.forecast + it.seen)[0].from))
      == model.cases_of(scene)
  }
}

test "the spells that are flagged or in doubt agree with the model" (busy: Busy) {
  for scene in busy.scenes() {
    shown = scene.reviewed().spells.filter(it => it.standing != :allowed)
    expect shown.map(it => (run_of(it.span), it.standing == :flagged)) == model.spells_of(scene)
  }
}

test "the scorecard agrees with the model" (busy: Busy) {
  for scene in busy.scenes() {
    cases = model.cases_of(scene)
    expect summarize([scene.reviewed()]) == Summary {
      on_time: cases.count(it => it.verdict == "on_time"),
      mistimed: cases.count(it => it.verdict is "early" | "late"),
      after_event: cases.count(it => it.verdict == "after_event"),
      misses: model.count_of(scene, true),
      false_alarms: model.count_of(scene, false),
      flagged: model.spells_of(scene).count(it => it.1),
    }
  }
}

test "a start is only averaged if good weather was seen to turn bad, and its TAF came first" (
  busy: Busy,
) {
  for scene in busy.scenes() {
    (facts, found) = (model.facts_of(scene), scene.reviewed())
    watched = found.findings.filter(
      it => it.group.observed.first() is some(first) and facts.get(first.from - 1)?.seen == false
    )
    chased = model.cases_of(scene).filter(it => it.verdict == "after_event").map(it => it.seen)
    starts = watched
      .filter(it => not chased.has(runs_of(it.group.observed)))
      .filter_map(it => it.timing?.start)
      .filter(it => it.unobserved == 0)
    expect Totals.of(found).start_errors == starts.map(it => it.late_by)
  }
}

test "the minutes that are put down to timing agree with the model" (busy: Busy) {
  for scene in busy.scenes() {
    found = scene.reviewed()
    mistimed = model.mistimed_of(scene)
    for at, class in found.classes { expect (class == :mistimed) == mistimed.has(at) }
  }
}
