// Tries the review of each generated scene for harms that it mustn't do.
import ../classes { Class }
import ../findings { Finding }
import ../helpers { span }
import ../summary { summarize }
import ./model
import ./scenes { Busy, Reissue, Scene, Sighting, Validity, length }

test "the order of pasting makes no difference to the review" (scene: Scene) {
  reissues = scene.reissues.filter(one => scene.reissues.count(it => it.issued == one.issued) == 1)
  expect Scene { ..scene, reissues }.reviewed()
    == Scene { ..scene, reissues: reissues.reversed() }.reviewed()
}

test "no TAF changes whether a minute before its issue was right" (busy: Busy, added: Reissue) {
  before = added.issued.clamp(0, length)
  for scene in busy.scenes() {
    (plain, more) =
      (scene.reviewed(), Scene { ..scene, reissues: scene.reissues + [added] }.reviewed())
    expect plain.classes[..before].map(it => (it.is_right(), it == :unscored))
      == more.classes[..before].map(it => (it.is_right(), it == :unscored))
  }
}

test "what an excluded reading says makes no difference to the review" (scene: Scene) {
  sightings = scene.sightings.map(it => Sighting { ..it, is_foggy: it.is_foggy != it.is_excluded })
  expect Scene { ..scene, sightings }.reviewed() == scene.reviewed()
}

test "a forecast with no wrong minute gets no miss and no timing error by itself" (scene: Scene) {
  found = Scene { ..scene, rulings: [] }.reviewed()
  if found.classes.all(class => class.is_right() or class == :unscored) {
    expect found.findings.all(it => it.verdict is not :miss | :early | :late)
  }
}

test "every error shows in a finding, and no miss is without a missed minute" (scene: Scene) {
  found = scene.reviewed()
  for at, class in found.classes {
    if class.is_right() or class == :unscored { continue }
    spans = found.findings
      .filter(it => it.timing is not none or it.verdict is :miss | :false_alarm | :still_open)
      .map(it => it.span())
    expect spans.any(it => it.has(at))
  }

  for finding in found.findings.filter(it => it.verdict == :miss) {
    expect found.classes[finding.span().from..finding.span().to].has(Class.missed)
  }
}

test "two episodes share a finding if they're paired, and never without a pairing" (scene: Scene) {
  found = scene.reviewed()
  for link in found.links {
    expect found.findings.any(
      it => it.group.predicted.has(link.predicted) and it.group.observed.has(link.observed)
    )
  }

  for finding in found.findings.filter(it => it.group.predicted.size + it.group.observed.size > 1) {
    expect finding.group.predicted.all(episode => found.links.any(it => it.predicted == episode))
    expect finding.group.observed.all(episode => found.links.any(it => it.observed == episode))
  }
}

test "hours that a lone TAF doesn't cover add nothing to its review" (
  busy: Busy,
  validity: Validity,
) {
  covered = span(validity.at, validity.at + validity.lasts).within(span(0, length)) else return
  for given in [Scene { ..busy.scene, reissues: [] }, busy.filled()] {
    whole = Scene { ..given, validity }.reviewed()
    part = Scene { ..given, validity: none }.reviewed(hours: covered)

    // A forecast with no period may run on where this one has run out. That changes nothing else.
    has_run_out = validity.at + validity.lasts <= length
    findings = part.findings.map(it => if has_run_out and it.verdict == :still_open {
      Finding { ..it, verdict: :false_alarm }
    } else {
      it
    })

    expect (whole.findings, whole.lapses, whole.spells) == (findings, part.lapses, part.spells)
    expect whole.links == part.links
    expect whole.classes[covered.from..covered.to] == part.classes
  }
}

test "what's still open would go on if the shift were longer and no TAF replaced it" (busy: Busy) {
  for scene in busy.scenes() {
    kept =
      model.drafts_of(scene).filter(it => max(it.issued else 0, it.validity?.at else 0) < length)
    reissues = scene.reissues.filter(one => kept.any(it => it.issued == one.issued))
    longer = Scene { ..scene, reissues }.reviewed(hours: span(0, length + 1))
    for finding in scene.reviewed().findings.filter(it => it.verdict == :still_open) {
      expect finding.span().to == length
      expect longer.episodes.predicted.has(span(finding.span().from, length + 1))
    }
  }
}

test "a spell that's flagged on part of a shift is flagged on all of it" (
  busy: Busy,
  part: Validity,
) {
  hours = span(part.at, part.at + part.lasts).within(span(0, length)) else return
  for scene in busy.scenes() {
    whole = scene.reviewed().spells.filter(it => it.standing == :flagged)
    for spell in scene.reviewed(hours: hours).spells.filter(it => it.standing == :flagged) {
      expect whole.any(it => it.span == spell.span and it.brings == spell.brings)
    }
  }
}

fn has_run<T>(items: [T], size: Int, is_member: fn(T) -> Bool) -> Bool {
  for from in 0..=items.size - size {
    if items[from..from + size].all(is_member) { return true }
  }

  false
}

test "a long run of missed or false alarm minutes is counted, paired or not" (busy: Busy) {
  for scene in busy.scenes() {
    found = scene.reviewed()
    (summary, long) = (summarize([found]), scene.tolerance + 1)
    if has_run(found.classes, long, it => it == :missed) { expect summary.misses > 0 }
    if has_run(found.classes, long, it => it == :false_alarm) { expect summary.false_alarms > 0 }
  }
}

test "a forecast that's wrong for longer than timing can excuse is counted as wrong" (busy: Busy) {
  for scene in busy.scenes() {
    found = scene.reviewed()
    (summary, long) = (summarize([found]), scene.reach + scene.tolerance + 1)
    if has_run(found.minutes, long, it => it.is_missed()) { expect summary.misses > 0 }
    if has_run(found.minutes, long, it => it.is_false_alarm()) { expect summary.false_alarms > 0 }
  }
}
