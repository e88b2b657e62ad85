// A shift's review as plain text, for a handover log or an email.
import ./rules/classes { Class, tally }
import ./rules/episodes { Side }
import ./rules/findings { Finding }
import ./rules/lapses { Lapse }
import ./rules/review { Review }
import ./rules/shift { Shift }
import ./rules/standards { Standards }
import ./wording {
  amount_text, clock_text, coverage_text, finding_text, issue_text, lapse_text, shift_text,
  source_text, span_text, spell_text, threshold_text, uncovered_text,
}

pub fn report_text(shift: Shift, reviews: [Review], given: Standards) -> Text {
  var parts: List<Text> = ["Forecast review: {shift_text(shift)} UTC"]
  if reviews.is_empty() { parts.push("No forecast has been entered.") }
  listed = shift.series.bulletins.map(it => "{issue_text(it, shift)}. {coverage_text(it, shift)}")
  if not listed.is_empty() { parts.push(listed.join("\n")) }
  if uncovered_text(shift) is some(uncovered) { parts.push(uncovered) }
  for review in reviews { parts.push(element_text(shift, review, given)) }
  if not shift.note.is_blank() { parts.push("Note: {shift.note.trim()}") }
  parts.join("\n\n") + "\n"
}

fn element_text(shift: Shift, review: Review, given: Standards) -> Text {
  element = review.element
  var lines: List<Text> = ["{element.label}. {threshold_text(given.threshold(element))}."]
  for item in review.in_order() {
    lines.push(match item {
      :finding(finding) => finding_line(finding, review)
      :lapse(lapse) => lapse_line(lapse)
    })
  }

  for spell in review.spells.filter(it => it.standing != :allowed) {
    heading = "Spell {spell.standing.label} ({span_text(spell.span)})"
    source = source_text(spell, shift).map(it => " It's from the {it}.") else ""
    lines.push("- {heading}. {spell_text(spell, given.spell_share)}{source}")
  }

  for observation in shift.logbook.entries {
    if observation.readings.of(element) is some(reading) and reading.is_excluded {
      lines.push(
        "- Excluded as faulty: {amount_text(element, reading.amount)} at {clock_text(observation.at)}."
      )
    }
  }

  present = Class.all.filter(class => review.classes.has(class))
  counts = present.map(class => "{tally(review.classes, class)} {class.label.lower_ascii()}")
  lines.push("Minutes: {counts.join("; ")}.")
  lines.join("\n")
}

fn finding_line(finding: Finding, review: Review) -> Text {
  var facts = Side.all.flat_map(
    side => finding.group.spans(side).map(span => "{side.label.lower_ascii()} {span_text(span)}")
  )
  if review.is_adjusted(finding) { facts.push("pairing adjusted") }
  "- {finding.verdict.label} ({facts.join(", ")}). {finding_text(finding, review)}"
}

fn lapse_line(lapse: Lapse) -> Text {
  "- {lapse.verdict().label} (within a pair, {span_text(lapse.span)}). {lapse_text(lapse)}"
}
